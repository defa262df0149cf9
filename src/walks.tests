// What a correction to the map does to a walk that's under way.
import sim
import ./helpers { as_family, as_staff, as_visitor, with_requests }
import ./reading { directions_in }
import ./state { State }

// Vic has 1,250 seconds for a walk of 1,200 up the ramp, to Ada's grave and then to Ben's.
fn on_ramp_walk(surface: Str = "step-free") -> State {
  var state = with_requests([("cole", "ben"), ("cole", "ada")])
  expect as_staff(edit state, "CLOSE stairs") == "OK"
  reply = as_visitor(edit state, "vic", "WALK north 1250 {surface}")
  expect directions_in(reply).outline() == "north 1200 ada ben"
  state
}

test "moving a grave that was reported missing leaves the directions as they were" {
  var state = on_ramp_walk()
  expect as_visitor(edit state, "vic", "MISSING ada") == "OK 1 clear"
  expect as_staff(edit state, "GRAVE ada pond 300 Ada Byrne, by the pond") == "OK"
  expect as_visitor(edit state, "vic", "ROUTE").lines() == [
    "OK 7",
    "walk north 1200 1970-01-01T01:20:50.000Z",
    "go ramp chapel 200 level",
    "stop ada 100 confirmed Ada Byrne, by the pond",
    "go avenue pond 300 level",
    "stop ben 100 unfinished Ben Cole, 1888",
    "go avenue chapel 300 level",
    "go ramp north 200 level",
  ]
}

test "a stop can't be confirmed at the place that its grave was moved from" {
  var state = on_ramp_walk()
  expect as_staff(edit state, "GRAVE ada pond 100 Ada Byrne") == "OK"
  expect as_visitor(edit state, "vic", each("PHOTO ada https://x", "MISSING ada")) == "ERR moved"
  expect as_family(edit state, "cole", "REQUESTS 1").ends_with(" on_walk")
  expect as_staff(edit state, "MISSED") == "OK 0"
}

test "a moved stop can be confirmed once it's moved back, or a REPLAN has kept it" {
  var state = on_ramp_walk()
  expect as_staff(edit state, "GRAVE ada pond 100 Ada Byrne") == "OK"
  expect as_visitor(edit state, "vic", "PHOTO ada ada.jpg") == "ERR bad"
  expect as_visitor(edit state, "vic", "MISSING ben") == "OK 1 blocked"
  if each(true, false) {
    expect as_staff(edit state, "GRAVE ada chapel 100 Ada Byrne") == "OK"
  } else {
    expect as_visitor(edit state, "vic", "REPLAN chapel 900").contains("\nstop ada ")
  }

  expect as_visitor(edit state, "vic", each("PHOTO ada https://x", "MISSING ada")) == "OK 0 clear"
}

test "a second off a path comes off the directions, both ways" {
  var state = on_ramp_walk()
  expect as_staff(edit state, "PATH ramp north chapel 199 level") == "OK"
  expect as_visitor(edit state, "vic", "ROUTE").lines() == [
    "OK 7",
    "walk north 1198 1970-01-01T01:20:50.000Z",
    "go ramp chapel 199 level",
    "stop ada 100 unfinished Ada Byrne, 1901",
    "go avenue pond 300 level",
    "stop ben 100 unfinished Ben Cole, 1888",
    "go avenue chapel 300 level",
    "go ramp north 199 level",
  ]
}

// ## Random corrections, against a plain model of that walk

data Lane {
  name: Text,
  ends: (Text, Text),
  planned: Int,
  seconds: Int,
  surface: Text = "level",
  is_moved: Bool = false,
  is_open: Bool = true,
  is_reported: Bool = false,
}

data Plot {
  name: Text,
  place: Text,
  description: Text,
  seconds: Int = 100,
  is_moved: Bool = false,
  confirmed_at: Int? = none,  // the time that it had when it was confirmed
  is_missed: Bool = false,
  is_skipped: Bool = false,
}

type Model {
  is_step_free: Bool,
  is_gate_open: Bool = true,
  lanes: List<Lane> = [
    Lane { name: "ramp", ends: ("north", "chapel"), planned: 200, seconds: 200 },
    Lane { name: "avenue", ends: ("chapel", "pond"), planned: 300, seconds: 300 },
  ],
  plots: List<Plot> = [
    Plot { name: "ada", place: "chapel", description: "Ada Byrne, 1901" },
    Plot { name: "ben", place: "pond", description: "Ben Cole, 1888" },
  ],
}

fn Plot.is_unfinished(self) -> Bool { @confirmed_at is none and not @is_skipped }

fn Plot.time(self) -> Int {
  if @is_skipped { 0 } else { @confirmed_at else @seconds }
}

fn Plot.line(self) -> Text {
  if @is_skipped { return "" }
  status = if @confirmed_at is none { "unfinished" } else { "confirmed" }
  "stop {@name} {@time()} {status} {@description}"
}

fn Lane.line(self, to: Str) -> Text { "go {@name} {to} {@seconds} {@surface}" }

fn Model.total(self) -> Int {
  @lanes.sum(it => 2 * it.seconds) + @plots.sum(it => it.time())
}

fn Model.is_blocked(self) -> Bool {
  not @is_gate_open
    or @lanes.any(it => it.is_moved or not it.is_open or it.is_reported)
    or (@is_step_free and @lanes.any(it => it.surface == "steps"))
    or @plots.any(it => it.is_moved and it.is_unfinished())
    or @total() > 1_250
}

fn Model.directions(self) -> List<Text> {
  if @is_blocked() { return ["ERR blocked"] }
  [
    "OK {7 - @plots.count(it => it.is_skipped)}",
    "walk north {@total()} 1970-01-01T01:20:50.000Z",
    @lanes[0].line("chapel"),
    @plots[0].line(),
    @lanes[1].line("pond"),
    @plots[1].line(),
    @lanes[1].line("chapel"),
    @lanes[0].line("north"),
  ].filter(line => line != "")
}

// What blocks a walk is rare, so that it's often the only thing that does.
fn rarely() -> Bool { Sim.below(8) == 0 }

// These take the total to just under the limit, to the limit and just over it.
fn near(seconds: Int) -> Int { seconds + sim.one_of([0, 0, -1, -30, 1, 24, 25, 26, 50, 51]) }

// Returns the command that makes the same correction.
fn Lane.correct(edit self) -> Text {
  if Sim.below(3) == 0 {
    @is_open = not rarely()
    @is_reported = false
    return "{if @is_open { "OPEN" } else { "CLOSE" }} {@name}"
  }

  @seconds = near(@planned)
  @surface = if rarely() { "steps" } else { "level" }
  @is_moved = rarely()
  (from, to) = if Sim.below(2) == 0 { @ends } else { (@ends.1, @ends.0) }
  "PATH {@name} {from} {if @is_moved { "island" } else { to }} {@seconds} {@surface}"
}

// Only Vic's own reports count.
fn Lane.report_or_retract(edit self, edit state: State) {
  visitor: Name = if Sim.below(2) == 0 { "vic" } else { "wes" }
  verb = sim.one_of(["REPORT", "RETRACT"])
  expect as_visitor(edit state, visitor, "{verb} {@name}") == "OK"
  if visitor == "vic" { @is_reported = verb == "REPORT" and @is_open }
}

fn Plot.correct(edit self) -> Text {
  @seconds = near(100)
  @is_moved = Sim.below(4) == 0
  @description = "Row {Sim.below(9)}"
  "GRAVE {@name} {if @is_moved { "island" } else { @place }} {@seconds} {@description}"
}

fn Model.finish(edit self, edit state: State, at: Size) {
  name = @plots[at].name
  line = sim.one_of(["PHOTO {name} https://photos.example/1", "MISSING {name}", "SKIP {name}"])
  reply = as_visitor(edit state, "vic", line)
  if not @plots[at].is_unfinished() {
    expect reply == if @plots[at].is_skipped { "ERR no_stop" } else { "ERR confirmed" }
    return
  }

  if @plots[at].is_moved and not line.starts_with("SKIP") {
    expect reply == "ERR moved"
    return
  }

  @plots[at].is_skipped = line.starts_with("SKIP")
  if not @plots[at].is_skipped { @plots[at].confirmed_at = @plots[at].seconds }
  @plots[at].is_missed = line.starts_with("MISSING")
  expect reply == @progress()
}

fn Model.undo(edit self, edit state: State, at: Size) {
  reply = as_visitor(edit state, "vic", "UNDO {@plots[at].name}")
  if not @plots[at].is_missed {
    expect reply == if @plots[at].is_skipped { "ERR no_stop" } else { "ERR no_miss" }
    return
  }

  @plots[at].is_missed = false
  @plots[at].confirmed_at = none
  expect reply == @progress()
}

fn Model.progress(self) -> Text {
  "OK {@plots.count(it => it.is_unfinished())} {if @is_blocked() { "blocked" } else { "clear" }}"
}

fn Model.take_step(edit self, edit state: State) {
  at = Sim.below(2)
  line = match Sim.below(12) {
    0 => return @finish(edit state, at)
    1 => {
      @is_gate_open = not rarely()
      "PLACE north {if @is_gate_open { "gate" } else { "junction" }}"
    }
    2..=5 => @lanes[at].correct()
    6 => return @lanes[at].report_or_retract(edit state)
    7 => return @undo(edit state, at)
    else => @plots[at].correct()
  }

  expect as_staff(edit state, line) == "OK"
}

test "whatever is corrected or reported, the directions and the warnings agree with a plain model" {
  simulate(() => {
    for surface in ["step-free", "any"].repeat(10) {
      var state = on_ramp_walk(surface), model = Model { is_step_free: surface == "step-free" }
      for _ in 0..40 {
        model.take_step(edit state)
        expect as_visitor(edit state, "vic", "ROUTE") == model.directions().join("\n")
      }
    }
  })
}
