// Runs random commands on the server's State and on a plain model, and compares what they say.
import sim
import ./helpers { as_family, as_staff, as_visitor, small_cemetery }
import ./values { Name }

const families: List<Name> = ["byrne", "cole"]
const visitors: List<Name> = ["vic", "wes", "zoe"]
const graves: List<Name> = ["ada", "ben", "cy", "dot"]

// The visitors' links, the beginning of them all, and the reason that staff give.
const links: List<Text> = [
  "https://x.test/vic", "https://x.test/wes", "https://x.test/zoe", "https://x.test/", "Gone",
]

data Wish { id: Int, family: Name, grave: Name, answer: Text? = none }

data Walk {
  limit: Int,
  is_step_free: Bool,
  stops: List<Name> = [],       // the graves in the directions, in order, confirmed or not
  unfinished: List<Name> = [],  // the ones that the visitor has yet to confirm
  skipped: List<Name> = [],     // the graves that they've skipped since their END
}

type Model {
  wishes: List<Wish> = [],
  last_id: Int = 0,
  walks: Map<Name, Walk> = Map(),   // by visitor
  misses: List<(Name, Name)> = [],  // a visitor, and a grave that they couldn't find
  are_stairs_open: Bool = true,
  reporters: List<Name> = [],  // the visitors who have reported the stairs
}

fn Model.unfinished(self, visitor: Name) -> List<Name> { @walks.get(visitor)?.unfinished else [] }
fn Model.skipped(self, visitor: Name) -> List<Name> { @walks.get(visitor)?.skipped else [] }

fn Model.status(self, grave: Name) -> Text {
  if @walks.any((_, walk) => walk.unfinished.has(grave)) { return "on_walk" }
  if @misses.count(((_, missed)) => missed == grave) >= 2 { "with_staff" } else { "waiting" }
}

fn Model.to_chapel(self, visitor: Name, is_step_free: Bool) -> Int {
  if @are_stairs_open and not is_step_free and not @reporters.has(visitor) { 60 } else { 200 }
}

// The time to go to this grave alone, worked out by hand from the small map.
fn Model.round_trip(self, visitor: Name, grave: Name, is_step_free: Bool) -> Int? {
  to_chapel = @to_chapel(visitor, is_step_free)
  match grave[..] {
    "ada" => 2 * to_chapel + 100
    "ben" => 2 * to_chapel + 700
    "cy" => 2 * to_chapel + 650
    else => none
  }
}

fn Model.answer(edit self, grave: Name, answer: Str) {
  for edit wish in @wishes {
    if wish.grave == grave and wish.answer is none { wish.answer = answer }
  }

  @forget_misses(grave)
}

fn Model.forget_misses(edit self, grave: Name) { @misses.retain(((_, missed)) => missed != grave) }

fn Model.open_wish(self, family: Name, grave: Name) -> Wish? {
  @wishes.first_where(it => it.family == family and it.grave == grave and it.answer is none)
}

fn Model.recall(edit self, edit state: State, grave: Name, link: Str) {
  var count = 0
  for at in 0..@wishes.size {
    if @wishes[at].grave == grave
        and @wishes[at].answer == some("photographed {link}")
        and @open_wish(@wishes[at].family, grave) is none {
      @wishes[at].answer = none
      count += 1
    }
  }

  expect as_staff(edit state, "RECALL {grave} {link}") == "OK {count}"
}

fn Model.request(edit self, edit state: State, family: Name, grave: Name) {
  if @open_wish(family, grave) is none {
    @last_id += 1
    @wishes.push(Wish { id: @last_id, family, grave })
  }

  id = @open_wish(family, grave)?.id else panic("no wish")
  expect as_family(edit state, family, "REQUEST {grave}") == "OK {id}"
}

fn Model.cancel(edit self, edit state: State, family: Name, id: Int) {
  found = @wishes.find_where(it => it.id == id and it.family == family and it.answer is none)
  expect (as_family(edit state, family, "CANCEL {id}") == "OK") == (found is not none)
  if found is some(at) { _ = @wishes.remove(at) }
}

fn Model.walk(edit self, edit state: State, visitor: Name, limit: Int, is_step_free: Bool) {
  surface = if is_step_free { "step-free" } else { "any" }
  reply = as_visitor(edit state, visitor, "WALK north {limit} {surface}")
  if not @unfinished(visitor).is_empty() {
    expect reply == "ERR walking"
    return
  }

  in_reach = @wishes.filter(wish => {
    wish.answer is none
      and @status(wish.grave) == "waiting"
      and not @misses.has((visitor, wish.grave))
      and not @skipped(visitor).has(wish.grave)
      and @round_trip(visitor, wish.grave, is_step_free) is some(seconds)
      and seconds <= limit
  })

  expect (reply == "ERR nothing") == in_reach.is_empty()
  oldest = in_reach.first() else return
  expect reply.contains("\nstop {oldest.grave} ")
  @follow(reply, visitor, in_reach.map(wish => wish.grave), limit, is_step_free)
}

// Checks a visitor's new directions, which replace their last walk but for its skips.
fn Model.follow(
  edit self,
  reply: Str,
  visitor: Name,
  allowed: [Name],
  limit: Int,
  is_step_free: Bool,
) {
  if @to_chapel(visitor, is_step_free) == 200 { expect not reply.contains("stairs") }

  @walks[visitor] = Walk { limit, is_step_free, skipped: @skipped(visitor) }
  var total = 0
  for line in reply.lines()[2..] {
    words = line.words().list()
    is_stop = words[0] == "stop"
    total += words[if is_stop { 2 } else { 3 }].to_int() else panic("no time")
    if is_stop {
      expect allowed.any(grave => grave == words[1]) and @status(words[1]) == "waiting"
      @walks[visitor].stops.push(words[1])
      @walks[visitor].unfinished.push(words[1])
    }
  }

  expect total <= limit
}

// Every grave in reach is on the way from the pond to the gate, so each adds just its own time.
fn Model.replan_at_pond(edit self, edit state: State, visitor: Name, spare: Int) {
  is_step_free = @walks.get(visitor)?.is_step_free else false
  direct = 300 + @to_chapel(visitor, is_step_free)
  reply = as_visitor(edit state, visitor, "REPLAN pond {direct + spare}")
  if not @walks.has(visitor) or spare < 0 {
    expect reply == if @walks.has(visitor) { "ERR late {direct}" } else { "ERR no_walk" }
    return
  }

  var kept = List<Name>(), left = spare
  for wish in @wishes.filter(it => it.answer is none and @unfinished(visitor).has(it.grave)) {
    seconds = if wish.grave == "cy" { 50 } else { 100 }
    if seconds <= left and not kept.has(wish.grave) {
      kept.push(wish.grave)
      left -= seconds
    }
  }

  expect reply.count("\nstop ") == kept.size
  @follow(reply, visitor, kept, direct + spare, is_step_free)
}

fn Model.report_or_retract(edit self, edit state: State, visitor: Name, verb: Str) {
  expect as_visitor(edit state, visitor, "{verb} stairs") == "OK"
  @reporters.retain(reporter => reporter != visitor)
  if verb == "REPORT" and @are_stairs_open { @reporters.push(visitor) }
}

fn Model.confirm(edit self, edit state: State, visitor: Name, grave: Name, is_found: Bool) {
  line: Text = if is_found { "PHOTO {grave} https://x.test/{visitor}" } else { "MISSING {grave}" }
  is_theirs = @unfinished(visitor).has(grave)
  expect as_visitor(edit state, visitor, line).starts_with("OK") == is_theirs
  if not is_theirs { return }

  @walks[visitor].unfinished.retain(stop => stop != grave)
  if is_found {
    @answer(grave, "photographed https://x.test/{visitor}")
  } else {
    @misses.push((visitor, grave))
  }
}

fn Model.skip(edit self, edit state: State, visitor: Name, grave: Name) {
  is_theirs = @unfinished(visitor).has(grave)
  expect as_visitor(edit state, visitor, "SKIP {grave}").starts_with("OK") == is_theirs
  if not is_theirs { return }

  edit walk = @walks[visitor]
  walk.unfinished.retain(stop => stop != grave)
  walk.stops.retain(stop => stop != grave)
  walk.skipped.push(grave)
}

fn Model.undo_refusal(self, visitor: Name, grave: Name) -> Text? {
  walk = @walks.get(visitor) else return "no_walk"
  if not walk.stops.has(grave) { return "no_stop" }
  if not @misses.has((visitor, grave)) { return "no_miss" }
  if @status(grave) == "waiting" { none } else { @status(grave) }
}

fn Model.undo(edit self, edit state: State, visitor: Name, grave: Name) {
  reply = as_visitor(edit state, visitor, "UNDO {grave}")
  if @undo_refusal(visitor, grave) is some(refusal) {
    expect reply == "ERR {refusal}"
    return
  }

  @misses.retain(miss => miss != (visitor, grave))
  edit walk = @walks[visitor]
  walk.unfinished.push(grave)
  walk.unfinished.sort_by(stop => walk.stops.find(stop) else panic("it's in the directions"))
  expect reply.starts_with("OK {walk.unfinished.size} ")
}

type Step =
  | request
  | cancel
  | walk
  | photo
  | missing
  | undo
  | skip
  | replan
  | report
  | end
  | decline
  | recall
  | requeue
  | toggle_stairs

// The steps that lead to a second miss come up more often.
const steps: List<Step> = Step.all + [:request, :request, :walk, :walk, :walk, :missing, :missing]

fn Model.take_step(edit self, edit state: State) {
  family = sim.one_of(families)
  stops = visitors.flat_map(name => @unfinished(name).map(stop => (name, stop)))
  (visitor, grave) = if stops.is_empty() or Sim.below(3) == 0 {
    (sim.one_of(visitors), sim.one_of(graves))
  } else {
    sim.one_of(stops)
  }

  match sim.one_of(steps) {
    :request => @request(edit state, family, sim.one_of(graves))
    :cancel => @cancel(edit state, family, Sim.below(@last_id + 1))
    :walk => @walk(edit state, sim.one_of(visitors), 200 + 10 * Sim.below(110), Sim.below(3) == 0)
    :photo => @confirm(edit state, visitor, grave, is_found: true)
    :missing => @confirm(edit state, visitor, grave, is_found: false)
    :undo if @misses.is_empty() or Sim.below(3) == 0 => @undo(edit state, visitor, grave)
    :undo => {
      (by, missed) = sim.one_of(@misses)
      @undo(edit state, by, missed)
    }
    :skip => @skip(edit state, visitor, grave)
    :replan => @replan_at_pond(edit state, visitor, 50 * Sim.below(7) - Sim.below(2))
    :report => @report_or_retract(edit state, visitor, sim.one_of(["REPORT", "RETRACT"]))
    :end => {
      expect as_visitor(edit state, visitor, "END") == "OK {@unfinished(visitor).size}"
      _ = @walks.swap_remove(visitor)
    }
    :decline => {
      is_free = @status(grave) != "on_walk"
      expect as_staff(edit state, "DECLINE {grave} Gone").starts_with("OK") == is_free
      if is_free { @answer(grave, "declined Gone") }
    }
    :recall => @recall(edit state, grave, sim.one_of(links))
    :requeue => {
      expect as_staff(edit state, "REQUEUE {grave}") == "OK"
      @forget_misses(grave)
    }
    :toggle_stairs => {
      @are_stairs_open = not @are_stairs_open
      @reporters.clear()
      expect as_staff(edit state, if @are_stairs_open { "OPEN stairs" } else { "CLOSE stairs" })
        == "OK"
    }
  }
}

fn Model.expect_same_requests(self, edit state: State, family: Name) {
  expected = @wishes.filter(wish => wish.family == family).map(wish => {
    "{wish.id} {family} {wish.grave} {Moment.epoch()} {wish.answer else @status(wish.grave)}"
  })

  expect as_family(edit state, family, "REQUESTS").lines()[1..].join("\n") == expected.join("\n")
}

fn Model.expect_same_queue(self, edit state: State) {
  expected = @wishes.filter(wish => wish.answer is none).map(wish => {
    "\n{wish.id} {wish.family} {wish.grave} {Moment.epoch()} {@status(wish.grave)}"
  })

  expect as_staff(edit state, "QUEUE") == "OK {expected.size}{expected.join("")}"
}

fn Model.expect_same_misses(self, edit state: State) {
  expected = @misses
    .filter(((_, grave)) => @misses.count(((_, other)) => other == grave) == 1)
    .map(((visitor, grave)) => "\n{grave} {visitor}")
  expect as_staff(edit state, "MISSED") == "OK {expected.size}{expected.sorted().join("")}"
}

fn Model.expect_same_walks(self, edit state: State) {
  expected = @walks.map((visitor, walk) => {
    stops = walk.unfinished.map(grave => " {grave}")
    "\n{visitor} north {Moment.from_seconds(walk.limit + 3_600)}{stops.join("")}"
  })

  expect as_staff(edit state, "WALKS") == "OK {expected.size}{expected.sorted().join("")}"
}

fn Model.expect_same_reports(self, edit state: State) {
  expect as_staff(edit state, "REPORTS")
    == if @reporters.is_empty() { "OK 0" } else { "OK 1\nstairs {@reporters.sorted().join(" ")}" }
}

test "requests, walks, misses and reports agree with a plain model" {
  simulate(() => {
    var state = small_cemetery(), model = Model {}
    for _ in 0..150 {
      model.take_step(edit state)
      for family in families { model.expect_same_requests(edit state, family) }
      model.expect_same_queue(edit state)
      model.expect_same_misses(edit state)
      model.expect_same_walks(edit state)
      model.expect_same_reports(edit state)
      referred = graves.count(grave => model.status(grave) == "with_staff")
      expect as_staff(edit state, "REFERRED").lines()[0] == "OK {referred}"
    }
  })
}
