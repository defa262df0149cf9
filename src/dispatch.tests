import ./helpers { as_family, as_staff, as_visitor, small_cemetery, with_requests }
import ./reading { directions_in, statuses_in }

fn stops_for(edit state: State, visitor: Name, seconds: Int) -> Text {
  stops_or_error(as_visitor(edit state, visitor, "WALK north {seconds} any"))
}

// The graves in these directions, in order, or else the error.
fn stops_or_error(reply: Str) -> Text {
  if reply.starts_with("ERR") { reply } else { directions_in(reply).stops() }
}

fn statuses(edit state: State, family: Name) -> List<Text> {
  statuses_in(as_family(edit state, family, "REQUESTS"))
}

test "a walk comes with directions, which can be fetched again" {
  var state = with_requests([("cole", "ben"), ("byrne", "ada")])
  reply = as_visitor(edit state, "vic", "WALK north 1800 step-free")
  expect reply.lines() == [
    "OK 7",
    "walk north 1200 1970-01-01T01:30:00.000Z",
    "go ramp chapel 200 level",
    "stop ada 100 unfinished Ada Byrne, 1901",
    "go avenue pond 300 level",
    "stop ben 100 unfinished Ben Cole, 1888",
    "go avenue chapel 300 level",
    "go ramp north 200 level",
  ]
  expect as_visitor(edit state, "vic", "ROUTE") == reply
  expect as_visitor(edit state, "wes", "ROUTE") == "ERR no_walk"
}

test "a rejected walk is told why" {
  var state = with_requests([("cole", "ben")])
  for (line, rejection) in [
    ("WALK north 900", "args"),
    ("WALK north 0 any", "bad"),
    ("WALK north 86401 any", "bad"),
    ("WALK north 900 stepfree", "bad"),
    ("WALK south 900 any", "no_gate"),
    ("WALK pond 900 any", "no_gate"),
    ("WALK north 900 step-free", "nothing"),
  ] {
    expect as_visitor(edit state, "vic", line) == "ERR {rejection}"
  }

  expect as_family(edit state, "cole", "WALK north 900 any") == "ERR denied"
  expect as_visitor(edit state, "vic", "REQUEST ada") == "ERR denied"
}

test "a grave is on one walk, once, however many families ask for it" {
  var state = with_requests([("cole", "ada"), ("byrne", "ada")])
  expect stops_for(edit state, "vic", 3_600) == "ada"
  expect as_family(edit state, "dunn", "REQUEST ada") == "OK 3"
  expect as_family(edit state, "dunn", "REQUESTS").ends_with(" on_walk")
  expect stops_for(edit state, "wes", 3_600) == "ERR nothing"
  expect stops_for(edit state, "vic", 3_600) == "ERR walking"
  expect as_staff(edit state, "DECLINE ada No") == "ERR on_walk"
}

test "an unfinished stop goes back to its old place in the queue" {
  var state = with_requests([("cole", "ben"), ("byrne", "ada")])
  expect stops_for(edit state, "vic", 820) == "ben"
  expect as_visitor(edit state, "vic", "END") == "OK 1"
  expect as_visitor(edit state, "vic", "END") == "OK 0"
  expect stops_for(edit state, "wes", 820) == "ben"
}

test "a grave is as old as its oldest request that hasn't been canceled" {
  var state = with_requests([("cole", "ben"), ("byrne", "ada"), ("dunn", "ben")])
  expect as_family(edit state, "cole", "CANCEL 1") == "OK"
  expect stops_for(edit state, "vic", 820) == "ada"
}

test "revoking a visitor returns their stops" {
  var state = with_requests([("cole", "ben")])
  expect as_staff(edit state, "ENROLL visitor vic").starts_with("OK ")
  expect stops_for(edit state, "vic", 820) == "ben"
  expect as_staff(edit state, "REVOKE vic") == "OK"
  expect stops_for(edit state, "wes", 820) == "ben"
}

test "directions are withheld while the map rules them out" {
  var state = with_requests([("byrne", "ada")])
  reply = as_visitor(edit state, "vic", "WALK north 500 step-free")
  expect as_staff(edit state, "CLOSE ramp") == "OK"
  expect as_visitor(edit state, "vic", "ROUTE") == "ERR blocked"
  expect as_staff(edit state, "OPEN ramp") == "OK"
  expect as_visitor(edit state, "vic", "ROUTE") == reply
  expect as_staff(edit state, "PATH ramp north chapel 200 steps") == "OK"
  expect as_visitor(edit state, "vic", "ROUTE") == "ERR blocked"
}

test "staff see who has each stop, in walking order, even on a walk that's blocked" {
  var state = with_requests([("cole", "ben"), ("cole", "cy"), ("cole", "ada")])
  expect stops_for(edit state, "wes", 3_600) == "ada cy ben"
  expect as_staff(edit state, "CLOSE stairs") == "OK"
  expect as_staff(edit state, "WALKS") == "OK 1\nwes north 1970-01-01T02:00:00.000Z ada cy ben"
  expect as_staff(edit state, "WALKS wes") == "OK 0"
  expect as_staff(edit state, "WALKS Wes") == "ERR bad"
  expect as_staff(edit state, "WALKS vic wes") == "ERR args"
}

// ## Confirming stops

test "one photograph answers every family, even one that asked during the walk" {
  var state = with_requests([("cole", "ada"), ("byrne", "ada")])
  expect stops_for(edit state, "vic", 3_600) == "ada"
  expect as_family(edit state, "dunn", "REQUEST ada") == "OK 3"
  expect as_visitor(edit state, "vic", "PHOTO ada https://x.test/ada") == "OK 0 clear"
  (family, id) = each(("cole", 1), ("byrne", 2), ("dunn", 3))
  expect statuses(edit state, family) == ["{id} photographed https://x.test/ada"]
  expect stops_for(edit state, "wes", 3_600) == "ERR nothing"
}

test "each stop is confirmed separately, and only the others go back" {
  var state = with_requests([("cole", "ben"), ("cole", "ada")])
  expect stops_for(edit state, "vic", 3_600) == "ada ben"
  expect as_visitor(edit state, "vic", "PHOTO ben https://x.test/ben") == "OK 1 clear"
  expect as_visitor(edit state, "vic", "ROUTE").contains("stop ben 100 confirmed ")
  expect statuses(edit state, "cole") == ["1 photographed https://x.test/ben", "2 on_walk"]

  expect as_visitor(edit state, "vic", "END") == "OK 1"
  expect statuses(edit state, "cole") == ["1 photographed https://x.test/ben", "2 waiting"]
  expect stops_for(edit state, "wes", 3_600) == "ada"
}

test "a stop is confirmed once, and only by its visitor" {
  var state = with_requests([("cole", "ben"), ("cole", "ada")])
  expect stops_for(edit state, "vic", 820) == "ben"
  expect as_visitor(edit state, "wes", "PHOTO ben https://x.test/fake") == "ERR no_walk"
  expect stops_for(edit state, "wes", 820) == "ada"
  expect as_visitor(edit state, "wes", "PHOTO ben https://x.test/fake") == "ERR no_stop"
  expect as_family(edit state, "vic", "PHOTO ben https://x.test/fake") == "ERR denied"
  expect as_visitor(edit state, "vic", "PHOTO ben https://x.test/ben") == "OK 0 clear"

  // A late repeat mustn't answer a newer request with the old photograph.
  expect as_family(edit state, "dunn", "REQUEST ben") == "OK 3"
  expect as_visitor(edit state, "vic", "PHOTO ben https://x.test/ben") == "ERR confirmed"
  expect statuses(edit state, "dunn") == ["3 waiting"]
  expect stops_for(edit state, "vic", 820) == "ben"
}

test "a visitor whose way has been closed is warned, and their photograph still counts" {
  var state = with_requests([("byrne", "ada")])
  expect stops_for(edit state, "vic", 220) == "ada"
  expect as_staff(edit state, "CLOSE stairs") == "OK"
  expect as_visitor(edit state, "vic", "PHOTO ada https://x.test/ada") == "OK 0 blocked"
  expect statuses(edit state, "byrne") == ["1 photographed https://x.test/ada"]
}

test "a visitor is warned of every change that spoils their route, and of no other" {
  var state = with_requests([("byrne", "ada")])
  expect as_visitor(edit state, "vic", "WALK north 600 step-free").starts_with("OK ")

  (change, warning) = each(
    ("CLOSE ramp", "blocked"),
    ("PATH ramp north chapel 200 steps", "blocked"),
    ("PATH ramp north chapel 251 level", "blocked"),
    ("GRAVE ada chapel 201 Ada Byrne", "blocked"),
    ("PATH ramp north pond 200 level", "blocked"),
    ("PLACE north junction", "blocked"),
    ("CLOSE stairs", "clear"),
    ("PATH ramp north chapel 250 level", "clear"),
    ("PATH ramp north chapel 201 level", "clear"),
    ("PATH ramp north chapel 199 level", "clear"),
    ("GRAVE ada chapel 200 Ada Byrne", "clear"),
    ("PATH ramp chapel north 200 level", "clear"),
    ("GRAVE ada chapel 100 Ada Byrne, under the yew", "clear"),
  )
  expect as_staff(edit state, change) == "OK"
  expect as_visitor(edit state, "vic", each("PHOTO ada https://x.test/ada", "MISSING ada"))
    == "OK 0 {warning}"
}

test "a stop can still be confirmed after its request is canceled" {
  var state = with_requests([("byrne", "ada")])
  expect stops_for(edit state, "vic", 220) == "ada"
  expect as_family(edit state, "byrne", "CANCEL 1") == "OK"
  expect as_visitor(edit state, "vic", "PHOTO ada https://x.test/ada") == "OK 0 clear"
  expect statuses(edit state, "byrne") == []
}

// ## Handing a stop back

test "a skipped stop leaves the directions, and its paths stay" {
  var state = with_requests([("cole", "ben"), ("cole", "ada")])
  expect stops_for(edit state, "vic", 1_800) == "ada ben"
  expect as_visitor(edit state, "vic", "SKIP ben") == "OK 1 clear"
  expect as_visitor(edit state, "vic", "ROUTE").lines() == [
    "OK 6",
    "walk north 820 1970-01-01T01:30:00.000Z",
    "go stairs chapel 60 steps",
    "stop ada 100 unfinished Ada Byrne, 1901",
    "go avenue pond 300 level",
    "go avenue chapel 300 level",
    "go stairs north 60 steps",
  ]
}

test "a skipped stop keeps its place in the queue, and anyone else is sent there as before" {
  var state = with_requests([("cole", "ben"), ("cole", "ada")])
  expect stops_for(edit state, "vic", 820) == "ben"
  expect as_visitor(edit state, "vic", "SKIP ben") == "OK 0 clear"
  expect statuses(edit state, "cole") == ["1 waiting", "2 waiting"]
  expect as_staff(edit state, "MISSED") == "OK 0"
  expect stops_for(edit state, "wes", 820) == "ben"
}

test "a visitor isn't sent straight back to a grave that they skipped" {
  var state = with_requests([("cole", "ben"), ("cole", "ada")])
  expect stops_for(edit state, "vic", 820) == "ben"
  expect as_visitor(edit state, "vic", "SKIP ben") == "OK 0 clear"
  expect stops_for(edit state, "vic", each(820, 3_600)) == "ada"
}

test "a skip outlasts new walks, and ends with END or REVOKE" {
  var state = with_requests([("cole", "ben"), ("cole", "ada")])
  expect as_staff(edit state, "ENROLL visitor vic").starts_with("OK ")
  for grave in ["ben", "ada"] {
    expect stops_for(edit state, "vic", 820) == grave
    expect as_visitor(edit state, "vic", "SKIP {grave}") == "OK 0 clear"
  }

  expect replanned(edit state, "pond", 900) == ""
  for line in ["REQUEUE ben", "REISSUE vic"] { expect as_staff(edit state, line).starts_with("OK") }
  expect stops_for(edit state, "vic", 3_600) == "ERR nothing"

  if each(true, false) {
    expect as_visitor(edit state, "vic", "END") == "OK 0"
  } else {
    expect as_staff(edit state, "REVOKE vic") == "OK"
  }

  expect stops_for(edit state, "vic", 3_600) == "ada ben"
}

test "a skip ends when its walk expires, even if the walk hasn't been removed" {
  var state = with_requests([("cole", "ben"), ("cole", "ada")])
  expect stops_for(edit state, "vic", 820) == "ben"
  expect as_visitor(edit state, "vic", "SKIP ben") == "OK 0 clear"

  (early, stop, skip_count) = each((1ms, "ada", 1), (0ms, "ben", 0))
  now = state.walks.of("vic").expires - early
  begin_walk(edit state, "vic", Outing { gate: "north", limit: 820, is_step_free: false }, now)
  expect state.walks.of("vic").unfinished.join(" ") == stop
  expect state.walks.skipped_by("vic", now).size == skip_count
}

test "a stop that REPLAN drops isn't a skip" {
  var state = with_requests([("cole", "ben")])
  expect stops_for(edit state, "vic", 820) == "ben"
  expect replanned(edit state, "north", 1) == ""
  expect stops_for(edit state, "vic", 820) == "ben"
}

test "only a visitor's latest 100 skips count" {
  var state = small_cemetery()
  for number in 0..102 {
    expect as_staff(edit state, "GRAVE g{number} north 1 Someone") == "OK"
    expect as_family(edit state, "cole", "REQUEST g{number}") == "OK {number + 1}"
  }

  // The 101st skip frees the first grave, and skipping that again frees the second.
  for number in List.filled_by(101, i => i) + [0, 1] {
    expect stops_for(edit state, "vic", 1) == "g{number}"
    expect as_visitor(edit state, "vic", "SKIP g{number}") == "OK 0 clear"
  }
}

test "only an unfinished stop can be skipped, and then it can't be confirmed" {
  var state = with_requests([("cole", "ben"), ("cole", "ada")])
  expect stops_for(edit state, "vic", 1_800) == "ada ben"
  expect as_visitor(edit state, "wes", "SKIP ben") == "ERR no_walk"
  for (line, reply) in [
    ("SKIP", "ERR args"),
    ("SKIP Ben", "ERR bad"),
    ("SKIP cy", "ERR no_stop"),
    ("MISSING ada", "OK 1 clear"),
    ("SKIP ada", "ERR confirmed"),
    ("SKIP ben", "OK 0 clear"),
    ("SKIP ben", "ERR no_stop"),
    ("MISSING ben", "ERR no_stop"),
    ("PHOTO ben https://x.test/ben", "ERR no_stop"),
  ] {
    expect as_visitor(edit state, "vic", line) == reply
  }
}

// ## Changing plans

// Vic is on a walk to Ada's, Cy's and Ben's graves, in that order. Ben's is the oldest, and Ada's
// the newest.
fn on_long_walk(surface: Str = "any") -> State {
  var state = with_requests([("cole", "ben"), ("cole", "cy"), ("cole", "ada")])
  expect stops_or_error(as_visitor(edit state, "vic", "WALK north 1800 {surface}")) == "ada cy ben"
  state
}

fn replanned(edit state: State, place: Name, seconds: Int) -> Text {
  stops_or_error(as_visitor(edit state, "vic", "REPLAN {place} {seconds}"))
}

test "new directions begin where the visitor stands, and leave out a confirmed stop" {
  var state = on_long_walk("step-free")
  expect as_visitor(edit state, "vic", "MISSING ada") == "OK 2 clear"
  reply = as_visitor(edit state, "vic", "REPLAN pond 700")
  expect reply.lines() == [
    "OK 5",
    "walk north 650 1970-01-01T01:11:40.000Z",
    "stop cy 50 unfinished Cy Dunn, 1917",
    "stop ben 100 unfinished Ben Cole, 1888",
    "go avenue chapel 300 level",
    "go ramp north 200 level",
  ]
  expect as_visitor(edit state, "vic", "ROUTE") == reply
  expect as_visitor(edit state, "vic", "MISSING ada") == "ERR no_stop"
  expect as_staff(edit state, "MISSED") == "OK 1\nada vic"
}

test "the stops keep their order if they all fit in it, and otherwise the oldest come first" {
  var state = on_long_walk()
  (seconds, stops) = each(
    (1_210, "ada cy ben"),
    (1_209, "cy ben ada"),
    (609, "cy ben"),
    (509, "ben"),
    (459, "cy"),
    (409, ""),
  )
  expect replanned(edit state, "pond", seconds) == stops
}

test "a stop is as old as its oldest open request, and is dropped if it has none" {
  var state = on_long_walk()
  expect as_family(edit state, "dunn", "REQUEST ben") == "OK 4"
  expect as_family(edit state, "cole", "CANCEL 1") == "OK"
  expect replanned(edit state, "pond", 509) == "cy"
  expect as_family(edit state, "cole", "CANCEL 2") == "OK"
  expect replanned(edit state, "pond", 86_400) == ""
  expect stops_for(edit state, "wes", 820) == "ada"
}

test "a stop that has moved out of reach goes back to the queue" {
  var state = on_long_walk()
  expect as_staff(edit state, "GRAVE cy island 50 Cy Dunn") == "OK"
  expect replanned(edit state, "chapel", 86_400) == "ada ben"
  expect statuses(edit state, "cole") == ["1 on_walk", "2 waiting", "3 on_walk"]
}

test "a visitor keeps their gate while they can reach it, and otherwise gets the quickest" {
  var state = on_long_walk()
  for (gate, seconds) in [("west", 10), ("south", 10), ("east", 11)] {
    expect as_staff(edit state, "PLACE {gate} gate") == "OK"
    expect as_staff(edit state, "PATH {gate}-lane pond {gate} {seconds} level") == "OK"
  }

  expect replanned(edit state, "pond", 359) == "ERR late 360"
  expect as_staff(edit state, each("PLACE north junction", "CLOSE avenue")) == "OK"
  expect replanned(edit state, "pond", 9) == "ERR late 10"
  expect as_staff(edit state, "WALKS").contains("\nvic north ")
  expect as_visitor(edit state, "vic", "REPLAN pond 10").contains("\nwalk south 10 ")

  for line in ["PLACE north gate", "OPEN avenue"] { expect as_staff(edit state, line) == "OK" }
  expect replanned(edit state, "north", 1) == "ERR late 370"
}

test "REPLAN frees a walk that a confirmed stop has put over its limit" {
  var state = on_long_walk()
  expect as_staff(edit state, "GRAVE ada chapel 5000 Ada Byrne") == "OK"
  expect as_visitor(edit state, "vic", "PHOTO ada https://x.test/ada") == "OK 2 blocked"
  expect replanned(edit state, "chapel", 810) == "cy ben"
}

test "a rejected REPLAN is told why" {
  var state = on_long_walk()
  expect as_visitor(edit state, "wes", "REPLAN nowhere 1") == "ERR no_walk"
  expect as_staff(edit state, "PATH avenue chapel pond 86400 level") == "OK"
  for (line, rejection) in [
    ("REPLAN pond", "args"),
    ("REPLAN pond 0", "bad"),
    ("REPLAN pond 86401", "bad"),
    ("REPLAN nowhere 1", "no_place"),
    ("REPLAN island 1", "no_way"),
    ("REPLAN chapel 59", "late 60"),
    ("REPLAN pond 86400", "late 86460"),
  ] {
    expect as_visitor(edit state, "vic", line) == "ERR {rejection}"
  }
}

// ## Graves that can't be found

fn miss_ben(edit state: State, visitor: Name) {
  expect stops_for(edit state, visitor, 820) == "ben"
  expect as_visitor(edit state, visitor, "MISSING ben") == "OK 0 clear"
}

test "one visitor can't send a grave to staff" {
  var state = with_requests([("cole", "ben")])
  expect as_visitor(edit state, "wes", "MISSING ben") == "ERR no_walk"
  miss_ben(edit state, "vic")
  expect as_visitor(edit state, "vic", "MISSING ben") == "ERR confirmed"
  expect stops_for(edit state, "vic", 820) == "ERR nothing"
  expect statuses(edit state, "cole") == ["1 waiting"]
  expect as_staff(edit state, "REFERRED") == "OK 0"
}

test "staff see a single miss, even while its grave is unwanted or on another walk" {
  var state = with_requests([("cole", "ben")])
  miss_ben(edit state, "vic")
  expect as_family(edit state, "cole", "CANCEL 1") == "OK"
  expect as_staff(edit state, "MISSED") == "OK 1\nben vic"
  expect as_family(edit state, "cole", "REQUEST ben") == "OK 2"
  expect stops_for(edit state, "wes", 820) == "ben"
  expect as_staff(edit state, "MISSED") == "OK 1\nben vic"
  expect as_visitor(edit state, "wes", "MISSING ben") == "OK 0 clear"
  expect as_staff(edit state, "MISSED") == "OK 0"
}

test "a page has 500 single misses, however many referred graves come between" {
  var state = State {}
  for number in reverse 1_000..=2_000 {
    state.misses.record("vic", "g{number}")
    if number % 2 == 1 { state.misses.record("wes", "g{number}") }
  }

  expect as_staff(edit state, "MISSED")
    == "OK 500{List.filled_by(500, i => "\ng{1_000 + 2 * i} vic").join("")}"
  expect as_staff(edit state, "MISSED g1998") == "OK 1\ng2000 vic"
  expect as_staff(edit state, "MISSED G") == "ERR bad"
  expect as_staff(edit state, "MISSED g1 g2") == "ERR args"
}

test "a grave that two visitors can't find stays with staff, even for a new request" {
  var state = with_requests([("cole", "ben")])
  for visitor in ["vic", "wes"] { miss_ben(edit state, visitor) }
  expect as_staff(edit state, "REFERRED") == "OK 1\nben vic wes"
  expect as_family(edit state, "dunn", "REQUEST ben") == "OK 2"
  (family, id) = each(("cole", 1), ("dunn", 2))
  expect statuses(edit state, family) == ["{id} with_staff"]
  expect stops_for(edit state, "zoe", 3_600) == "ERR nothing"
}

test "staff can correct a grave and requeue it, ahead of newer requests" {
  var state = with_requests([("cole", "ben"), ("byrne", "ada")])
  for visitor in ["vic", "wes"] { miss_ben(edit state, visitor) }
  expect as_staff(edit state, "GRAVE ben chapel 100 Ben Cole, under the yew") == "OK"
  expect as_staff(edit state, "REQUEUE ben") == "OK"
  expect as_staff(edit state, "REFERRED") == "OK 0"
  expect stops_for(edit state, "vic", 220) == "ben"
}

test "an answer from staff takes a grave off their list" {
  var state = with_requests([("cole", "ben")])
  for visitor in ["vic", "wes"] { miss_ben(edit state, visitor) }
  expect as_staff(edit state, each("DECLINE ben The stone is gone", "DELIVER ben https://x.test/b"))
    == "OK 1"
  expect as_staff(edit state, "REFERRED") == "OK 0"
}

test "a miss is forgotten once someone finds the grave" {
  var state = with_requests([("cole", "ben")])
  miss_ben(edit state, "vic")
  expect stops_for(edit state, "wes", 820) == "ben"
  expect as_visitor(edit state, "wes", "PHOTO ben https://x.test/ben") == "OK 0 clear"

  expect as_family(edit state, "dunn", "REQUEST ben") == "OK 2"
  miss_ben(edit state, "zoe")
  expect statuses(edit state, "dunn") == ["2 waiting"]
}

// ## Taking back a miss

test "a miss that's taken back leaves the walk and the queue as they were" {
  var state = on_long_walk()
  route = as_visitor(edit state, "vic", "ROUTE")
  listings = ["WALKS", "QUEUE", "MISSED"]
  before = listings.map(line => as_staff(edit state, line))
  for grave in ["ada", "cy", "ben"] {
    expect as_visitor(edit state, "vic", "MISSING {grave}").starts_with("OK ")
  }

  for i, grave in each(["ada", "cy", "ben"], ["ben", "cy", "ada"], ["ben", "ada", "cy"]) {
    expect as_visitor(edit state, "vic", "UNDO {grave}") == "OK {i + 1} clear"
  }

  expect as_visitor(edit state, "vic", "ROUTE") == route
  expect listings.map(line => as_staff(edit state, line)) == before
}

test "a reopened stop can be photographed, missed again, skipped or replanned" {
  var state = with_requests([("cole", "ben")])
  miss_ben(edit state, "vic")
  expect as_visitor(edit state, "vic", "UNDO ben") == "OK 1 clear"
  (line, status) = each(
    ("PHOTO ben https://x.test/ben", "photographed https://x.test/ben"),
    ("MISSING ben", "waiting"),
    ("SKIP ben", "waiting"),
    ("REPLAN pond 460", "on_walk"),
  )
  expect as_visitor(edit state, "vic", line).starts_with("OK ")
  expect statuses(edit state, "cole") == ["1 {status}"]
}

test "a miss that's taken back neither keeps its visitor away nor helps send the grave to staff" {
  var state = with_requests([("cole", "ben")])
  miss_ben(edit state, "vic")
  expect as_visitor(edit state, "vic", "UNDO ben") == "OK 1 clear"
  expect as_visitor(edit state, "vic", "END") == "OK 1"
  miss_ben(edit state, "wes")
  expect as_staff(edit state, "MISSED") == "OK 1\nben wes"
  expect stops_for(edit state, "vic", 820) == "ben"
}

test "a rejected UNDO is told why" {
  var state = on_long_walk()
  expect as_visitor(edit state, "wes", "UNDO nowhere") == "ERR no_walk"
  for (line, reply) in [
    ("UNDO", "ERR args"),
    ("UNDO ada ben", "ERR args"),
    ("UNDO Ada", "ERR bad"),
    ("UNDO dot", "ERR no_stop"),
    ("UNDO ada", "ERR no_miss"),
    ("PHOTO ada https://x.test/ada", "OK 2 clear"),
    ("UNDO ada", "ERR no_miss"),
    ("SKIP cy", "OK 1 clear"),
    ("UNDO cy", "ERR no_stop"),
    ("MISSING ben", "OK 0 clear"),
    ("END", "OK 0"),
    ("UNDO ben", "ERR no_walk"),
  ] {
    expect as_visitor(edit state, "vic", line) == reply
  }
}

test "a miss can't be taken back while somebody else has the stop" {
  var state = with_requests([("cole", "ben")])
  miss_ben(edit state, "vic")
  expect stops_for(edit state, "wes", 820) == "ben"
  expect as_visitor(edit state, "vic", "UNDO ben") == "ERR on_walk"
  expect as_visitor(edit state, "wes", "UNDO ben") == "ERR no_miss"
  expect as_staff(edit state, "MISSED") == "OK 1\nben vic"

  (line, reply) = each(
    ("SKIP ben", "OK 1 clear"),
    ("END", "OK 1 clear"),
    ("PHOTO ben https://x.test/ben", "ERR no_miss"),
  )
  expect as_visitor(edit state, "wes", line).starts_with("OK ")
  expect as_visitor(edit state, "vic", "UNDO ben") == reply
}

test "neither visitor can take a grave back from staff" {
  var state = with_requests([("cole", "ben")])
  for visitor in ["vic", "wes"] { miss_ben(edit state, visitor) }
  expect as_visitor(edit state, each("vic", "wes"), "UNDO ben") == "ERR with_staff"
  expect as_staff(edit state, "REFERRED") == "OK 1\nben vic wes"
}

test "a visitor whose miss was cleared can't take back a later one of somebody else's" {
  var state = with_requests([("cole", "ben")])
  miss_ben(edit state, "vic")
  expect as_staff(edit state, "REQUEUE ben") == "OK"
  for visitor in ["wes", "zoe"] {
    miss_ben(edit state, visitor)
    expect as_visitor(edit state, "vic", "UNDO ben") == "ERR no_miss"
  }

  expect as_staff(edit state, "REFERRED") == "OK 1\nben wes zoe"
}
