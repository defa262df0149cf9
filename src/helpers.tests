// Lets a test send lines to a State, with no server and no disk, and builds the States that tests
// start from.
import ./accounts { Caller }
import ./commands
import ./protocol
import ./queries
import ./reading { directions_in }
import ./state { State }
import ./values { Name }

// Handles a line as talk.stet does. A rejected command's draft is discarded.
fn send(edit state: State, caller: Caller, line: Str) -> Text {
  var draft = copy state
  reply = respond(edit draft, caller, line) catch e { return e.reply() }
  state = draft
  reply
}

fn respond(edit state: State, caller: Caller, line: Str) -> Text {
  match protocol.parse(line) {
    :query(query) => queries.run(state, caller, query)
    :command(command) => commands.run(edit state, [], caller, command, Moment.epoch())
  }
}

pub fn as_staff(edit state: State, line: Str) -> Text {
  send(edit state, Caller { role: :staff, name: "sam" }, line)
}

pub fn as_family(edit state: State, name: Name, line: Str) -> Text {
  send(edit state, Caller { role: :family, name }, line)
}

pub fn as_visitor(edit state: State, name: Name, line: Str) -> Text {
  send(edit state, Caller { role: :visitor, name }, line)
}

// The chapel is 60 s from the gate by the steps, and 200 s by the ramp. The pond is 300 s past the
// chapel, and no path leads to the island.
pub const small_map: List<Text> = [
  "PLACE north gate",
  "PLACE chapel junction",
  "PLACE pond junction",
  "PLACE island junction",
  "PATH stairs north chapel 60 steps",
  "PATH ramp north chapel 200 level",
  "PATH avenue chapel pond 300 level",
  "GRAVE ada chapel 100 Ada Byrne, 1901",
  "GRAVE ben pond 100 Ben Cole, 1888",
  "GRAVE cy pond 50 Cy Dunn, 1917",
  "GRAVE dot island 100 Dot Eyre, 1850",
]

pub fn small_cemetery() -> State {
  var state = State {}
  for line in small_map { expect as_staff(edit state, line) == "OK" }
  state
}

// Each request is a family and a grave, oldest first, so their ids count from 1.
pub fn with_requests(requests: [(Name, Name)]) -> State {
  var state = small_cemetery()
  for i, (family, grave) in requests {
    expect as_family(edit state, family, "REQUEST {grave}") == "OK {i + 1}"
  }

  state
}

// Cole is waiting for Ada's grave, which is on Vic's walk, and then for Ben's.
pub fn with_ada_on_walk() -> State {
  var state = with_requests([("cole", "ada"), ("cole", "ben")])
  expect directions_in(as_visitor(edit state, "vic", "WALK north 220 any")).stops() == "ada"
  state
}
