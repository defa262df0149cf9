// Which text gets past the parser, and so reaches other people.
import ./helpers { as_family, as_staff, as_visitor, small_cemetery }
import ./state { State }

// Cole is waiting for Ada's grave, which is on Vic's walk, and then for Ben's.
fn waiting() -> State {
  var state = small_cemetery()
  expect as_family(edit state, "cole", "REQUEST ada") == "OK 1"
  expect as_family(edit state, "cole", "REQUEST ben") == "OK 2"
  expect as_visitor(edit state, "vic", "WALK north 220 any").contains("stop ada ")
  state
}

test "a script isn't a photograph, and the request stays open" {
  var state = waiting()
  before = as_family(edit state, "cole", "REQUESTS")
  expect as_visitor(edit state, "vic", "PHOTO ada javascript:alert(1)") == "ERR bad"
  expect as_family(edit state, "cole", "REQUESTS") == before
}
