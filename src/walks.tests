// What a correction to the map does to a walk that's under way.
import ./helpers { as_family, as_staff, as_visitor, small_cemetery }
import ./state { State }

// Vic has 1,250 seconds for a walk of 1,200, which stops at Ada's grave and then at Ben's.
fn on_walk() -> State {
  var state = small_cemetery()
  expect as_family(edit state, "cole", "REQUEST ben") == "OK 1"
  expect as_family(edit state, "cole", "REQUEST ada") == "OK 2"
  expect as_visitor(edit state, "vic", "WALK north 1250 step-free").contains("walk north 1200 ")
  state
}

test "moving a grave that was reported missing leaves the directions as they were" {
  var state = on_walk()
  expect as_visitor(edit state, "vic", "MISSING ada") == "OK 1 clear"
  expect as_staff(edit state, "GRAVE ada pond 300 Ada Byrne, by the pond") == "OK"
  expect as_visitor(edit state, "vic", "ROUTE").lines() == [
    "OK 7",
    "walk north 1200 1970-01-01T01:20:50.000Z",
    "go ramp chapel 200 level",
    "stop ada 100 confirmed Ada Byrne, by the pond",
    "go avenue pond 300 level",
    "stop ben 100 unfinished Ben Cole, 1888",
    "go avenue chapel 300 level",
    "go ramp north 200 level",
  ]
}

test "a second off a path comes off the directions, both ways" {
  var state = on_walk()
  expect as_staff(edit state, "PATH ramp north chapel 199 level") == "OK"
  expect as_visitor(edit state, "vic", "ROUTE").lines() == [
    "OK 7",
    "walk north 1198 1970-01-01T01:20:50.000Z",
    "go ramp chapel 199 level",
    "stop ada 100 unfinished Ada Byrne, 1901",
    "go avenue pond 300 level",
    "stop ben 100 unfinished Ben Cole, 1888",
    "go avenue chapel 300 level",
    "go ramp north 199 level",
  ]
}
