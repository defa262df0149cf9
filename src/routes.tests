import ./helpers { as_staff, small_cemetery }

const up = Leg { action: :follow("stairs"), from: "north", to: "chapel", seconds: 60 }
const stop = Leg { action: :visit("ada"), from: "chapel", to: "chapel", seconds: 100 }
const down = Leg { action: :follow("stairs"), from: "chapel", to: "north", seconds: 60 }

fn passes(legs: List<Leg>, limit: Seconds = 1_000, is_step_free: Bool = false) -> Bool {
  route = Route { outing: Outing { gate: "north", limit, is_step_free }, legs }
  route.is_sound(small_cemetery().cemetery, Set())
}

test "a route may take all of the time, and no more" {
  expect passes([up, stop, down], limit: 220)
  expect not passes([up, stop, down], limit: 219)
}

test "a step-free route has no steps" { expect not passes([up, stop, down], is_step_free: true) }

test "a route has to be joined up, from the gate and back" {
  expect not passes([up, stop])
  expect not passes([stop, down])
  expect not passes([up, up, stop, down])
  expect not passes([Leg { ..up, action: :follow("avenue"), seconds: 300 }, stop, down])
}

fn passes_from(start: Name, legs: List<Leg>) -> Bool {
  outing = Outing { gate: "north", limit: 1_000, is_step_free: false }
  Route { outing, legs, start }.is_sound(small_cemetery().cemetery, Set())
}

test "a route with a start has to lead from there to the gate" {
  expect passes_from("chapel", [stop, down]) and passes_from("north", [])
  expect not passes_from("chapel", [])
  expect not passes_from("chapel", [stop])
  expect not passes_from("chapel", [up, stop, down])
  expect not passes_from("pond", [stop, down])
}

test "a route can't understate a time, or visit a grave twice or from the wrong place" {
  expect not passes([Leg { ..up, seconds: 59 }, stop, down])
  expect not passes([up, Leg { ..stop, seconds: 99 }, down])
  expect not passes([up, stop, stop, down])
  expect not passes([up, Leg { ..stop, action: :visit("ben") }, down])
}

test "a change to the map can spoil a route" {
  var state = small_cemetery()
  outing = Outing { gate: "north", limit: 1_000, is_step_free: false }
  route = Route { outing, legs: [up, stop, down] }
  expect as_staff(edit state, "CLOSE ramp") == "OK"
  expect route.is_sound(state.cemetery, Set())

  change = each("CLOSE stairs", "PLACE north junction", "GRAVE ada pond 100 Ada Byrne")
  expect as_staff(edit state, change) == "OK"
  expect not route.is_sound(state.cemetery, Set())
}
