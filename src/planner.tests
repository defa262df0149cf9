import random
import ./cemetery { Grave, Surface }
import ./helpers { as_staff, small_cemetery }
import ./state { State }

// The names of the route's paths and graves, in order, and its time.
fn planned(state: State, queue: List<Name>, limit: Seconds, is_step_free: Bool = false) -> Text {
  route = plan(state.cemetery, Set(), Outing { gate: "north", limit, is_step_free }, queue)
    else return "nothing"
  names = route.legs.map(leg => match leg.action {
    :follow(name) | :visit(name) => name
  })

  "{names.join(" ")} {route.seconds()}"
}

test "a walk's time includes the stop and the way back" {
  expect planned(small_cemetery(), ["ada"], 220) == "stairs ada stairs 220"
  expect planned(small_cemetery(), ["ada"], 219) == "nothing"
  expect planned(small_cemetery(), [], 86_400) == "nothing"
}

test "a walk goes around steps if it's asked to, and always around a closed path" {
  var state = small_cemetery()
  expect planned(state, ["ada"], 500, is_step_free: true) == "ramp ada ramp 500"
  expect as_staff(edit state, "CLOSE stairs") == "OK"
  expect planned(state, ["ada"], 500) == "ramp ada ramp 500"
  expect as_staff(edit state, "CLOSE ramp") == "OK"
  expect planned(state, ["ada"], 86_400) == "nothing"
}

test "the oldest grave in reach comes before nearer ones, and one out of reach holds nothing up" {
  state = small_cemetery()
  expect planned(state, ["dot", "ben", "ada"], 820) == "stairs avenue ben avenue stairs 820"
  expect planned(state, ["dot", "ben", "ada"], 819) == "stairs ada stairs 220"
  expect planned(state, ["dot", "ben", "ada"], 920) == "stairs ada avenue ben avenue stairs 920"
}

test "spare time goes to the graves nearest the way, and then to the older" {
  var state = small_cemetery()
  expect as_staff(edit state, "GRAVE eli chapel 100 Eli") == "OK"
  expect planned(state, ["ada", "cy", "eli"], 870) == "stairs eli ada stairs 320"
  expect planned(state, ["ben", "eli", "ada"], 920) == "stairs eli avenue ben avenue stairs 920"
}

test "a grave at the gate needs no paths, and a walk has 100 stops at most" {
  var state = small_cemetery()
  graves: List<Name> = List.filled_by(101, i => "g{i}")
  for grave in graves {
    expect as_staff(edit state, "GRAVE {grave} north 1 Someone") == "OK"
  }

  expect planned(state, ["g0"], 1) == "g0 1"
  expect planned(state, graves, 86_400).ends_with(" g1 g0 100")
}

// ## Random maps, against a plain table of distances

type Spot = Int where 0 <= it < 6
type Short = Int where 1 <= it <= 20
type Limit = Int where 1 <= it <= 120

// Spot 0 is the gate.
data Lane {
  from: Size,
  to: Size,
  seconds: Seconds,
  has_steps: Bool,
  is_closed: Bool,
  is_reported: Bool,
}

data Plot { spot: Size, seconds: Seconds }

fn Lane.is_usable(self, is_step_free: Bool) -> Bool {
  not @is_closed and not @is_reported and not (is_step_free and @has_steps)
}

fn reported_among(lanes: [Lane]) -> Set<Name> {
  var reported = Set<Name>()
  for i, lane in lanes {
    if lane.is_reported { reported.add("l{i}") }
  }

  reported
}

const no_way = 1_000_000

fn distances_from(start: Size, spots: Size, lanes: [Lane]) -> List<Int> {
  var distances = List.filled(spots, no_way)
  distances[start] = 0
  for _ in 0..spots {
    for lane in lanes {
      distances[lane.to] = min(distances[lane.to], distances[lane.from] + lane.seconds)
      distances[lane.from] = min(distances[lane.from], distances[lane.to] + lane.seconds)
    }
  }

  distances
}

fn cemetery_of(spots: Size, lanes: [Lane], plots: [Plot]) -> Cemetery {
  var cemetery = Cemetery.new()
  for spot in 0..spots {
    cemetery.set_place("p{spot}", if spot == 0 { :gate } else { :junction })
  }

  for i, lane in lanes {
    if lane.from == lane.to { continue }
    surface: Surface = if lane.has_steps { :steps } else { :level }
    cemetery.set_path("l{i}", "p{lane.from}", "p{lane.to}", lane.seconds, surface)
    cemetery.set_open("l{i}", not lane.is_closed)
  }

  for i, plot in plots {
    grave = Grave { place: "p{plot.spot}", seconds: plot.seconds, description: "Someone" }
    cemetery.set_grave("g{i}", grave)
  }

  cemetery
}

// The plots are the queue, oldest first. `plan` itself panics on a route that isn't sound, and no
// proof rules that out.
fn expect_good_plan(spots: Size, lanes: [Lane], plots: [Plot], limit: Seconds, is_step_free: Bool) {
  distances = distances_from(0, spots, lanes.filter(lane => lane.is_usable(is_step_free)))
  var queue = List<Name>(), in_reach = List<Name>(), separate_trips = 0
  for i, plot in plots {
    queue.push("g{i}")
    seconds = 2 * distances[plot.spot] + plot.seconds
    if seconds <= limit {
      in_reach.push("g{i}")
      separate_trips += seconds
    }
  }

  outing = Outing { gate: "p0", limit, is_step_free }
  found = plan(cemetery_of(spots, lanes, plots), reported_among(lanes), outing, queue)
  expect (found is none) == in_reach.is_empty()
  route = found else return
  expect route.graves().has(in_reach[0])
  expect route.graves().all(grave => in_reach.has(grave))
  expect route.seconds() <= separate_trips
  if separate_trips <= limit { expect route.graves().size == min(in_reach.size, 100) }
}

test "a walk has the oldest grave in reach, and every one if there's plenty of time" (
  lanes: List<(Spot, Spot, Short, Bool, Bool, Bool)>,
  plots: List<(Spot, Short)>,
  limit: Limit,
  is_step_free: Bool,
) {
  expect_good_plan(
    6,
    lanes.map(((from, to, seconds, has_steps, is_closed, is_reported)) => Lane {
      from,
      to,
      seconds,
      has_steps,
      is_closed,
      is_reported,
    }),
    plots.map(((spot, seconds)) => Plot { spot, seconds }),
    limit,
    is_step_free,
  )
}

// Lanes join spots that are close in number, so the ways are long and have many forks.
fn random_lanes(edit rng: random.Rng, spots: Size, longest: Seconds) -> List<Lane> {
  List.filled_by(spots * (2 + rng.below(3)), i => Lane {
    from: i % spots,
    to: (i + 1 + rng.below(6)) % spots,
    seconds: 1 + rng.below(longest),
    has_steps: rng.below(5) == 0,
    is_closed: rng.below(8) == 0,
    is_reported: rng.below(12) == 0,
  })
}

fn random_plots(edit rng: random.Rng, count: Size, spots: Size, longest: Seconds) -> List<Plot> {
  List.filled_by(count, _ => Plot { spot: rng.below(spots), seconds: 1 + rng.below(longest) })
}

test "the same holds on a large map, whether its times are all alike or far apart" (seed: u64) {
  var rng = random.new(seed)
  spots = 20 + rng.below(130)
  longest = [1, 3, 300][rng.below(3)]
  lanes = random_lanes(edit rng, spots, longest)
  count = rng.below(140)
  plots = random_plots(edit rng, count, spots, longest)
  limit = min(1 + rng.below(longest * [10, 100, 10_000][rng.below(3)]), 86_400)
  expect_good_plan(spots, lanes, plots, limit, is_step_free: rng.below(2) == 0)
}

// ## Replanning on random maps, against a plain model

// The walk's gate is spot 0, which may be shut. A stop is a position in `plots`, and they're in
// their present order.
data Model {
  distances: List<List<Int>>,
  gates: List<Size>,
  plots: List<Plot>,
  oldest_first: List<Int>,
  start: Size,
}

fn Model.gate(self) -> Size? {
  in_reach = @gates.filter(gate => @distances[@start][gate] < no_way)
  if in_reach.has(0) { return 0 }
  in_reach.sorted_by(gate => (@distances[@start][gate], "p{gate}")).first()
}

fn Model.seconds(self, stops: [Int], gate: Size) -> Int {
  var total = 0, here = @start
  for stop in stops {
    total += @distances[here][@plots[stop].spot] + @plots[stop].seconds
    here = @plots[stop].spot
  }

  total + @distances[here][gate]
}

fn Model.kept(self, gate: Size, limit: Int) -> List<Int> {
  all = List.filled_by(@plots.size, i => i)
  if @seconds(all, gate) <= limit { return all }

  var kept = List<Int>()
  for stop in @oldest_first {
    orders = List.filled_by(kept.size + 1, at => kept[..at] + [stop] + kept[at..])
    quickest = orders.sorted_by(order => @seconds(order, gate))[0]
    if @seconds(quickest, gate) <= limit { kept = quickest }
  }

  kept
}

fn graves_named(stops: [Int]) -> List<Name> { stops.map(stop => Name("g{stop}")) }

fn Model.outcome(self, limit: Int) -> Text {
  gate = @gate() else return "ERR no_way"
  if @seconds([], gate) > limit { return "ERR late {@seconds([], gate)}" }
  kept = @kept(gate, limit)
  "{graves_named(kept)} p{gate} {@seconds(kept, gate)}"
}

// Most are on the edge of what just fits: the way out, or that and some of the stops.
fn Model.limits(self, edit rng: random.Rng) -> List<Seconds> {
  gate = @gate() else return [1, 86_400]
  totals = [
    @seconds([], gate),
    @seconds(List.filled_by(@plots.size, i => i), gate),
    @seconds(@kept(gate, @seconds([], gate) + rng.below(40)), gate),
    @seconds(@kept(gate, @seconds([], gate) + rng.below(4_000)), gate),
  ]
  totals.flat_map(total => [total - 1, total]).filter_map(limit => Seconds.of(limit))
}

// `replan` too panics on a route that isn't sound.
test "a replanned walk has the model's gate, stops and time, or its rejection" (seed: u64) {
  var rng = random.new(seed)
  spots = 2 + rng.below([6, 40][rng.below(2)])
  longest = [1, 3, 300][rng.below(3)]
  is_step_free = rng.below(2) == 0
  lanes = random_lanes(edit rng, spots, longest).filter(_ => rng.below(4) > 0)
  usable = lanes.filter(lane => lane.is_usable(is_step_free))
  count = rng.below(12)
  var model = Model {
    distances: List.filled_by(spots, spot => distances_from(spot, spots, usable)),
    gates: List.filled_by(spots, spot => Size(spot)).filter(_ => rng.below(3) == 0),
    plots: random_plots(edit rng, count, spots, longest),
    oldest_first: List.filled_by(count, i => i),
    start: rng.below(spots),
  }

  stops = graves_named(model.oldest_first)
  rng.shuffle(edit model.oldest_first)
  queue = graves_named(model.oldest_first)

  var cemetery = cemetery_of(spots, lanes, model.plots)
  cemetery.set_place("p0", :junction)
  for gate in model.gates { cemetery.set_place("p{gate}", :gate) }

  for limit in model.limits(edit rng) {
    outing = Outing { gate: "p0", limit, is_step_free }
    outcome = {
      route = replan(cemetery, reported_among(lanes), outing, "p{model.start}", stops, queue)
      "{route.graves()} {route.outing.gate} {route.seconds()}"
    } catch reason {
      reason.reply()
    }

    expect outcome == model.outcome(limit)
  }
}
