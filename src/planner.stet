// Plans a walk. It starts as the quickest round trip to the oldest grave that the visitor can
// reach. The other graves are then tried, those least out of that way first, and each one that fits
// goes where it adds the least time. A walk that's replanned starts as the quickest way to a gate.
part proofs/planner

import graph
import ./cemetery { Cemetery, Footpath }
import ./rejection { Rejection }
import ./routes { Leg, Outing, Route }
import ./values { Name, Seconds }

// Each stop costs a search of the map, which other writers wait for.
const max_stops = 100

// `queue` has each waiting grave once, oldest first, and the outing's gate is on the map. Returns
// none if the visitor can't reach any of the graves in time.
pub fn plan(cemetery: Cemetery, reported: Set<Name>, outing: Outing, queue: [Name]) -> Route? {
  claim if result is some(route) {
    route.outing == outing and route.start is none and route.keeps_promises(cemetery, reported)
  }

  claim if result is some(route) {
    every grave: Name {
      if routes.visits(route.legs, grave) { queue.has(grave) }
    }
  }

  // If any route at all could get to a grave, this one has that grave or an older one.
  claim every at in 0..queue.size {
    if routes.is_in_reach(cemetery, reported, outing, queue[at]) {
      result is some(route) and any i in 0..=at { routes.visits(route.legs, queue[i]) }
    }
  }

  ways = Ways(cemetery, reported, outing.is_step_free)
  gate = ways.waypoint(ways.number_of(outing.gate))
  var reachable = ways.stops_in_reach(cemetery, gate, queue, outing.limit)
  spec from_gate = gate.quickest

  // No path leads anywhere sooner than the search says, so no route can reach a grave left out.
  prove ways.has_no_shortcut(cemetery, reported, outing.is_step_free, outing.gate, from_gate)
  prove every grave in queue {
    if routes.is_in_reach(cemetery, reported, outing, grave) {
      ways.trip_fits(cemetery, from_gate, grave, outing.limit)
    }
  } by {
    no_route_is_quicker(ways, cemetery, reported, outing, from_gate, grave)
  }

  if reachable.is_empty() { return none }

  spec oldest = reachable[0].grave
  var tour = Tour(start: gate, gate: gate)
  tour.add_where_it_fits(ways, reachable.remove(0), outing.limit)
  reachable.sort_by_int(stop => tour.least_detour(stop.place).seconds)  // Ties stay oldest first.
  for stop in reachable {
    invariant tour.stops_at(oldest)
    invariant every grave: Name {
      if tour.stops_at(grave) { queue.has(grave) }
    }

    if tour.stop_count() == max_stops { break }
    tour.add_where_it_fits(ways, stop, outing.limit)
  }

  checked(Route { outing, legs: tour.legs(ways) }, cemetery, reported)
}

// Plans the rest of a walk from `place`, which is on the map. `stops` has the graves to choose
// among, in their present order, and `queue` has the same ones, oldest first.
pub fn replan(
  cemetery: Cemetery,
  reported: Set<Name>,
  outing: Outing,
  place: Name,
  stops: [Name],
  queue: [Name],
) -> Route {
  claim if succeeds {
    result.start == some(place)
      and result.outing == Outing { ..outing, gate: result.outing.gate }
      and result.keeps_promises(cemetery, reported)
  }

  claim if succeeds {
    every grave: Name {
      if routes.visits(result.legs, grave) { stops.has(grave) or queue.has(grave) }
    }
  }

  // A visitor who could get to any gate gets a route, or is told that they need longer.
  claim every exit: Name {
    every seconds: Int {
      if routes.can_leave(cemetery, reported, outing.is_step_free, place, exit, seconds) {
        succeeds or (fails :late(needed) and needed > outing.limit)
      }
    }
  }

  // If that's their own gate, they keep it, and aren't told that they need longer than they do.
  claim every seconds: Int {
    if routes.can_leave(cemetery, reported, outing.is_step_free, place, outing.gate, seconds) {
      (succeeds and result.outing.gate == outing.gate)
        or (fails :late(needed) and needed <= seconds)
    }
  }

  ways = Ways(cemetery, reported, outing.is_step_free)
  start = ways.waypoint(ways.number_of(place))

  // No path leads anywhere sooner than the search says, so the search overlooks no gate.
  prove ways.has_no_shortcut(cemetery, reported, outing.is_step_free, place, start.quickest)
  prove every exit: Name {
    every seconds: Int {
      if routes.can_leave(cemetery, reported, outing.is_step_free, place, exit, seconds) {
        cemetery.places.row(exit) is some(:gate)
          and ways.seconds_to(start.quickest, exit) <= seconds < Int.max_value()
      }
    }
  } by {
    no_way_is_quicker(
      ways, cemetery, reported, outing.is_step_free, place, start.quickest, exit, seconds,
    )
  }

  gate = ways.way_out(cemetery, start, outing.gate) else fail Rejection.no_way
  direct = Tour(start, ways.waypoint(ways.number_of(gate)))
  if direct.seconds > outing.limit { fail Rejection.late(direct.seconds) }

  tour = direct.with_all_in_order(ways, cemetery, stops, outing.limit)
    else direct.with_each_that_fits(ways, cemetery, queue, outing.limit)
  route = Route { outing: Outing { ..outing, gate }, legs: tour.legs(ways), start: place }
  checked(route, cemetery, reported)
}

fn checked(take route: Route, cemetery: Cemetery, reported: Set<Name>) -> Route {
  if not route.is_sound(cemetery, reported) { panic("the planner made a route that isn't sound") }
  route
}

// ## The paths that a visitor may use

// The network's nodes are positions in `places`, and its edges are positions in `paths`.
type Ways {
  places: List<Name>,
  numbers: Map<Name, Size>,
  paths: List<(Name, Seconds)>,
  costs: List<u32>,
  network: graph.Network,
}

data Stop { grave: Name, place: Size, seconds: Seconds }

fn Ways.new(cemetery: Cemetery, reported: Set<Name>, is_step_free: Bool) -> Ways {
  claim result.has_every_path(cemetery, reported, is_step_free)
  claim every place: Name {
    cemetery.places.row(place) is none or result.places.has(place)
  }

  places = cemetery.places.all().keys()
  var numbers = Map<Name, Size>()
  for number, place in places { numbers[place] = number }

  var paths = List<(Name, Seconds)>(), edges = List<(Int, Int)>()
  for row in cemetery.paths.all() {
    invariant paths.size == edges.size
    invariant every name: Name {
      if cemetery.paths.row(name) is some(path)
          and is_usable(name, path, reported, is_step_free)
          and _rest.rows_left().get(name) is none {
        numbers.get(path.from) is some(from)
          and numbers.get(path.to) is some(to)
          and any e in 0..edges.size {
            edges[e].0 == from and edges[e].1 == to and paths[e].1 == path.seconds
          }
      }
    }

    path = row.value()
    if not path.is_open or (is_step_free and path.surface is :steps) { continue }
    if reported.has(row.key()) { continue }
    paths.push((row.key(), path.seconds))
    edges.push((number_in(numbers, path.from), number_in(numbers, path.to)))
  }

  network = graph.Network.undirected(places.size, edges) else panic("each edge joins two places")
  Ways { places, numbers, costs: paths.map(((_, seconds)) => u32(seconds)), paths, network }
}

fn number_in(numbers: Map<Name, Size>, place: Name) -> Size {
  numbers.get(place) else panic("a place is never removed from the map")
}

fn Ways.number_of(self, place: Name) -> Size { number_in(@numbers, place) }

fn Ways.stop_at(self, cemetery: Cemetery, name: Name) -> Stop {
  grave = cemetery.graves.get(name) else panic("a grave is never removed from the map")
  Stop { grave: name, place: @number_of(grave.place), seconds: grave.seconds }
}

fn Ways.quickest_from(self, place: Size) -> graph.ShortestPaths {
  claim result.cost(place) == some(0)
  claim @is_relaxed(result)

  // allow(slow-guard): it checks the list of starts, which has one item.
  @network.shortest_paths([place], @costs)
}

// The walk's own gate, unless that's shut or cut off, and then the one that's quickest to reach.
fn Ways.way_out(self, cemetery: Cemetery, start: Waypoint, own_gate: Name) -> Name? {
  claim every gate in @places {
    if cemetery.places.row(gate) is some(:gate)
        and @seconds_to(start.quickest, gate) < Int.max_value() {
      result is some(chosen) and (chosen == own_gate or gate != own_gate)
    }
  }

  gates = @places.filter(
    place => cemetery.places.get(place) is some(:gate) and start.leads_to(@number_of(place))
  )
  if gates.has(own_gate) { return own_gate }
  gates.min_by(gate => (start.seconds_to(@number_of(gate)), gate[..]))
}

fn Ways.legs_along(self, way: graph.ShortestPath) -> List<Leg> {
  claim every leg in result { leg.action is :follow(_) }

  List.filled_by(way.edges.size, i => {
    (path, seconds) = @paths[way.edges[i]]
    Leg {
      action: :follow(path),
      from: @places[way.nodes[i]],
      to: @places[way.nodes[i + 1]],
      seconds,
    }
  })
}

// ## The order of the stops

// A grave, or else one of the route's ends, which has no stop.
type Waypoint { place: Size, stop: Stop?, quickest: graph.ShortestPaths }

// The first waypoint is the start, and the last one leads to the gate.
type Tour { waypoints: List<Waypoint>, gate: Waypoint, seconds: Int } where waypoints.size >= 1

// The extra walking that it takes to go by a place, on leaving the waypoint at `after`.
data Detour { after: Size, seconds: Int }

fn Ways.waypoint(self, place: Size, take stop: Stop? = none) -> Waypoint {
  Waypoint { place, stop, quickest: @quickest_from(place) }
}

fn Waypoint.leads_to(self, place: Size) -> Bool { @quickest.cost(place) is not none }

fn Waypoint.seconds_to(self, place: Size) -> Int {
  @quickest.cost(place) else panic("every place that's tried can be reached from the gate")
}

// How long it takes to go from here to the stop, make it and come back, or none if there's no way.
fn Waypoint.round_trip_to(self, stop: Stop) -> Int? {
  2 * (try @quickest.cost(stop.place)) + stop.seconds
}

// The stops that would each fit in the time on a round trip from the gate, in the queue's order.
fn Ways.stops_in_reach(
  self,
  cemetery: Cemetery,
  gate: Waypoint,
  queue: [Name],
  limit: Seconds,
) -> List<Stop> {
  claim every stop in result {
    queue.has(stop.grave)
      and gate.quickest.cost(stop.place) is some(seconds)
      and 2 * seconds + stop.seconds <= limit
  }

  claim every at in 0..queue.size {
    if @trip_fits(cemetery, gate.quickest, queue[at], limit) {
      result.size > 0 and any i in 0..=at { queue[i] == result[0].grave }
    }
  }

  queue
    .map(grave => @stop_at(cemetery, grave))
    .filter(stop => gate.round_trip_to(stop) is some(seconds) and seconds <= limit)
}

fn Tour.new(take start: Waypoint, take gate: Waypoint) -> Tour {
  Tour { seconds: start.seconds_to(gate.place), waypoints: [start], gate }
}

spec fn Tour.stops_at(self, grave: Name) -> Bool {
  any waypoint in @waypoints { waypoint.stop is some(stop) and stop.grave == grave }
}

fn Tour.stop_count(self) -> Int { @waypoints.size - 1 }

fn Tour.next(self, at: Size) -> read Waypoint {
  if at < @stop_count() { @waypoints[at + 1] } else { @gate }
}

fn Tour.detour(self, after: Size, place: Size) -> Detour {
  here = @waypoints[after]
  next = @next(after)
  seconds = here.seconds_to(place) + next.seconds_to(place) - here.seconds_to(next.place)
  Detour { after, seconds }
}

fn Tour.least_detour(self, place: Size) -> Detour {
  claim if @waypoints.size == 1
      and @waypoints[0].quickest.cost(@gate.place) == some(0)
      and @gate.quickest.cost(place) == @waypoints[0].quickest.cost(place)
      and @waypoints[0].quickest.cost(place) is some(seconds) {
    result.seconds <= 2 * seconds
  }

  var least = Detour { after: 0, seconds: Int.max_value() }
  for after in 0..@waypoints.size {
    detour = @detour(after, place)
    if detour.seconds < least.seconds { least = detour }
  }

  least
}

fn Tour.add_if_it_fits(edit self, ways: Ways, stop: Stop, detour: Detour, limit: Seconds) -> Bool {
  claim every grave: Name {
    if grave != stop.grave { @stops_at(grave) == (old self).stops_at(grave) }
  }

  claim result == (old @seconds + detour.seconds + stop.seconds <= limit)
  claim @stops_at(stop.grave) == ((old self).stops_at(stop.grave) or result)

  seconds = @seconds + detour.seconds + stop.seconds
  if seconds > limit { return false }

  @waypoints.insert(detour.after + 1, ways.waypoint(stop.place, stop))
  @seconds = seconds
  true
}

fn Tour.add_where_it_fits(edit self, ways: Ways, stop: Stop, limit: Seconds) {
  _ = @add_if_it_fits(ways, stop, @least_detour(stop.place), limit)
}

// Adding a stop never saves time, so if the first few don't fit, nor do they all.
fn Tour.with_all_in_order(
  take self,
  ways: Ways,
  cemetery: Cemetery,
  graves: [Name],
  limit: Seconds,
) -> Tour? {
  claim if result is some(tour) {
    every grave: Name {
      if tour.stops_at(grave) { (old self).stops_at(grave) or graves.has(grave) }
    }
  }

  for grave in graves {
    stop = ways.stop_at(cemetery, grave)
    if not @gate.leads_to(stop.place) { return none }
    if not @add_if_it_fits(ways, stop, @detour(@stop_count(), stop.place), limit) { return none }
  }

  self
}

fn Tour.with_each_that_fits(
  take self,
  ways: Ways,
  cemetery: Cemetery,
  graves: [Name],
  limit: Seconds,
) -> Tour {
  claim every grave: Name {
    if result.stops_at(grave) { (old self).stops_at(grave) or graves.has(grave) }
  }

  for grave in graves {
    stop = ways.stop_at(cemetery, grave)
    if @gate.leads_to(stop.place) { @add_where_it_fits(ways, stop, limit) }
  }

  self
}

fn Tour.legs(self, ways: Ways) -> List<Leg> {
  claim every grave: Name { routes.visits(result, grave) == @stops_at(grave) }

  var legs = List<Leg>()
  for at, here in @waypoints {
    if here.stop is some(stop) {
      place = ways.places[stop.place]
      legs.push(Leg { action: :visit(stop.grave), from: place, to: place, seconds: stop.seconds })
    }

    way = here.quickest.path(@next(at).place) else panic("each stop can be reached from the gate")
    legs.append(ways.legs_along(way))
  }

  legs
}
