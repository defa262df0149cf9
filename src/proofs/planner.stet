// Why the planner overlooks no grave and no gate. No way gets anywhere sooner than the search says,
// so no route gets to a grave and back in less than twice that time.
part of planner

spec fn is_usable(name: Name, path: Footpath, reported: Set<Name>, is_step_free: Bool) -> Bool {
  path.is_open and not reported.has(name) and (path.surface is :level or not is_step_free)
}

// The network has an edge from one place to the other that takes this long.
spec fn Ways.joins(self, from: Name, to: Name, seconds: Int) -> Bool {
  @numbers.get(from) is some(start) and @numbers.get(to) is some(end) and any e in 0..@costs.size {
    @costs[e] == seconds and @network.has_numbered_edge(start, end, e)
  }
}

spec fn Ways.has_every_path(
  self,
  cemetery: Cemetery,
  reported: Set<Name>,
  is_step_free: Bool,
) -> Bool {
  every name: Name {
    if cemetery.paths.row(name) is some(path) and is_usable(name, path, reported, is_step_free) {
      @joins(path.from, path.to, path.seconds) and @joins(path.to, path.from, path.seconds)
    }
  }
}

// No edge leads anywhere sooner than the search says.
spec fn Ways.is_relaxed(self, quickest: graph.ShortestPaths) -> Bool {
  every node in 0..@network.graph.node_count {
    not quickest.has_path(node) or @network.out_edges_are_relaxed(quickest, node, @costs)
  }
}

// It's the largest Int if the search didn't get there.
spec fn Ways.seconds_to(self, quickest: graph.ShortestPaths, place: Name) -> Int {
  if @numbers.get(place) is some(number) { quickest.cost_spec(number) } else { Int.max_value() }
}

spec fn Ways.has_no_shortcut(
  self,
  cemetery: Cemetery,
  reported: Set<Name>,
  is_step_free: Bool,
  start: Name,
  quickest: graph.ShortestPaths,
) -> Bool {
  @seconds_to(quickest, start) == 0 and every name: Name {
    if cemetery.paths.row(name) is some(path) and is_usable(name, path, reported, is_step_free) {
      @seconds_to(quickest, path.to) <= @seconds_to(quickest, path.from) + path.seconds
        and @seconds_to(quickest, path.from) <= @seconds_to(quickest, path.to) + path.seconds
    }
  }
}

// The planner's test of whether a grave is in reach.
spec fn Ways.trip_fits(
  self,
  cemetery: Cemetery,
  from_gate: graph.ShortestPaths,
  name: Name,
  limit: Int,
) -> Bool {
  cemetery.graves.row(name) is some(grave)
    and 2 * @seconds_to(from_gate, grave.place) + grave.seconds <= limit
}

proof fn no_route_is_quicker(
  ways: Ways,
  cemetery: Cemetery,
  reported: Set<Name>,
  outing: Outing,
  from_gate: graph.ShortestPaths,
  grave: Name,
) {
  require ways.has_no_shortcut(cemetery, reported, outing.is_step_free, outing.gate, from_gate)
  claim if routes.is_in_reach(cemetery, reported, outing, grave) {
    ways.trip_fits(cemetery, from_gate, grave, outing.limit)
  }

  prove every route: Route {
    if route.outing == outing
        and route.start is none
        and route.keeps_promises(cemetery, reported)
        and routes.visits(route.legs, grave) {
      ways.trip_fits(cemetery, from_gate, grave, outing.limit)
    }
  } by {
    if route.legs.find_where(leg => leg.action == :visit(grave)) is some(at) {
      way_there(
        ways, cemetery, reported, outing.is_step_free, outing.gate, from_gate, outing.gate,
        route.legs, at,
      )
      way_back(ways, cemetery, reported, route, from_gate, at)
    }
  }
}

proof fn no_way_is_quicker(
  ways: Ways,
  cemetery: Cemetery,
  reported: Set<Name>,
  is_step_free: Bool,
  start: Name,
  quickest: graph.ShortestPaths,
  gate: Name,
  seconds: Int,
) {
  require ways.has_no_shortcut(cemetery, reported, is_step_free, start, quickest)
  claim if routes.can_leave(cemetery, reported, is_step_free, start, gate, seconds) {
    cemetery.places.row(gate) is some(:gate)
      and ways.seconds_to(quickest, gate) <= seconds < Int.max_value()
  }

  prove every legs: List<Leg> {
    if routes.is_way(cemetery, reported, is_step_free, start, gate, legs) {
      ways.seconds_to(quickest, gate) <= legs.sum(leg => leg.seconds)
    }
  } by {
    if legs.size > 0 {
      way_there(ways, cemetery, reported, is_step_free, start, quickest, gate, legs, legs.size - 1)
    }
  }
}

// The legs up to and including this one take at least the search's time, as do those before it.
proof fn way_there(
  ways: Ways,
  cemetery: Cemetery,
  reported: Set<Name>,
  is_step_free: Bool,
  start: Name,
  quickest: graph.ShortestPaths,
  end: Name,
  legs: [Leg],
  at: Int,
) {
  require ways.has_no_shortcut(cemetery, reported, is_step_free, start, quickest),
    routes.is_way(cemetery, reported, is_step_free, start, end, legs),
    0 <= at < legs.size
  claim ways.seconds_to(quickest, legs[at].from) <= legs[..at].sum(leg => leg.seconds)
  claim ways.seconds_to(quickest, legs[at].to) <= legs[..at + 1].sum(leg => leg.seconds)
  decreases at

  if at > 0 {
    way_there(ways, cemetery, reported, is_step_free, start, quickest, end, legs, at - 1)
  }
}

// So do the legs after it, since a path takes the same time both ways.
proof fn way_back(
  ways: Ways,
  cemetery: Cemetery,
  reported: Set<Name>,
  route: Route,
  from_gate: graph.ShortestPaths,
  at: Int,
) {
  require ways.has_no_shortcut(
    cemetery, reported, route.outing.is_step_free, route.outing.gate, from_gate,
  ),
    route.keeps_promises(cemetery, reported),
    0 <= at < route.legs.size
  claim ways.seconds_to(from_gate, route.legs[at].to)
    <= route.legs[at + 1..].sum(leg => leg.seconds)
  decreases route.legs.size - at

  if at + 1 < route.legs.size { way_back(ways, cemetery, reported, route, from_gate, at + 1) }
}
