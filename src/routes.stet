// What a route is, and the check that it's fit to give to a visitor. The check reads the map
// itself, and shares nothing with the planner.
import ./cemetery { Cemetery }
import ./values { Name, Seconds }

// What a visitor asked for.
pub data Outing { gate: Name, limit: Seconds, is_step_free: Bool }

// A visit begins and ends at the grave's place.
pub type Action = follow(path: Name) | visit(grave: Name)
pub data Leg { action: Action, from: Name, to: Name, seconds: Seconds }

// `start` is where the visitor stood when they replanned. A route with none leaves from its gate.
pub data Route { outing: Outing, legs: List<Leg>, start: Name? = none }

pub fn Route.seconds(self) -> Int { @legs.sum(leg => leg.seconds) }

// The graves, in the order that they're visited.
pub fn Route.graves(self) -> List<Name> {
  claim every grave: Name { result.has(grave) == visits(@legs, grave) }

  @legs.filter_map(leg => if leg.action is :visit(grave) { some(grave) } else { none })
}

pub spec fn visits(legs: [Leg], grave: Name) -> Bool {
  any leg in legs { leg.action is :visit(name) and name == grave }
}

// ## What a visitor is promised

// It leads from its start to its gate, with no jumps.
pub spec fn Route.is_joined_up(self, cemetery: Cemetery) -> Bool {
  cemetery.places.row(@outing.gate) is some(:gate)
    and joins_up(@legs, @start else @outing.gate, @outing.gate)
}

spec fn joins_up(legs: [Leg], from: Name, to: Name) -> Bool {
  (if legs.size == 0 { from == to } else { legs[0].from == from and legs[legs.size - 1].to == to })
    and every i in 1..legs.size { legs[i - 1].to == legs[i].from }
}

// Every path and stop is where the map has it, and the map's times add up to the limit at most.
pub spec fn Route.fits_in_time(self, cemetery: Cemetery) -> Bool {
  @legs.sum(leg => leg.seconds) <= @outing.limit
    and every leg in @legs { is_as_mapped(leg, cemetery) }
}

spec fn is_as_mapped(leg: Leg, cemetery: Cemetery) -> Bool {
  is_in_place(leg, cemetery) and leg.seconds == mapped_seconds(leg, cemetery)
}

pub spec fn is_in_place(leg: Leg, cemetery: Cemetery) -> Bool {
  match leg.action {
    :follow(name) => cemetery.paths.row(name) is some(path)
      and ((leg.from == path.from and leg.to == path.to)
        or (leg.from == path.to and leg.to == path.from))
    :visit(name) =>
      cemetery.graves.row(name) is some(grave) and leg.from == grave.place and leg.to == grave.place
  }
}

// It's 0 if the path or the grave isn't on the map.
pub spec fn mapped_seconds(leg: Leg, cemetery: Cemetery) -> Int {
  match leg.action {
    :follow(name) => cemetery.paths.row(name)?.seconds else 0
    :visit(name) => cemetery.graves.row(name)?.seconds else 0
  }
}

// It has no path that's closed or that the visitor has reported, and no steps if they asked for
// none.
pub spec fn Route.is_passable(self, cemetery: Cemetery, reported: Set<Name>) -> Bool {
  every leg in @legs { can_pass(leg, cemetery, reported, @outing.is_step_free) }
}

pub spec fn can_pass(
  leg: Leg,
  cemetery: Cemetery,
  reported: Set<Name>,
  is_step_free: Bool,
) -> Bool {
  if leg.action is :follow(name) and cemetery.paths.row(name) is some(path) {
    path.is_open and not reported.has(name) and (path.surface is :level or not is_step_free)
  } else {
    true
  }
}

pub spec fn has_no_second_visit(legs: [Leg]) -> Bool {
  every j in 0..legs.size {
    every i in 0..j {
      legs[i].action is :follow(_) or legs[i].action != legs[j].action
    }
  }
}

pub spec fn Route.keeps_promises(self, cemetery: Cemetery, reported: Set<Name>) -> Bool {
  @is_joined_up(cemetery)
    and @fits_in_time(cemetery)
    and @is_passable(cemetery, reported)
    and has_no_second_visit(@legs)
}

// Some route from the gate, however it might be found, visits the grave and keeps all of those
// promises.
pub spec fn is_in_reach(
  cemetery: Cemetery,
  reported: Set<Name>,
  outing: Outing,
  grave: Name,
) -> Bool {
  opaque
  any route: Route {
    route.outing == outing
      and route.start is none
      and route.keeps_promises(cemetery, reported)
      and visits(route.legs, grave)
  }
}

// The legs lead from one place to the other, as the map has them, and the visitor can use them all.
pub spec fn is_way(
  cemetery: Cemetery,
  reported: Set<Name>,
  is_step_free: Bool,
  from: Name,
  to: Name,
  legs: [Leg],
) -> Bool {
  joins_up(legs, from, to) and every leg in legs {
    is_as_mapped(leg, cemetery) and can_pass(leg, cemetery, reported, is_step_free)
  }
}

// The gate is open, and some way from the place gets there in this time, which may be far over a
// day.
pub spec fn can_leave(
  cemetery: Cemetery,
  reported: Set<Name>,
  is_step_free: Bool,
  place: Name,
  gate: Name,
  seconds: Int,
) -> Bool {
  opaque
  cemetery.places.row(gate) is some(:gate) and any legs: List<Leg> {
    is_way(cemetery, reported, is_step_free, place, gate, legs)
      and legs.sum(leg => leg.seconds) <= seconds < Int.max_value()
  }
}

// ## The check

// This is for a new route. `Walk.route_today` checks one that's under way.
pub fn Route.is_sound(self, cemetery: Cemetery, reported: Set<Name>) -> Bool {
  claim result == @keeps_promises(cemetery, reported)

  @is_well_formed(cemetery)
    and @legs.all(
      leg => seconds_if_allowed(leg, cemetery, reported, @outing.is_step_free) == some(leg.seconds)
    )
    and @seconds() <= @outing.limit
}

pub fn Route.is_well_formed(self, cemetery: Cemetery) -> Bool {
  claim result == (@is_joined_up(cemetery) and has_no_second_visit(@legs))

  cemetery.places.get(@outing.gate) is some(:gate)
    and leads(@legs, @start else @outing.gate, @outing.gate)
    and visits_once(@legs)
}

fn leads(legs: [Leg], from: Name, to: Name) -> Bool {
  claim result == joins_up(legs, from, to)

  var place = from
  for leg in legs {
    if leg.from != place { return false }
    place = leg.to
  }

  place == to
}

// The time that the map gives the leg, or none if it has moved or the visitor can't use it.
pub fn seconds_if_allowed(
  leg: Leg,
  cemetery: Cemetery,
  reported: Set<Name>,
  is_step_free: Bool,
) -> Seconds? {
  claim (result is not none)
    == (is_in_place(leg, cemetery) and can_pass(leg, cemetery, reported, is_step_free))
  claim if result is some(seconds) { seconds == mapped_seconds(leg, cemetery) }

  match leg.action {
    :follow(name) => {
      path = try cemetery.paths.get(name)
      joins = (path.from == leg.from and path.to == leg.to)
        or (path.from == leg.to and path.to == leg.from)
      is_usable =
        path.is_open and not reported.has(name) and not (is_step_free and path.surface is :steps)
      if joins and is_usable { path.seconds } else { none }
    }
    :visit(name) => {
      grave = try cemetery.graves.get(name)
      if grave.place == leg.from and grave.place == leg.to { grave.seconds } else { none }
    }
  }
}

fn visits_once(legs: [Leg]) -> Bool {
  claim result == has_no_second_visit(legs)

  var visited = Set<Name>()
  for at, leg in legs {
    invariant every grave in visited {
      any i in 0..at { legs[i].action is :visit(seen) and seen == grave }
    }

    if leg.action is :visit(grave) and not visited.add(grave) { return false }
  }

  true
}
