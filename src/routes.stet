// What a route is, and the check that it's fit to give to a visitor. The check reads the map
// itself, and shares nothing with the planner.
import ./cemetery { Cemetery }
import ./values { Name, Seconds }

// What a visitor asked for.
pub data Outing { gate: Name, limit: Seconds, is_step_free: Bool }

// A visit begins and ends at the grave's place.
pub type Action = follow(path: Name) | visit(grave: Name)
pub data Leg { action: Action, from: Name, to: Name, seconds: Seconds }

pub data Route { outing: Outing, legs: List<Leg> }

pub fn Route.seconds(self) -> Int { @legs.sum(leg => leg.seconds) }

// The graves, in the order that they're visited.
pub fn Route.graves(self) -> List<Name> {
  @legs.filter_map(leg => if leg.action is :visit(grave) { some(grave) } else { none })
}

// A route that was sound can stop being so, when the map changes.
pub fn Route.is_sound(self, cemetery: Cemetery) -> Bool {
  cemetery.places.get(@outing.gate) is some(:gate)
    and is_round_trip(@legs, @outing.gate)
    and @legs.all(leg => is_allowed(leg, cemetery, @outing.is_step_free))
    and @seconds() <= @outing.limit
    and visits_once(@legs)
}

fn is_round_trip(legs: [Leg], gate: Name) -> Bool {
  var place = gate
  for leg in legs {
    if leg.from != place { return false }
    place = leg.to
  }

  place == gate
}

fn is_allowed(leg: Leg, cemetery: Cemetery, is_step_free: Bool) -> Bool {
  match leg.action {
    :follow(name) => {
      path = cemetery.paths.get(name) else return false
      joins = (path.from == leg.from and path.to == leg.to)
        or (path.from == leg.to and path.to == leg.from)
      joins
        and path.seconds == leg.seconds
        and path.is_open
        and not (is_step_free and path.surface is :steps)
    }
    :visit(name) => {
      grave = cemetery.graves.get(name) else return false
      grave.place == leg.from and grave.place == leg.to and grave.seconds == leg.seconds
    }
  }
}

fn visits_once(legs: [Leg]) -> Bool {
  var visited = Set<Name>()
  for leg in legs {
    if leg.action is :visit(grave) and not visited.add(grave) { return false }
  }

  true
}
