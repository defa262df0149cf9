// The rules in NOTES.md, in the words that the claims use. Nothing here runs. It calls none of
// the code, so that a mistake in one of the code's helpers doesn't change a rule along with it. The
// exception is `Reports.of`, whose own claim says exactly what it returns.
//
// The subjects are in the same order as the claims on `commands.run`.
import ./accounts { Caller }
import ./cemetery { Footpath }
import ./protocol { Command }
import ./requests { Answer }
import ./routes { Leg, Outing, visits }
import ./state { State }
import ./values { Name, RequestId, Seconds }

// ## A visitor's walk, which several subjects share

pub spec fn is_walking(state: State, visitor: Name, now: Moment) -> Bool {
  state.walks.by_visitor.row(visitor) is some(walk) and now < walk.expires
}

// The caller is a visitor, and the grave is one of their unfinished stops.
pub spec fn is_own_stop(state: State, caller: Caller, grave: Name) -> Bool {
  caller.role is :visitor and state.walks.has_stop(caller.name, grave)
}

pub spec fn is_in_directions(state: State, visitor: Name, grave: Name) -> Bool {
  state.walks.by_visitor.row(visitor) is some(walk) and visits(walk.route.legs, grave)
}

// The other walks, the requests, the misses, the reports and the map are as they were.
pub spec fn only_changes_walk(before: State, after: State, visitor: Name) -> Bool {
  after.walks.by_visitor.differs_only_at(before.walks.by_visitor, visitor)
    and identical(after, State { ..before, walks: after.walks })
}

// ## The map

pub spec fn is_closed(state: State, name: Name) -> Bool {
  state.cemetery.paths.row(name) is some(path) and not path.is_open
}

// The path is as the command describes it, or else as it was. Whether it's open is left out.
pub spec fn path_is_as_given(before: State, after: State, command: Command, name: Name) -> Bool {
  row = after.cemetery.paths.row(name)
  if command is :set_path(given, from, to, seconds, surface) and given == name {
    row is some(path) and path == Footpath { from, to, seconds, surface, is_open: path.is_open }
  } else if before.cemetery.paths.row(name) is some(was) {
    row is some(path) and path == Footpath { ..was, is_open: path.is_open }
  } else {
    row is none
  }
}

pub spec fn grave_is_as_given(before: State, after: State, command: Command, name: Name) -> Bool {
  row = after.cemetery.graves.row(name)
  if command is :set_grave(given, grave) and given == name {
    row == some(grave)
  } else {
    row == before.cemetery.graves.row(name)
  }
}

// ## Reports of paths

pub spec fn has_reported(state: State, visitor: Name, path: Name) -> Bool {
  state.reports.by_path.row((path, visitor)) is not none
}

// ## Requests

pub spec fn is_wanted(state: State, grave: Name) -> Bool {
  any id: RequestId { state.requests.is_waiting(id, grave) }
}

// ## Answers

// Every request that was waiting for the grave has this answer.
pub spec fn answers_everyone(before: State, after: State, grave: Name, answer: Answer) -> Bool {
  every id: RequestId {
    if before.requests.is_waiting(id, grave) {
      after.requests.by_id.row(id) is some(request) and request.answer == some(answer)
    }
  }
}

// ## Beginning a walk

// It's on nobody's walk, it isn't with staff, and this visitor hasn't missed it.
pub spec fn is_free_for(state: State, visitor: Name, grave: Name) -> Bool {
  (every other: Name { not state.walks.has_stop(other, grave) })
    and match state.misses.by_grave.row(grave) {
      none => true
      some(:once(by)) => by != visitor
      some(:referred(..)) => false
    }
}

// Somebody is waiting for the grave, it's free, and this visitor hasn't skipped it.
pub spec fn may_be_sent(state: State, visitor: Name, grave: Name, now: Moment) -> Bool {
  is_wanted(state, grave)
    and is_free_for(state, visitor, grave)
    and not skips(state, visitor, now).has(grave)
}

// The new walk's unfinished stops are exactly the graves on its route, and the visitor could be
// sent to each.
pub spec fn stops_are_wanted(before: State, after: State, visitor: Name, now: Moment) -> Bool {
  after.walks.by_visitor.row(visitor) is some(walk)
    and (every grave: Name { walk.unfinished.has(grave) == visits(walk.route.legs, grave) })
    and every grave in walk.unfinished { may_be_sent(before, visitor, grave, now) }
}

// The visitor has no unfinished stops, the request is open, they may be sent to its grave, and
// some route could get there.
pub spec fn could_serve(
  state: State,
  visitor: Name,
  outing: Outing,
  id: RequestId,
  now: Moment,
) -> Bool {
  (every grave: Name { not state.walks.has_stop(visitor, grave) })
    and state.requests.by_id.row(id) is some(request)
    and request.answer is none
    and may_be_sent(state, visitor, request.grave, now)
    and routes.is_in_reach(state.cemetery, state.reports.of(visitor), outing, request.grave)
}

// The visitor has an unfinished stop for this request, or for an older one.
pub spec fn serves_by(state: State, visitor: Name, id: RequestId) -> Bool {
  any grave: Name {
    state.walks.has_stop(visitor, grave) and state.requests.was_wanted_by(id, grave)
  }
}

// ## Replanning a walk

// The walk leads from that place within that time, and keeps its promises. Its stops are the graves
// on its route. Each was one of its unfinished stops before, and somebody is waiting for it.
pub spec fn is_replanned(
  before: State,
  after: State,
  visitor: Name,
  place: Name,
  limit: Seconds,
  now: Moment,
) -> Bool {
  before.walks.by_visitor.row(visitor) is some(was)
    and after.walks.by_visitor.row(visitor) is some(walk)
    and walk.route.start == some(place)
    and walk.route.outing.limit == limit
    and walk.route.outing.is_step_free == was.route.outing.is_step_free
    and walk.route.keeps_promises(before.cemetery, before.reports.of(visitor))
    and walk.expires == now + Duration.from_seconds(limit) + 1h
    and (every grave: Name { walk.unfinished.has(grave) == visits(walk.route.legs, grave) })
    and every grave in walk.unfinished { was.unfinished.has(grave) and is_wanted(before, grave) }
}

// The visitor's walk hasn't expired, and they could get from the place to some gate.
pub spec fn could_leave(state: State, visitor: Name, place: Name, now: Moment) -> Bool {
  any gate: Name {
    any seconds: Int { could_leave_by(state, visitor, place, gate, seconds, now) }
  }
}

// They could get to their walk's own gate, in this time.
pub spec fn could_return(
  state: State,
  visitor: Name,
  place: Name,
  seconds: Int,
  now: Moment,
) -> Bool {
  state.walks.by_visitor.row(visitor) is some(walk)
    and could_leave_by(state, visitor, place, walk.route.outing.gate, seconds, now)
}

spec fn could_leave_by(
  state: State,
  visitor: Name,
  place: Name,
  gate: Name,
  seconds: Int,
  now: Moment,
) -> Bool {
  reported = state.reports.of(visitor)
  is_walking(state, visitor, now)
    and state.walks.by_visitor.row(visitor) is some(walk)
    and state.cemetery.places.row(place) is not none
    and routes.can_leave(
      state.cemetery, reported, walk.route.outing.is_step_free, place, gate, seconds,
    )
}

pub spec fn keeps_gate(before: State, after: State, visitor: Name) -> Bool {
  before.walks.by_visitor.row(visitor) is some(was)
    and after.walks.by_visitor.row(visitor) is some(walk)
    and walk.route.outing.gate == was.route.outing.gate
}

// ## Confirming and skipping stops

// The visitor's directions stop for the grave at the place where the map has it now.
pub spec fn stops_at_its_place(state: State, visitor: Name, grave: Name) -> Bool {
  state.walks.by_visitor.row(visitor) is some(walk)
    and state.cemetery.graves.row(grave) is some(mapped)
    and any leg in walk.route.legs { leg.action == :visit(grave) and leg.from == mapped.place }
}

// A request for the grave has been answered, or somebody has newly missed it.
pub spec fn is_answered_or_missed(before: State, after: State, grave: Name) -> Bool {
  (any id: RequestId {
    before.requests.is_waiting(id, grave) and not after.requests.is_waiting(id, grave)
  })
    or any by: Name {
      has_missed(after, by, grave) and not has_missed(before, by, grave)
    }
}

// That stop is no longer unfinished. But for the route's legs, the rest of the walk is as it was.
spec fn crosses_off(before: State, after: State, visitor: Name, grave: Name) -> Bool {
  before.walks.by_visitor.row(visitor) is some(was)
    and after.walks.by_visitor.row(visitor) is some(walk)
    and walk.route.outing == was.route.outing
    and walk.route.start == was.route.start
    and walk.expires == was.expires
    and every stop: Name {
      walk.unfinished.has(stop) == (was.unfinished.has(stop) and stop != grave)
    }
}

// That stop is finished, and has the time that the map gives it now. The rest of the walk is as it
// was.
pub spec fn finishes_stop(before: State, after: State, visitor: Name, grave: Name) -> Bool {
  crosses_off(before, after, visitor, grave)
    and before.walks.by_visitor.row(visitor) is some(was)
    and after.walks.by_visitor.row(visitor) is some(walk)
    and walk.route.legs.size == was.route.legs.size
    and every i in 0..walk.route.legs.size {
      leg = was.route.legs[i]
      if leg.action == :visit(grave) {
        before.cemetery.graves.row(grave) is some(mapped)
          and walk.route.legs[i] == Leg { ..leg, seconds: mapped.seconds }
      } else {
        walk.route.legs[i] == leg
      }
    }
}

// That stop has left the walk, and the rest of the walk is as it was.
pub spec fn skips_stop(before: State, after: State, visitor: Name, grave: Name) -> Bool {
  crosses_off(before, after, visitor, grave)
    and before.walks.by_visitor.row(visitor) is some(was)
    and after.walks.by_visitor.row(visitor) is some(walk)
    and walk.route.legs == was.route.legs.filter(leg => leg.action != :visit(grave))
}

// The visitor's skips that count at this time, oldest first.
pub spec fn skips(state: State, visitor: Name, now: Moment) -> [Name] {
  walk = state.walks.by_visitor.row(visitor) else return []
  if is_walking(state, visitor, now) { walk.skipped } else { [] }
}

// ## Returning stops to the queue

// Each unfinished stop that the visitor no longer has is free again, for anyone who hasn't missed
// it.
pub spec fn returns_stops(before: State, after: State, visitor: Name) -> Bool {
  every grave: Name {
    every next: Name {
      if before.walks.has_stop(visitor, grave)
          and not after.walks.has_stop(visitor, grave)
          and before.misses.by_grave.row(grave) != some(:once(next)) {
        is_free_for(after, next, grave)
      }
    }
  }
}

// The visitor's walk is gone. The other walks, the requests, the misses and the map are as they
// were.
pub spec fn only_ends_walk(before: State, after: State, visitor: Name) -> Bool {
  after.walks.by_visitor.row(visitor) is none
    and after.walks.by_visitor.differs_only_at(before.walks.by_visitor, visitor)
    and identical(after, State { ..before, walks: after.walks, accounts: after.accounts })
}

// ## Misses

pub spec fn has_missed(state: State, visitor: Name, grave: Name) -> Bool {
  match state.misses.by_grave.row(grave) {
    none => false
    some(:once(by)) => by == visitor
    some(:referred(first, second)) => first == visitor or second == visitor
  }
}

pub spec fn is_with_staff(state: State, grave: Name) -> Bool {
  state.misses.by_grave.row(grave) is some(:referred(..))
}

// It's the grave's first miss, or else it's the second visitor's, and the grave goes to staff.
pub spec fn records_miss(before: State, after: State, visitor: Name, grave: Name) -> Bool {
  miss = after.misses.by_grave.row(grave)
  match before.misses.by_grave.row(grave) {
    none => miss == some(:once(visitor))
    some(:once(first)) => first != visitor and miss == some(:referred(first, visitor))
    some(:referred(..)) => false
  }
}

// Whether the command is one that clears the grave's misses.
pub spec fn settles(command: Command, grave: Name) -> Bool {
  match command {
    :photographed(name, _) | :answer(name, _) | :requeue(name) => name == grave
    else => false
  }
}

// That stop is unfinished again. The route, its other stops and the expiry are as they were.
pub spec fn reopens_stop(before: State, after: State, visitor: Name, grave: Name) -> Bool {
  before.walks.by_visitor.row(visitor) is some(was)
    and after.walks.by_visitor.row(visitor) is some(walk)
    and walk.route == was.route
    and walk.expires == was.expires
    and every stop: Name {
      walk.unfinished.has(stop)
        == (visits(was.route.legs, stop) and (was.unfinished.has(stop) or stop == grave))
    }
}
