// Moves graves between the queue, the walks and the staff. If one of these fails, discard the
// State.
import ./planner
import ./promises
import ./rejection { Rejection }
import ./requests { Answer }
import ./routes { Outing }
import ./state { State }
import ./values { Link, Name, RequestId, Seconds }

pub fn begin_walk(edit state: State, visitor: Name, outing: Outing, now: Moment) {
  // A route's promises are about its own outing, so that has to be the one that was asked for.
  claim if succeeds {
    state.walks.by_visitor.row(visitor) is some(walk)
      and walk.route.outing == outing
      and walk.route.start is none
      and walk.route.keeps_promises(state.cemetery, state.reports.of(visitor))
  }

  claim if succeeds and (old state).is_valid() { state.is_valid() }
  claim if succeeds { promises.stops_are_wanted(old state, state, visitor, now) }

  claim every id: RequestId {
    if promises.could_serve(old state, visitor, outing, id, now) {
      succeeds and promises.serves_by(state, visitor, id)
    }
  }

  if state.cemetery.places.get(outing.gate) is not some(:gate) { fail Rejection.no_gate }
  if state.walks.has_unfinished_stops(visitor) { fail Rejection.walking }

  queue = graves_for(state, visitor, now)
  route = planner.plan(state.cemetery, state.reports.of(visitor), outing, queue)
    else fail Rejection.nothing
  state.walks.begin(visitor, route, now)
}

// Each grave that this visitor could be sent to, in the order of its oldest request.
fn graves_for(state: State, visitor: Name, now: Moment) -> List<Name> {
  claim every grave: Name {
    result.has(grave) == promises.may_be_sent(state, visitor, grave, now)
  }

  claim state.requests.is_oldest_first(result)

  skipped = Set.of(state.walks.skipped_by(visitor, now))
  state.requests.wanted_graves().filter(grave => {
    not state.walks.has_stop_at(grave)
      and state.misses.may_send(visitor, grave)
      and not skipped.has(grave)
  })
}

// Replaces the visitor's walk with one from where they stand. The stops that it leaves out go back
// to the queue.
pub fn replan(edit state: State, visitor: Name, place: Name, limit: Seconds, now: Moment) {
  claim if succeeds and (old state).is_valid() { state.is_valid() }
  claim if succeeds {
    promises.is_replanned(old state, state, visitor, place, limit, now)
  }

  claim promises.only_changes_walk(old state, state, visitor)

  claim if succeeds {
    state.walks.by_visitor.row(visitor) is some(after)
      and after.keeps_promises(state.cemetery, state.reports.of(visitor))
  }

  claim if promises.could_leave(old state, visitor, place, now) {
    succeeds or (fails :late(needed) and needed > limit)
  }

  claim every seconds: Int {
    if promises.could_return(old state, visitor, place, seconds, now) {
      (succeeds and promises.keeps_gate(old state, state, visitor))
        or (fails :late(needed) and needed <= seconds)
    }
  }

  walk = state.walks.unexpired(visitor, now)
  if not state.cemetery.places.has(place) { fail Rejection.no_place }

  stops = walk.unfinished.filter(grave => state.requests.has_open_for(grave))
  queue = stops.sorted_by(grave => state.requests.oldest_open_for(grave) else panic("it's wanted"))
  outing = Outing { ..walk.route.outing, limit }
  route = planner.replan(state.cemetery, state.reports.of(visitor), outing, place, stops, queue)
  state.walks.begin(visitor, route, now)
}

pub fn confirm_photograph(edit state: State, visitor: Name, grave: Name, link: Link, now: Moment) {
  claim if succeeds and (old state).is_valid() { state.is_valid() }

  state.walks.confirm(state.cemetery, visitor, grave, now)
  _ = state.requests.answer_all(grave, :photographed(link))
  state.misses.forget(grave)
}

pub fn confirm_missing(edit state: State, visitor: Name, grave: Name, now: Moment) {
  claim if succeeds and (old state).is_valid() { state.is_valid() }

  state.walks.confirm(state.cemetery, visitor, grave, now)
  state.misses.record(visitor, grave)
}

// A missed grave goes back to the queue, so another visitor may have been sent there since.
pub fn undo_miss(edit state: State, visitor: Name, grave: Name, now: Moment) {
  claim if succeeds and (old state).is_valid() { state.is_valid() }

  if not state.walks.unexpired(visitor, now).route.graves().has(grave) { fail Rejection.no_stop }
  state.misses.withdraw(visitor, grave)
  if state.walks.has_stop_at(grave) { fail Rejection.on_walk }
  state.walks.reopen(visitor, grave)
}

// This is the only change to the State that isn't a command.
pub fn expire_walk(edit state: State, visitor: Name, now: Moment) {
  claim if (old state.walks.by_visitor).row(visitor) is some(walk) and now >= walk.expires {
    promises.only_ends_walk(old state, state, visitor)
      and identical(state.accounts, old state.accounts)
      and if (old state).is_valid() { promises.returns_stops(old state, state, visitor) }
  } else {
    identical(state, old state)
  }

  if state.walks.by_visitor.get(visitor) is some(walk) and walk.has_expired(now) {
    _ = state.walks.end(visitor)
  }
}

// Lets any visitor be sent to the grave again, as staff do once they've corrected its place.
pub fn requeue(edit state: State, grave: Name) {
  state.cemetery.refuse_unknown_grave(grave)
  state.misses.forget(grave)
}

// Returns the number of requests that were answered.
pub fn answer_for_staff(edit state: State, grave: Name, answer: Answer) -> Size {
  state.cemetery.refuse_unknown_grave(grave)
  if state.walks.has_stop_at(grave) { fail Rejection.on_walk }
  state.misses.forget(grave)
  state.requests.answer_all(grave, answer)
}
