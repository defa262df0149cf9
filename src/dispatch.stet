// Moves graves between the queue and the walks. If one of these fails, discard the State.
import ./planner
import ./rejection { Rejection }
import ./requests { Answer }
import ./routes { Outing }
import ./state { State }
import ./values { Link, Name }

pub fn begin_walk(edit state: State, visitor: Name, outing: Outing, now: Moment) {
  if state.cemetery.places.get(outing.gate) is not some(:gate) { fail Rejection.no_gate }
  if state.walks.has_unfinished_stops(visitor) { fail Rejection.walking }

  route = planner.plan(state.cemetery, outing, waiting_graves(state)) else fail Rejection.nothing
  state.walks.begin(visitor, route, now)
}

// Each grave that needs a visit, in the order of its oldest request.
fn waiting_graves(state: State) -> List<Name> {
  var requested = Set<Name>()
  for row in state.requests.queue() { requested.add(row.value().grave) }
  requested.keys().filter(grave => not state.walks.has_stop_at(grave))
}

pub fn report_photograph(edit state: State, visitor: Name, grave: Name, link: Link) {
  state.walks.confirm(visitor, grave)
  _ = state.requests.answer_all(grave, :photographed(link))
}

// Returns the number of requests that were answered.
pub fn answer_for_staff(edit state: State, grave: Name, answer: Answer) -> Size {
  _ = state.cemetery.grave(grave)
  if state.walks.has_stop_at(grave) { fail Rejection.on_walk }
  state.requests.answer_all(grave, answer)
}
