// How a query's reply compares before and after a change. Nothing here runs. A claim can't make a
// change or look inside `run`, so each rule is a function that tries it on a State of its own, and
// is proved to return true. So keep them, though `stet check --unused` lists them.
part of queries

type Outcome = replied(Text) | rejected(Rejection)

fn outcome_of(state: State, caller: Caller, query: Query) -> Outcome {
  :replied(run(state, caller, query) catch reason { return :rejected(reason) })
}

// ## What a family or a visitor can't learn
// These leave out REQUESTS, since a claim on `run` says what that reads.

// No query tells them anything about the requests or the misses, even by a rejection.
fn requests_and_misses_are_hidden(
  take state: State,
  take other: State,
  caller: Caller,
  query: Query,
) -> Bool fails nothing {
  claim result

  if caller.role is :staff or query is :requests(_) { return true }
  before = outcome_of(state, caller, query)

  // allow(lost-edit): it's a dry run.
  state.requests = take other.requests
  state.misses = take other.misses
  before == outcome_of(state, caller, query)
}

// Nor does any but ROUTE tell them anything about the reports.
fn reports_are_hidden(take state: State, take other: State, caller: Caller, query: Query) -> Bool
    fails nothing {
  claim result

  if caller.role is :staff or query is :requests(_) | :route { return true }
  before = outcome_of(state, caller, query)

  // allow(lost-edit): it's a dry run.
  state.reports = take other.reports
  before == outcome_of(state, caller, query)
}

// ## What never costs a visitor their directions

// Staff may correct any grave but the visitor's unfinished stops, such as one that's confirmed.
fn directions_survive_a_correction(
  take state: State,
  visitor: Caller,
  name: Name,
  take grave: Grave,
) -> Bool fails nothing {
  claim result

  walk = state.walks.by_visitor.get(visitor.name) else return true
  if walk.unfinished.has(name) or outcome_of(state, visitor, :route) is :rejected(_) { return true }

  // allow(lost-edit): it's a dry run.
  state.cemetery.set_grave(name, grave) catch _ { return true }
  outcome_of(state, visitor, :route) is :replied(_)
}

// Somebody else may report any path.
fn directions_survive_a_report(
  take state: State,
  visitor: Caller,
  reporter: Name,
  path: Name,
) -> Bool fails nothing {
  claim result

  if reporter == visitor.name or outcome_of(state, visitor, :route) is :rejected(_) { return true }

  // allow(lost-edit): it's a dry run.
  state.reports.add(state.cemetery, reporter, path) catch _ { return true }
  outcome_of(state, visitor, :route) is :replied(_)
}
