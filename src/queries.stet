// The commands that only read.
import ./access
import ./accounts { Caller }
import ./cemetery { Cemetery, Grave }
import ./misses { Misses }
import ./protocol { Query }
import ./rejection { Rejection }
import ./replies { listing }
import ./reports { Reports }
import ./state { State }
import ./values { Name }
import ./walks { Walks }

const page_size = 500

// Returns the reply.
pub fn run(state: State, caller: Caller, query: Query) -> Text {
  // A visitor gets their own directions exactly when those still keep their promises.
  claim if query is :route {
    if caller.role is :visitor and state.walks.by_visitor.row(caller.name) is some(walk) {
      if walk.keeps_promises(state.cemetery, state.reports.of(caller.name)) {
        succeeds
          and result == replies.directions(state.cemetery, state.reports.of(caller.name), walk)
      } else {
        fails :blocked
      }
    } else {
      fails
    }
  }

  // REQUESTS is written from the family's own rows, the walks and the misses, and nothing else.
  claim if query is :requests(after) {
    if caller.role is :family {
      own = state.requests.of_family(caller.name, after, page_size)
      succeeds and result == replies.request_listing(own, state.walks, state.misses)
    } else {
      fails :denied
    }
  }

  // Only staff can list who missed a grave, who is on a walk, or who reported a path.
  claim if query is :missed(_) | :referred(_) | :walks(_) | :reports(_) {
    if caller.role is :staff { succeeds } else { fails :denied }
  }

  if not access.may_ask(caller.role, query) { fail Rejection.denied }

  match query {
    :places(after) => list_places(state.cemetery, after)
    :paths(after) => list_paths(state.cemetery, after)
    :graves(after) => list_graves(state.cemetery, after)
    :requests(after) => {
      page = state.requests.of_family(caller.name, after, page_size)
      replies.request_listing(page, state.walks, state.misses)
    }
    :queue(after) => {
      page = state.requests.queue().after(after).limit(page_size).to_list()
      replies.request_listing(page, state.walks, state.misses)
    }
    :missed(after) => list_misses(state.misses, "once", after)
    :referred(after) => list_misses(state.misses, "referred", after)
    :walks(after) => list_walks(state.walks, after)
    :reports(after) => list_reports(state.reports, after)
    :route =>
      replies.directions(state.cemetery, state.reports.of(caller.name), state.walks.of(caller.name))
  }
}

fn list_places(cemetery: Cemetery, after: Name?) -> Text {
  page = cemetery.places.all().after(after).limit(page_size)
  listing(page.map(row => "{row.key()} {row.value().name}"))
}

fn list_paths(cemetery: Cemetery, after: Name?) -> Text {
  page = cemetery.paths.all().after(after).limit(page_size)
  listing(page.map(row => replies.path_line(row.key(), row.value())))
}

fn list_graves(cemetery: Cemetery, after: Name?) -> Text {
  page = cemetery.graves.all().after(after).limit(page_size)
  listing(page.map(row => replies.grave_line(row.key(), row.value())))
}

fn list_misses(misses: Misses, status: Str, after: Name?) -> Text {
  page = misses.by_grave.all_with_key(it => it.status, status).after(after).limit(page_size)
  listing(page.map(row => replies.miss_line(row.key(), row.value())))
}

// `read` doesn't copy a walk's route, which may have thousands of legs.
fn list_walks(walks: Walks, after: Name?) -> Text {
  page = walks.by_visitor.all().after(after).limit(page_size)
  listing(page.map(row => row.read(walk => replies.walk_line(row.key(), walk))))
}

fn list_reports(reports: Reports, after: Name?) -> Text {
  var lines = Map<Name, Text>()
  for row in reports.by_path.all().after(after) {
    (path, visitor) = row.key()
    if lines.size == page_size and not lines.has(path) { break }
    lines.get_or_insert(path, path).add(" {visitor}")
  }

  listing(lines.values())
}

// ## How two replies compare

type Outcome = replied(Text) | rejected(Rejection)

fn outcome_of(state: State, caller: Caller, query: Query) -> Outcome {
  :replied(run(state, caller, query) catch reason { return :rejected(reason) })
}

// Apart from REQUESTS, no query tells a family or a visitor anything about the requests or the
// misses, even by a rejection, and only ROUTE reads a report. Nothing calls this: it's here to be
// proved.
pub fn hides_requests(edit state: State, take other: State, caller: Caller, query: Query) -> Bool
    fails nothing {
  claim result

  if caller.role is :staff or query is :requests(_) { return true }
  before = outcome_of(state, caller, query)
  state.requests = take other.requests
  state.misses = take other.misses
  if query is not :route { state.reports = take other.reports }
  before == outcome_of(state, caller, query)
}

// Correcting a grave that isn't one of a visitor's unfinished stops, such as one that they've
// confirmed, never costs them their directions. This too is only here to be proved.
pub fn keeps_directions(edit state: State, visitor: Caller, name: Name, take grave: Grave) -> Bool
    fails nothing {
  claim result

  walk = state.walks.by_visitor.get(visitor.name) else return true
  if walk.unfinished.has(name) or outcome_of(state, visitor, :route) is :rejected(_) { return true }
  state.cemetery.set_grave(name, grave) catch _ { return true }
  outcome_of(state, visitor, :route) is :replied(_)
}

// Nor does somebody else's report.
pub fn spares_others(edit state: State, visitor: Caller, reporter: Name, path: Name) -> Bool
    fails nothing {
  claim result

  if reporter == visitor.name or outcome_of(state, visitor, :route) is :rejected(_) { return true }
  state.reports.add(state.cemetery, reporter, path) catch _ { return true }
  outcome_of(state, visitor, :route) is :replied(_)
}
