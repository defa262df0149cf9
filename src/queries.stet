// The commands that only read.
part proofs/queries

import ./access
import ./accounts { Caller }
import ./cemetery { Cemetery, Grave }
import ./misses { MissRows }
import ./protocol { Query }
import ./rejection { Rejection }
import ./replies { listing }
import ./state { State }
import ./values { Name }
import ./walks { Walks }

const page_size = 500

// Returns the reply.
pub fn run(state: State, caller: Caller, query: Query) -> Text {
  // A visitor gets their own directions exactly when those still keep their promises.
  claim if query is :route {
    if caller.role is :visitor and state.walks.by_visitor.row(caller.name) is some(walk) {
      if walk.keeps_promises(state.cemetery, state.reports.of(caller.name)) {
        succeeds
          and result == replies.directions(state.cemetery, state.reports.of(caller.name), walk)
      } else {
        fails :blocked
      }
    } else {
      fails
    }
  }

  // REQUESTS is written from the family's own rows, the walks and the misses, and nothing else.
  claim if query is :requests(after) {
    if caller.role is :family {
      own = state.requests.of_family(caller.name, after, page_size)
      succeeds and result == replies.request_listing(own, state.walks, state.misses)
    } else {
      fails :denied
    }
  }

  // Only staff can list who missed a grave, who is on a walk, or who reported a path.
  claim if query is :missed(_) | :referred(_) | :walks(_) | :reports(_) {
    if caller.role is :staff { succeeds } else { fails :denied }
  }

  if not access.may_ask(caller.role, query) { fail Rejection.denied }

  match query {
    :places(after) => list_places(state.cemetery, after)
    :paths(after) => list_paths(state.cemetery, after)
    :graves(after) => list_graves(state.cemetery, after)
    :requests(after) => {
      page = state.requests.of_family(caller.name, after, page_size)
      replies.request_listing(page, state.walks, state.misses)
    }
    :queue(after) => {
      page = state.requests.queue().after(after).limit(page_size).to_list()
      replies.request_listing(page, state.walks, state.misses)
    }
    :missed(after) => list_misses(state.misses.missed_once(), after)
    :referred(after) => list_misses(state.misses.referred(), after)
    :walks(after) => list_walks(state.walks, after)
    :reports(after) => replies.report_listing(state.reports.by_path.all().after(after), page_size)
    :route =>
      replies.directions(state.cemetery, state.reports.of(caller.name), state.walks.of(caller.name))
  }
}

fn list_places(cemetery: Cemetery, after: Name?) -> Text {
  page = cemetery.places.all().after(after).limit(page_size)
  listing(page.map(row => "{row.key()} {row.value().name}"))
}

fn list_paths(cemetery: Cemetery, after: Name?) -> Text {
  page = cemetery.paths.all().after(after).limit(page_size)
  listing(page.map(row => replies.path_line(row.key(), row.value())))
}

fn list_graves(cemetery: Cemetery, after: Name?) -> Text {
  page = cemetery.graves.all().after(after).limit(page_size)
  listing(page.map(row => replies.grave_line(row.key(), row.value())))
}

fn list_misses(take rows: MissRows, after: Name?) -> Text {
  page = rows.after(after).limit(page_size)
  listing(page.map(row => replies.miss_line(row.key(), row.value())))
}

// `read` doesn't copy a walk's route, which may have thousands of legs.
fn list_walks(walks: Walks, after: Name?) -> Text {
  page = walks.by_visitor.all().after(after).limit(page_size)
  listing(page.map(row => row.read(walk => replies.walk_line(row.key(), walk))))
}
