// The commands that only read.
import ./access
import ./accounts { Caller }
import ./protocol { Query }
import ./rejection { Rejection }
import ./replies { listing }
import ./state { State }

const page_size = 500

// Returns the reply.
pub fn run(state: State, caller: Caller, query: Query) -> Text {
  // A visitor gets their own directions exactly when those still keep their promises.
  claim if query is :route {
    if caller.role is :visitor and state.walks.by_visitor.row(caller.name) is some(walk) {
      if walk.route.keeps_promises(state.cemetery) {
        succeeds and result == replies.directions(state.cemetery, walk)
      } else {
        fails :blocked
      }
    } else {
      fails
    }
  }

  if not access.may_ask(caller.role, query) { fail Rejection.denied }

  match query {
    :places(after) => {
      page = state.cemetery.places.all().after(after).limit(page_size)
      listing(page.map(row => "{row.key()} {row.value().name}"))
    }
    :paths(after) => {
      page = state.cemetery.paths.all().after(after).limit(page_size)
      listing(page.map(row => replies.path_line(row.key(), row.value())))
    }
    :graves(after) => {
      page = state.cemetery.graves.all().after(after).limit(page_size)
      listing(page.map(row => replies.grave_line(row.key(), row.value())))
    }
    :requests(after) => {
      own = state.requests.by_id.all_with_key(it => it.family, caller.name)
      page = own.after(after).limit(page_size)
      listing(page.map(row => replies.request_line(state, row.key(), row.value())))
    }
    :queue(after) => {
      page = state.requests.queue().after(after).limit(page_size)
      listing(page.map(row => replies.request_line(state, row.key(), row.value())))
    }
    :referred(after) => {
      referred = state.misses.by_grave.all_with_key(it => it.status, "referred")
      page = referred.after(after).limit(page_size)
      listing(page.map(row => replies.miss_line(row.key(), row.value())))
    }
    :route => replies.directions(state.cemetery, state.walks.of(caller.name))
  }
}
