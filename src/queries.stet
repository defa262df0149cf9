// The commands that only read.
import ./protocol { Query }
import ./replies
import ./state { State }

const page_size = 500

// Returns the reply.
pub fn run(state: State, query: Query) -> Text {
  match query {
    :places(after) => {
      page = state.cemetery.places.all().after(after).limit(page_size)
      replies.listing(page.map(row => "{row.key()} {row.value().name}"))
    }
  }
}
