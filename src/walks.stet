// The walks that visitors are on. A grave is out of the queue only while it's an unfinished stop
// here, so removing a walk is all that it takes to return its stops.
import server/store
import ./rejection { Rejection }
import ./routes { Route }
import ./values { Name }

// Leaves time to get to the gate, to dawdle, and to find a signal.
const grace = 1h

pub data Walk { route: Route, unfinished: List<Name>, expires: Moment }

pub data WalkIndexes { unfinished: store.Index<Name>, expires: store.Due }

pub WalkIndexes is store.Indexes<Name, Walk> {
  fn add_keys(edit self, _visitor: Name, walk: Walk) {
    claim every grave: Name {
      @unfinished.has(grave) == ((old @unfinished).has(grave) or walk.unfinished.has(grave))
    }

    // The store refuses a change that would put a grave on two walks.
    for grave in walk.unfinished { @unfinished.add_unique(grave) }
    @expires.add(walk.expires)
  }
}

pub type Walks {
  pub readonly by_visitor: store.Table<Name, Walk, store.InMemory, WalkIndexes> = store.Table(),
}

pub Walks is store.Tables

pub fn Walks.new() -> Walks { Walks {} }

pub fn Walks.of(self, visitor: Name) -> Walk {
  @by_visitor.get(visitor) else fail Rejection.no_walk
}

// Whether the grave is an unfinished stop on this visitor's walk.
pub spec fn Walks.has_stop(self, visitor: Name, grave: Name) -> Bool {
  @by_visitor.row(visitor) is some(walk) and walk.unfinished.has(grave)
}

pub fn Walks.has_stop_at(self, grave: Name) -> Bool {
  claim result == any visitor: Name { @has_stop(visitor, grave) }

  @by_visitor.count_by(it => it.unfinished, grave) > 0
}

pub fn Walks.has_unfinished_stops(self, visitor: Name) -> Bool {
  @by_visitor.get(visitor) is some(walk) and not walk.unfinished.is_empty()
}

// This replaces the visitor's last walk, if there is one.
pub fn Walks.begin(edit self, visitor: Name, take route: Route, now: Moment) {
  expires = now + Duration.from_seconds(route.outing.limit) + grace
  @by_visitor.put(visitor, Walk { unfinished: route.graves(), route, expires })
}

// Finishes one of the visitor's stops. The walk stays, since they still need the way back.
pub fn Walks.confirm(edit self, visitor: Name, grave: Name, now: Moment) {
  var walk = @of(visitor)
  if now >= walk.expires { fail Rejection.no_walk }  // The job that removes it can run late.
  if not walk.unfinished.has(grave) {
    fail if walk.route.graves().has(grave) { Rejection.confirmed } else { Rejection.no_stop }
  }

  walk.unfinished.retain(stop => stop != grave)
  @by_visitor.put(visitor, walk)
}

// Returns the number of stops that go back to the queue.
pub fn Walks.end(edit self, visitor: Name) -> Size {
  walk = @by_visitor.get(visitor) else return 0
  @by_visitor.remove(visitor)
  walk.unfinished.size
}
