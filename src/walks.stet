// The walks that visitors are on. A grave is out of the queue only while it's an unfinished stop
// here, so removing a walk is all that it takes to return its stops.
import server/store
import ./cemetery { Cemetery }
import ./rejection { Rejection }
import ./routes { Leg, Route }
import ./values { Name }

// Leaves time to get to the gate, to dawdle, and to find a signal.
const grace = 1h

const max_skips = 100

// The route has the times that it was planned with, except that a stop has the one that it had when
// it was last confirmed. `unfinished` is in walking order. `skipped` has the visitor's latest
// skips, oldest first. Each of their walks passes those on to the next, and removing a walk forgets
// them.
pub data Walk { route: Route, unfinished: List<Name>, expires: Moment, skipped: List<Name> = [] }

// The job that removes an expired walk can run late, so one that's still stored may have expired.
pub fn Walk.has_expired(self, now: Moment) -> Bool { now >= @expires }

pub data WalkIndexes { unfinished: store.Index<Name>, expires: store.Due }

pub WalkIndexes is store.Indexes<Name, Walk> {
  fn add_keys(edit self, _visitor: Name, walk: Walk) {
    claim every grave: Name {
      @unfinished.has(grave) == ((old @unfinished).has(grave) or walk.unfinished.has(grave))
    }

    // The store refuses a change that would put a grave on two walks.
    for grave in walk.unfinished { @unfinished.add_unique(grave) }
    @expires.add(walk.expires)
  }
}

pub type Walks {
  pub readonly by_visitor: store.Table<Name, Walk, store.InMemory, WalkIndexes> = store.Table(),
}

pub Walks is store.Tables

pub fn Walks.new() -> Walks { Walks {} }

pub fn Walks.of(self, visitor: Name) -> Walk {
  @by_visitor.get(visitor) else fail Rejection.no_walk
}

pub fn Walks.unexpired(self, visitor: Name, now: Moment) -> Walk {
  walk = @of(visitor)
  if walk.has_expired(now) { fail Rejection.no_walk }
  walk
}

// Whether the grave is an unfinished stop on this visitor's walk.
pub spec fn Walks.has_stop(self, visitor: Name, grave: Name) -> Bool {
  @by_visitor.row(visitor) is some(walk) and walk.unfinished.has(grave)
}

pub fn Walks.has_stop_at(self, grave: Name) -> Bool {
  claim result == any visitor: Name { @has_stop(visitor, grave) }

  @by_visitor.count_by(it => it.unfinished, grave) > 0
}

pub fn Walks.has_unfinished_stops(self, visitor: Name) -> Bool {
  @by_visitor.get(visitor) is some(walk) and not walk.unfinished.is_empty()
}

// The visitor's skips that still count. Those on an expired walk don't.
pub fn Walks.skipped_by(self, visitor: Name, now: Moment) -> List<Name> {
  if @by_visitor.get(visitor) is some(walk) and not walk.has_expired(now) {
    walk.skipped
  } else {
    []
  }
}

// This replaces the visitor's last walk, if there is one.
pub fn Walks.begin(edit self, visitor: Name, take route: Route, now: Moment) {
  expires = now + Duration.from_seconds(route.outing.limit) + grace
  skipped = @skipped_by(visitor, now)
  @by_visitor.put(visitor, Walk { unfinished: route.graves(), route, expires, skipped })
}

// Finishes one of the visitor's stops. The walk stays, since they still need the way back.
pub fn Walks.confirm(edit self, cemetery: Cemetery, visitor: Name, grave: Name, now: Moment) {
  var walk = @unexpired(visitor, now)
  walk.remove_unfinished(grave)

  mapped = cemetery.graves.get(grave) else panic("a grave is never removed from the map")
  if not walk.route.legs.any(leg => leg.action == :visit(grave) and leg.from == mapped.place) {
    fail Rejection.moved
  }

  for edit leg in walk.route.legs {
    if leg.action is :visit(name) and name == grave { leg.seconds = mapped.seconds }
  }

  @by_visitor.put(visitor, walk)
}

// Makes one of the visitor's stops unfinished again, in its old position.
pub fn Walks.reopen(edit self, visitor: Name, grave: Name) {
  var walk = @of(visitor)
  walk.unfinished = walk.route.graves().filter(stop => stop == grave or walk.unfinished.has(stop))
  @by_visitor.put(visitor, walk)
}

// Hands one of the visitor's stops back to the queue. The paths to it stay in the route.
pub fn Walks.skip(edit self, visitor: Name, grave: Name, now: Moment) {
  var walk = @unexpired(visitor, now)
  walk.remove_unfinished(grave)
  walk.route.legs.retain(leg => leg.action != :visit(grave))
  walk.skipped = walk.skipped.last_items(max_skips - 1) + [grave]
  @by_visitor.put(visitor, walk)
}

fn Walk.remove_unfinished(edit self, grave: Name) {
  if not @unfinished.has(grave) {
    fail if @route.graves().has(grave) { Rejection.confirmed } else { Rejection.no_stop }
  }

  @unfinished.retain(stop => stop != grave)
}

// Returns the number of stops that go back to the queue.
pub fn Walks.end(edit self, visitor: Name) -> Size {
  walk = @by_visitor.get(visitor) else return 0
  @by_visitor.remove(visitor)
  walk.unfinished.size
}

// ## A walk on today's map

spec fn Walk.has_confirmed(self, leg: Leg) -> Bool {
  leg.action is :visit(grave) and not @unfinished.has(grave)
}

pub spec fn Walk.seconds_for(self, leg: Leg, cemetery: Cemetery) -> Int {
  if @has_confirmed(leg) { leg.seconds } else { routes.mapped_seconds(leg, cemetery) }
}

// These are a new route's promises, except that its paths and unfinished stops count at the map's
// times, and that the map has no say in a confirmed stop.
pub spec fn Walk.keeps_promises(self, cemetery: Cemetery, reported: Set<Name>) -> Bool {
  @route.is_joined_up(cemetery)
    and (every leg in @route.legs { @has_confirmed(leg) or routes.is_in_place(leg, cemetery) })
    and @route.legs.sum(leg => @seconds_for(leg, cemetery)) <= @route.outing.limit
    and @route.is_passable(cemetery, reported)
    and routes.has_no_second_visit(@route.legs)
}

// The route with today's times, or none if the walk is blocked.
pub fn Walk.route_today(self, cemetery: Cemetery, reported: Set<Name>) -> Route? {
  claim (result is not none) == @keeps_promises(cemetery, reported)

  // Only the times change.
  claim if result is some(route) {
    route.outing == @route.outing
      and route.start == @route.start
      and route.legs.size == @route.legs.size
      and every i in 0..route.legs.size {
        route.legs[i] == Leg { ..@route.legs[i], seconds: route.legs[i].seconds }
          and route.legs[i].seconds == @seconds_for(@route.legs[i], cemetery)
      }
  }

  // What the visitor is shown fits their time, and has no closed or reported path, nor unwanted
  // steps.
  claim if result is some(route) {
    route.legs.sum(leg => leg.seconds) <= @route.outing.limit
      and route.is_passable(cemetery, reported)
  }

  if not @route.is_well_formed(cemetery) { return none }

  var route = copy @route
  for at, edit leg in route.legs {
    invariant every done in @route.legs[..at] {
      (@has_confirmed(done) or routes.is_in_place(done, cemetery))
        and routes.can_pass(done, cemetery, reported, @route.outing.is_step_free)
    }

    if leg.action is :visit(grave) and not @unfinished.has(grave) { continue }
    leg.seconds = try routes.seconds_if_allowed(leg, cemetery, reported, @route.outing.is_step_free)
  }

  if route.seconds() <= route.outing.limit { route } else { none }
}
