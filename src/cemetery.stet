// The map of the cemetery. Nothing is ever removed from it, so a name that was found stays good.
import server/store
import ./rejection { Rejection }
import ./values { Description, Name, Seconds }

const max_places = 10_000
const max_paths = 30_000
const max_graves = 500_000

// Paths meet at places. A walk ends at a gate. It begins there too, unless it has been replanned
// from another place.
pub type PlaceKind = gate | junction
pub type Surface = level | steps

// A path can be walked in either direction, and takes the same time both ways.
pub data Footpath { from: Name, to: Name, seconds: Seconds, surface: Surface, is_open: Bool }

// `seconds` is how long a stop takes: to get from the place to the grave, photograph it and return.
pub data Grave { place: Name, seconds: Seconds, description: Description }

pub type Cemetery {
  pub readonly places: store.Table<Name, PlaceKind> = store.Table(),
  pub readonly paths: store.Table<Name, Footpath> = store.Table(),
  pub readonly graves: store.Table<Name, Grave> = store.Table(),
}

pub Cemetery is store.Tables

pub fn Cemetery.new() -> Cemetery { Cemetery {} }

pub fn Cemetery.path(self, name: Name) -> Footpath { @paths.get(name) else fail Rejection.no_path }

pub fn Cemetery.refuse_unknown_path(self, name: Name) {
  if not @paths.has(name) { fail Rejection.no_path }
}

pub fn Cemetery.refuse_unknown_grave(self, name: Name) {
  if not @graves.has(name) { fail Rejection.no_grave }
}

// Adds a place, or changes its kind.
pub fn Cemetery.set_place(edit self, name: Name, kind: PlaceKind) {
  if @places.size() >= max_places and not @places.has(name) { fail Rejection.full }
  @places.put(name, kind)
}

// Adds an open path, or corrects one. A correction doesn't reopen a path that's closed.
pub fn Cemetery.set_path(
  edit self,
  name: Name,
  from: Name,
  to: Name,
  seconds: Seconds,
  surface: Surface,
) {
  if from == to { fail Rejection.bad }
  if not @places.has(from) or not @places.has(to) { fail Rejection.no_place }
  if @paths.size() >= max_paths and not @paths.has(name) { fail Rejection.full }
  is_open = @paths.get(name)?.is_open else true
  @paths.put(name, Footpath { from, to, seconds, surface, is_open })
}

pub fn Cemetery.set_open(edit self, name: Name, is_open: Bool) {
  if not @paths.update(name, path => { path.is_open = is_open }) { fail Rejection.no_path }
}

// Adds a grave, or corrects one.
pub fn Cemetery.set_grave(edit self, name: Name, take grave: Grave) {
  if not @places.has(grave.place) { fail Rejection.no_place }
  if @graves.size() >= max_graves and not @graves.has(name) { fail Rejection.full }
  @graves.put(name, grave)
}
