// The map of the cemetery.
import server/store
import ./rejection { Rejection }
import ./values { Name }

const max_places = 10_000

// Paths meet at places. A walk begins and ends at a gate.
pub type PlaceKind = gate | junction

pub type Cemetery { pub readonly places: store.Table<Name, PlaceKind> = store.Table() }

pub Cemetery is store.Tables

pub fn Cemetery.new() -> Cemetery { Cemetery {} }

// Adds a place, or changes its kind.
pub fn Cemetery.set_place(edit self, name: Name, kind: PlaceKind) {
  if @places.size() >= max_places and not @places.has(name) { fail Rejection.full }
  @places.put(name, kind)
}
