// The graves that visitors couldn't find. A grave's misses are kept until it's photographed, staff
// deal with it, or its only miss is withdrawn.
import server/store
import ./rejection { Rejection }
import ./values { Name }

pub type Miss = once(by: Name) | referred(first: Name, second: Name)

pub data MissIndexes { status: store.Index<Text> }

pub MissIndexes is store.Indexes<Name, Miss> {
  fn add_keys(edit self, _grave: Name, miss: Miss) {
    @status.add(if miss is :referred(..) { "referred" } else { "once" })
  }
}

pub type Misses {
  pub readonly by_grave: store.Table<Name, Miss, store.InMemory, MissIndexes> = store.Table(),
}

pub Misses is store.Tables

pub fn Misses.new() -> Misses { Misses {} }

// Some of the graves and their misses, in the order of their names.
pub type MissRows = store.Iter<Name, Miss, store.InMemory, store.ByIndex<Name>>

// These are the only readers of the `status` index, so its keys stay in this module.
pub fn Misses.missed_once(self) -> MissRows { @by_grave.all_with_key(it => it.status, "once") }
pub fn Misses.referred(self) -> MissRows { @by_grave.all_with_key(it => it.status, "referred") }

pub fn Misses.is_with_staff(self, grave: Name) -> Bool {
  @by_grave.get(grave) is some(:referred(..))
}

// Only a second pair of eyes can settle a miss, so nobody is sent back to a grave that they missed.
pub fn Misses.may_send(self, visitor: Name, grave: Name) -> Bool {
  match @by_grave.get(grave) {
    none => true
    some(:once(by)) => by != visitor
    some(:referred(..)) => false
  }
}

pub fn Misses.record(edit self, visitor: Name, grave: Name) {
  // A grave goes to staff exactly when somebody else has missed it too.
  spec was_missed_by_another = (old @by_grave).row(grave) is some(:once(by)) and by != visitor
  claim @is_with_staff(grave) == ((old self).is_with_staff(grave) or was_missed_by_another)
  claim if (old @by_grave).row(grave) is none {
    @by_grave.row(grave) is some(:once(by)) and by == visitor
  }

  claim not @may_send(visitor, grave)
  claim @by_grave.differs_only_at(old @by_grave, grave)

  match @by_grave.get(grave) {
    none => @by_grave.put(grave, :once(visitor))
    some(:once(first)) if first != visitor => @by_grave.put(grave, :referred(first, visitor))
    some(_) => {}
  }
}

// Only staff can take a grave off their list, so neither of its two misses can be withdrawn.
pub fn Misses.withdraw(edit self, visitor: Name, grave: Name) {
  match @by_grave.get(grave) {
    some(:once(by)) if by == visitor => @forget(grave)
    some(:referred(first, second)) if visitor == first or visitor == second =>
      fail Rejection.with_staff
    else => fail Rejection.no_miss
  }
}

pub fn Misses.forget(edit self, grave: Name) { @by_grave.remove(grave) }
