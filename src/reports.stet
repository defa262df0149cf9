// The paths that visitors say they can't pass. A report counts only for the visitor who made it, so
// it's kept apart from the map.
import server/store
import ./cemetery { Cemetery }
import ./rejection { Rejection }
import ./values { Name }

const max_per_visitor = 100

// A path, and a visitor who has reported it. Each has a row of its own, so a report costs the same
// however many others its path has.
pub type ReportKey = (Name, Name)
pub data Report {}

// Some of the reports, by path and then by visitor.
pub type ReportRows = store.Iter<ReportKey, Report>

pub data ReportIndexes { visitor: store.Index<Name> }

pub ReportIndexes is store.Indexes<ReportKey, Report> {
  fn add_keys(edit self, key: ReportKey, _report: Report) { @visitor.add(key.1) }
}

pub type Reports {
  pub readonly by_path: store.Table<ReportKey, Report, store.InMemory, ReportIndexes> =
    store.Table(),
}

pub Reports is store.Tables

pub fn Reports.new() -> Reports { Reports {} }

// The paths that count as closed for this visitor alone.
pub fn Reports.of(self, visitor: Name) -> Set<Name> {
  claim every path: Name {
    result.has(path) == (@by_path.row((path, visitor)) is not none)
  }

  Set.of(@by_path.all_with_key(it => it.visitor, visitor).keys().map(((path, _)) => path))
}

pub fn Reports.add(edit self, cemetery: Cemetery, visitor: Name, path: Name) {
  if not cemetery.path(path).is_open or @by_path.has((path, visitor)) { return }
  if @by_path.count_by(it => it.visitor, visitor) >= max_per_visitor { fail Rejection.full }
  @by_path.put((path, visitor), Report {})
}

pub fn Reports.retract(edit self, cemetery: Cemetery, visitor: Name, path: Name) {
  cemetery.refuse_unknown_path(path)
  @by_path.remove((path, visitor))
}

pub fn Reports.clear(edit self, path: Name) {
  claim every key: ReportKey {
    @by_path.row(key) == if key.0 == path { none } else { (old @by_path).row(key) }
  }

  _ = @by_path.remove_range(:under(path))
}
