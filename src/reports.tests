import ./helpers { as_family, as_staff, as_visitor, small_cemetery }
import ./state { State }

// Each report is a visitor and a path.
fn with_reports(reports: [(Name, Name)]) -> State {
  var state = small_cemetery()
  expect as_staff(edit state, "PATH ramp-2 north pond 900 level") == "OK"
  for (visitor, path) in reports {
    expect as_visitor(edit state, visitor, "REPORT {path}") == "OK"
  }

  state
}

test "staff see each reported path by name, with each of its reporters once" {
  var state = with_reports([("wes", "ramp"), ("zoe", "ramp-2"), ("vic", "ramp"), ("wes", "ramp")])
  expect as_staff(edit state, "REPORTS") == "OK 2\nramp vic wes\nramp-2 zoe"
  expect as_staff(edit state, "REPORTS ramp") == "OK 1\nramp-2 zoe"
  expect as_staff(edit state, "REPORTS ramp-2") == "OK 0"
  expect as_staff(edit state, "REPORTS Ramp") == "ERR bad"
}

test "a visitor retracts only their own report" {
  var state = with_reports([("vic", "ramp"), ("wes", "ramp"), ("vic", "stairs")])
  for visitor in ["vic", "vic", "zoe"] {
    expect as_visitor(edit state, visitor, "RETRACT ramp") == "OK"
  }

  expect as_staff(edit state, "REPORTS") == "OK 2\nramp wes\nstairs vic"
}

test "a report needs a path that's on the map, and one of a closed path isn't kept" {
  var state = small_cemetery()
  verb = each("REPORT", "RETRACT")
  expect as_visitor(edit state, "vic", "{verb} nowhere") == "ERR no_path"
  expect as_visitor(edit state, "vic", verb) == "ERR args"
  expect as_staff(edit state, "CLOSE ramp") == "OK"
  expect as_visitor(edit state, "vic", "{verb} ramp") == "OK"
  expect as_staff(edit state, "REPORTS") == "OK 0"
}

test "CLOSE and OPEN clear all of that path's reports, and no other's" {
  var state = with_reports([("vic", "ramp"), ("wes", "ramp"), ("vic", "ramp-2")])
  expect as_staff(edit state, each("CLOSE ramp", "OPEN ramp")) == "OK"
  expect as_staff(edit state, "REPORTS") == "OK 1\nramp-2 vic"
}

test "a report outlasts a correction to its path, END and REVOKE" {
  var state = with_reports([("vic", "ramp")])
  expect as_visitor(edit state, "vic", "END") == "OK 0"
  for line in ["PATH ramp chapel pond 5 level", "ENROLL visitor vic", "REVOKE vic"] {
    expect as_staff(edit state, line).starts_with("OK")
  }

  expect as_staff(edit state, "REPORTS") == "OK 1\nramp vic"
}

test "a report closes a path to its visitor's WALK, and leaves the map and the others alone" {
  var state = with_reports([("vic", "stairs")])
  expect as_family(edit state, "cole", "REQUEST ada") == "OK 1"
  expect as_staff(edit state, "PATHS ramp-2") == "OK 1\nstairs north chapel 60 steps open"
  expect as_visitor(edit state, "vic", "WALK north 499 any") == "ERR nothing"
  expect as_visitor(edit state, "vic", "WALK north 500 any").contains("\ngo ramp chapel ")
  expect as_visitor(edit state, "vic", "END") == "OK 1"
  expect as_visitor(edit state, "wes", "WALK north 500 any").contains("\ngo stairs chapel ")
}

test "a visitor may have 100 reports, and one that changes nothing isn't refused" {
  var state = small_cemetery()
  for number in 1_000..1_100 {
    expect as_staff(edit state, "PATH p{number} north pond 1 level") == "OK"
    expect as_visitor(edit state, "vic", "REPORT p{number}") == "OK"
  }

  expect as_staff(edit state, "CLOSE stairs") == "OK"
  expect as_visitor(edit state, "vic", "REPORT ramp") == "ERR full"
  expect as_visitor(edit state, "vic", "REPORT nowhere") == "ERR no_path"
  expect as_visitor(edit state, "vic", each("REPORT p1000", "REPORT stairs")) == "OK"
  expect as_visitor(edit state, "wes", "REPORT ramp") == "OK"

  expect as_staff(edit state, "OPEN p1000") == "OK"
  expect as_visitor(edit state, "vic", "REPORT ramp") == "OK"
}

test "a page has 500 paths, each with all of its reporters" {
  var state = small_cemetery()
  for i in 0..=500 {
    path: Name = "p{1_000 + i}"
    state.cemetery.set_path(path, "north", "pond", 1, :level)
    for prefix in ["v", "w"] { state.reports.add(state.cemetery, "{prefix}{i}", path) }
  }

  expect as_staff(edit state, "REPORTS")
    == "OK 500{List.filled_by(500, i => "\np{1_000 + i} v{i} w{i}").join("")}"
  expect as_staff(edit state, "REPORTS p1499") == "OK 1\np1500 v500 w500"
}
