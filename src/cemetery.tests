import ./helpers { as_staff, small_cemetery }

test "the map is listed by name" {
  var state = small_cemetery()
  expect as_staff(edit state, "PLACES island") == "OK 2\nnorth gate\npond junction"
  expect as_staff(edit state, "PATHS ramp") == "OK 1\nstairs north chapel 60 steps open"
  expect as_staff(edit state, "GRAVES cy") == "OK 1\ndot island 100 Dot Eyre, 1850"
}

test "a listing has 500 lines at most" {
  var state = small_cemetery()
  for number in 100..=600 {
    expect as_staff(edit state, "PLACE {number} junction") == "OK"
  }

  expect as_staff(edit state, "PLACES").starts_with("OK 500\n100 junction\n")
  expect as_staff(edit state, "PLACES 599").starts_with("OK 5\n600 junction\n")
}

test "a closed path stays closed when it's corrected" {
  var state = small_cemetery()
  expect as_staff(edit state, "CLOSE stairs") == "OK"
  expect as_staff(edit state, "PATH stairs north chapel 70 steps") == "OK"
  expect as_staff(edit state, "PATHS ramp") == "OK 1\nstairs north chapel 70 steps closed"
  expect as_staff(edit state, "OPEN stairs") == "OK"
  expect as_staff(edit state, "PATHS ramp") == "OK 1\nstairs north chapel 70 steps open"
}

test "a description may be in any language" {
  var state = small_cemetery()
  expect as_staff(edit state, "GRAVE eli pond 60 Éliás  Kovács 山田") == "OK"
  expect as_staff(edit state, "GRAVES dot") == "OK 1\neli pond 60 Éliás Kovács 山田"
}

test "a rejected change to the map is told why" {
  var state = small_cemetery()
  for (line, rejection) in [
    ("", "unknown"),
    ("PLACE south", "args"),
    ("PLACE South gate", "bad"),
    ("PLACE south door", "bad"),
    ("PATH lane north pond 0 level", "bad"),
    ("PATH lane north pond 86401 level", "bad"),
    ("PATH lane north pond 99999999999999999999 level", "bad"),
    ("PATH lane north pond 5 muddy", "bad"),
    ("PATH lane pond pond 5 level", "bad"),
    ("PATH lane north south 5 level", "no_place"),
    ("PATH lane south north 5 level", "no_place"),
    ("CLOSE lane", "no_path"),
    ("GRAVE eli pond 60", "args"),
    ("GRAVE eli pond -1 Eli", "bad"),
    ("GRAVE eli pond 60 Eli\u{1b}[2J", "bad"),
    ("GRAVE eli south 60 Eli", "no_place"),
  ] {
    expect as_staff(edit state, line) == "ERR {rejection}"
  }
}
