// Chapter 2: visitors change plans, hand a stop back and report paths.
//
// It begins with Byrne's request 1, for Ada's grave, with staff. Nothing else is wanted.
import ../main { Tokens, ask_the_way, crash_and_restart, send }
import ../reading { directions_in, statuses_in }

pub fn play(tokens: Tokens) {
  begin_a_longer_walk()
  go_around_a_closed_path(tokens)
  expiry = run_late()
  be_refused(expiry)
  hand_a_stop_back(expiry)
  report_a_fallen_tree()
  retract_and_clear_reports(tokens)
  leave_by_another_gate()
}

pub fn begin_a_longer_walk() {
  for line in [
    "PLACE south gate",
    "PLACE yew junction",
    "PATH hedge chapel pond 180 level",
    "PATH stairs pond north 150 steps",
    "PATH avenue pond south 400 level",
    "PATH mall pond yew 50 level",
    "GRAVE eve chapel 200 Eve Dunn",
    "GRAVE fay pond 60 Fay Dunn",
    "GRAVE gil yew 40 Gil Dunn",
  ] {
    expect send("staff", line) == "OK"
  }

  expect send("byrne", "REQUEST eve\nREQUEST fay\nREQUEST gil") == "OK 3\nOK 4\nOK 5"
  expect ask_the_way("vic", "WALK north 1200 step-free").outline() == "north 1000 gil fay eve"
}

pub fn go_around_a_closed_path(tokens: Tokens) {
  expect send("staff", "CLOSE lane") == "OK"
  expect send("vic", "ROUTE") == "ERR blocked"
  way = ask_the_way("vic", "REPLAN chapel 960")
  expect way.outline() == "north 960 gil fay eve"
  expect way.legs == [
    "go hedge pond 180 level",
    "go mall yew 50 level",
    "stop gil 40 unfinished Gil Dunn",
    "go mall pond 50 level",
    "stop fay 60 unfinished Fay Dunn",
    "go hedge chapel 180 level",
    "stop eve 200 unfinished Eve Dunn",
    "go ramp north 200 level",
  ]
  expect directions_in(send("vic", "ROUTE")) == way
  crash_and_restart(tokens)
  expect directions_in(send("vic", "ROUTE")) == way
}

// Returns the walk's new expiry.
fn run_late() -> Text {
  way = ask_the_way("vic", "REPLAN yew 700")
  expect way.outline() == "north 690 fay eve"
  expect way.legs == [
    "go mall pond 50 level",
    "stop fay 60 unfinished Fay Dunn",
    "go hedge chapel 180 level",
    "stop eve 200 unfinished Eve Dunn",
    "go ramp north 200 level",
  ]
  expect statuses_in(send("staff", "QUEUE")).has("5 waiting")
  expect send("vic", "MISSING gil") == "ERR no_stop"

  expect send("staff", "PATH hedge chapel pond 190 level") == "OK"
  expect directions_in(send("vic", "ROUTE")).outline() == "north 700 fay eve"
  expect send("staff", "PATH hedge chapel pond 191 level") == "OK"
  expect send("vic", "ROUTE") == "ERR blocked"
  expect send("staff", "PATH hedge chapel pond 180 level") == "OK"
  way.expiry
}

fn be_refused(expiry: Str) {
  way = directions_in(send("vic", "ROUTE"))
  expect way.outline() == "north 690 fay eve" and way.legs.size == 5 and way.expiry == expiry
  expect send("vic", "REPLAN pond 379") == "ERR late 380"
  expect send("vic", "REPLAN nowhere 900") == "ERR no_place"
  expect send("vic", "REPLAN pond 0") == "ERR bad"
  expect directions_in(send("vic", "ROUTE")) == way

  for line in ["REPLAN pond 900", "SKIP eve", "REPORT ramp", "RETRACT ramp"] {
    for name in ["byrne", "staff"] { expect send(name, line) == "ERR denied" }
  }

  for name in ["byrne", "vic"] { expect send(name, "REPORTS") == "ERR denied" }
}

fn hand_a_stop_back(expiry: Str) {
  expect send("vic", "SKIP eve") == "OK 1 clear"
  way = directions_in(send("vic", "ROUTE"))
  expect way.outline() == "north 490 fay" and way.legs.size == 4 and way.expiry == expiry
  expect statuses_in(send("staff", "QUEUE")).has("3 waiting")
  expect send("staff", "MISSED") == "OK 0"
  expect send("vic", "SKIP eve") == "ERR no_stop"
  expect send("vic", "PHOTO fay https://photos.example/fay.jpg") == "OK 0 clear"
  expect send("vic", "SKIP fay") == "ERR confirmed"
}

fn report_a_fallen_tree() {
  expect send("vic", "REPORT ramp\nROUTE") == "OK\nERR blocked"
  expect send("vic", "PATHS").contains("\nramp north chapel 200 level open\n")
  way = ask_the_way("vic", "REPLAN pond 500")
  expect way.outline() == "south 400" and way.legs == ["go avenue south 400 level"]
  expect send("staff", "WALKS").contains("\nvic south {way.expiry}\n")

  wes_way = ask_the_way("wes", "WALK north 600 step-free")
  expect wes_way.outline() == "north 600 eve"
  expect wes_way.legs
    == ["go ramp chapel 200 level", "stop eve 200 unfinished Eve Dunn", "go ramp north 200 level"]
  expect send("wes", "REPORT ramp\nREPORT ramp") == "OK\nOK"
  expect send("staff", "REPORTS") == "OK 1\nramp vic wes"
  expect send("staff", "REPORTS ramp") == "OK 0"
}

fn retract_and_clear_reports(tokens: Tokens) {
  expect send("vic", "REPORT avenue\nREPLAN pond 9000") == "OK\nERR no_way"
  expect send("vic", "RETRACT avenue") == "OK"
  expect directions_in(send("vic", "ROUTE")).outline() == "south 400"
  expect send("vic", "REPORT lane\nREPORT nowhere") == "OK\nERR no_path"

  crash_and_restart(tokens)
  expect send("staff", "REPORTS") == "OK 1\nramp vic wes"
  expect send("vic", "WALK north 2000 step-free") == "ERR nothing"
  expect send("staff", "OPEN ramp\nREPORTS") == "OK\nOK 0"
  expect ask_the_way("vic", "WALK north 2000 step-free").outline() == "north 900 gil"
}

fn leave_by_another_gate() {
  expect send("staff", "GRAVE eve pond 100 Eve Dunn\nPLACE north junction") == "OK\nOK"
  way = ask_the_way("wes", "REPLAN chapel 680")
  expect way.outline() == "south 680 eve"
  expect way.legs
    == ["go hedge pond 180 level", "stop eve 100 unfinished Eve Dunn", "go avenue south 400 level"]
  expect send("byrne", "CANCEL 3") == "OK"
  way_out = ask_the_way("wes", "REPLAN pond 5000")
  expect way_out.outline() == "south 400" and way_out.legs == ["go avenue south 400 level"]
  at_the_gate = ask_the_way("wes", "REPLAN south 1")
  expect at_the_gate.outline() == "south 0" and at_the_gate.legs.is_empty()
  expect send("wes", "END\nREPLAN south 1") == "OK 0\nERR no_walk"
}
