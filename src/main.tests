// These tests run the real main on a simulated network, disk and clock.
import time
import server/scenarios { checkpoint, close, kill, move_clock, start, write_bytes, write_file }
import ./helpers { small_map }
import ./reading { Directions, directions_in, statuses_in }

with scenarios

pub const staff_token = "0123456789abcdef0123456789abcdef"

// Runs `scenario` with Sam signed in on the connection "staff". Each of `other_staff` is a name and
// a token, with a colon between them.
pub fn with_server(scenario: fn(), other_staff: List<Text> = []) {
  tokens = "STAFF_TOKENS={(["sam:{staff_token}"] + other_staff).join(",")}"
  scenarios.run(main, settings: ["--listen", "127.0.0.1:8090", tokens], () => {
    expect send("staff", "LOGIN {staff_token}") == "OK staff sam"
    scenario()
  })
}

// Does the same, but the server starts at the time `now`, with these files in its data folder.
pub fn with_saved_files(files: [(Str, [u8])], now: Moment, scenario: fn()) {
  scenarios.run(main, autostart: false, () => {
    for (name, contents) in files { write_file("data/{name}", contents) }
    move_clock(now - Moment.from_ms(checkpoint().at))
    start(["--listen", "127.0.0.1:8090", "STAFF_TOKENS=sam:{staff_token}"])
    log_in("staff", staff_token)
    scenario()
  })
}

// Sends a line on the named connection, which stays open. Returns the reply, which is empty if
// there wasn't one.
pub fn send(connection: Str, line: Str) -> Text {
  write_bytes(connection, "{line}\n", 10s).bytes().utf8_lossy().trim_end()
}

pub fn log_in(connection: Str, token: Str) {
  expect send(connection, "LOGIN {token}").starts_with("OK ")
}

// Enrolls someone, and signs them in on a connection with their name. Returns their token.
pub fn enroll(role: Str, name: Str) -> Text {
  token: Text = send("staff", "ENROLL {role} {name}").trim_prefix("OK ")
  expect send(name, "LOGIN {token}") == "OK {role} {name}"
  token
}

// The tokens of the families and visitors who are signed in, by name.
pub type Tokens = Map<Text, Text>

// Kills the server and starts it again. Everyone signs back in, with the token that they had.
pub fn crash_and_restart(tokens: Tokens) {
  kill()
  start([])
  close("staff")
  log_in("staff", staff_token)
  for name, token in tokens {
    close(name)
    log_in(name, token)
  }
}

pub fn expect_last_reply(connection: Str, lines: Str, expected: Str) {
  reply = write_bytes(connection, "{lines}\n", 1s)
  expect reply.bytes().utf8_lossy() == "{expected}\n"
  expect reply.is_closed()
}

pub fn signs_in(token: Str) -> Bool {
  reply = send("probe", "LOGIN {token}")
  close("probe")
  expect reply == "ERR login" or reply.starts_with("OK ")
  reply != "ERR login"
}

// Loads the small map, and has the family Cole ask for these graves. Returns their token.
pub fn request_graves(graves: [Str]) -> Text {
  for line in small_map { expect send("staff", line) == "OK" }
  token = enroll("family", "cole")
  for i, grave in graves { expect send("cole", "REQUEST {grave}") == "OK {i + 1}" }
  token
}

// Vic has missed Ada's grave, which Cole is waiting for. Returns Cole's token, and Vic's.
pub fn miss_ada() -> (Text, Text) {
  cole = request_graves(["ada"])
  vic = enroll("visitor", "vic")
  expect send("vic", "WALK north 220 any").starts_with("OK 4\n")
  expect send("vic", "MISSING ada") == "OK 0 clear"
  (cole, vic)
}

// Asks on a new connection, and returns the id and the status of each of the family's requests.
pub fn statuses(token: Str) -> List<Text> {
  log_in("statuses", token)
  reply = send("statuses", "REQUESTS")
  close("statuses")
  statuses_in(reply)
}

// Sends a WALK or a REPLAN, and checks that the walk expires the line's seconds and an hour from
// now.
pub fn ask_the_way(visitor: Str, line: Str) -> Directions {
  seconds = line.words().get(2)?.to_int() else panic("the line has no time")
  before = Moment.from_ms(checkpoint().at)
  way = directions_in(send(visitor, line))
  expiry = time.parse(way.expiry) else panic("it's a time")
  expect before <= expiry - Duration.from_seconds(seconds) - 1h <= Moment.from_ms(checkpoint().at)
  way
}

// ## A day of corrections
// These steps run in order on one server.

// Returns the walk's expiry.
fn begin_the_day() -> Text {
  for line in [
    "PLACE north gate",
    "PLACE chapel junction",
    "PLACE pond junction",
    "PATH ramp north chapel 200 level",
    "PATH lane chapel pond 100 level",
    "GRAVE ada chapel 120 Ada Byrne",
    "GRAVE bo chapel 60 Bo Cole",
  ] {
    expect send("staff", line) == "OK"
  }

  expect send("byrne", "REQUEST ada\nREQUEST bo") == "OK 1\nOK 2"
  way = ask_the_way("vic", "WALK north 600 any")
  expect way.outline() == "north 580 bo ada"
  way.expiry
}

// Vic's directions, once Ada's grave has been missed.
fn corrected_route(expiry: Str, total: Int, ramp: Int = 200, bo: Str = "60 unfinished") -> Text {
  """
    OK 5
    walk north {total} {expiry}
    go ramp chapel {ramp} level
    stop bo {bo} Bo Cole
    stop ada 120 confirmed Ada Byrne, by the pond
    go ramp north {ramp} level
    """
}

fn correct_the_map(expiry: Str) {
  expect send("vic", "MISSING ada") == "OK 1 clear"
  corrections: List<(Text, Text)> = [
    ("GRAVE ada pond 300 Ada Byrne, by the pond", corrected_route(expiry, 580)),
    ("PATH ramp north chapel 199 level", corrected_route(expiry, 578, ramp: 199)),
    ("PATH ramp north chapel 210 level", corrected_route(expiry, 600, ramp: 210)),
    ("PATH ramp north chapel 211 level", "ERR blocked"),
    ("PATH ramp north chapel 200 level", corrected_route(expiry, 580)),
    ("GRAVE bo chapel 81 Bo Cole", "ERR blocked"),
    ("GRAVE bo pond 60 Bo Cole", "ERR blocked"),
    ("GRAVE bo chapel 70 Bo Cole", corrected_route(expiry, 590, bo: "70 unfinished")),
    ("CLOSE ramp", "ERR blocked"),
    ("OPEN ramp", corrected_route(expiry, 590, bo: "70 unfinished")),
  ]
  for (correction, reply) in corrections {
    expect send("staff", correction) == "OK"
    expect send("vic", "ROUTE") == reply
  }
}

fn see_what_is_stuck(expiry: Str) {
  expect send("staff", "MISSED") == "OK 1\nada vic"
  expect send("staff", "MISSED ada") == "OK 0"
  expect send("staff", "WALKS") == "OK 1\nvic north {expiry} bo"
  for name in ["byrne", "vic"] {
    expect send(name, "MISSED\nWALKS") == "ERR denied\nERR denied"
  }
}

fn send_links() {
  for link in ["javascript:alert(1)", "bo.jpg", "http://photos.example/bo.jpg", "https://"] {
    expect send("vic", "PHOTO bo {link}") == "ERR bad"
    expect statuses_in(send("byrne", "REQUESTS 1")) == ["2 on_walk"]
  }

  expect send("staff", "DELIVER ada ada.jpg") == "ERR bad"
  expect send("vic", "PHOTO bo https://photos.example/bo.jpg") == "OK 0 clear"
}

fn correct_a_confirmed_stop(tokens: Tokens, expiry: Str) {
  expect send("staff", "GRAVE bo pond 500 Bo Cole") == "OK"
  crash_and_restart(tokens)
  expect send("vic", "ROUTE") == corrected_route(expiry, 590, bo: "70 confirmed")

  // `send` would trim a space from the end.
  expect write_bytes("staff", "WALKS\n", 10s).bytes().utf8_lossy() == "OK 1\nvic north {expiry}\n"
}

fn send_a_second_visitor() {
  way = ask_the_way("wes", "WALK north 900 any")
  expect way.outline() == "north 900 ada"
  expect send("staff", "MISSED") == "OK 1\nada vic"
  expect send("staff", "WALKS vic") == "OK 1\nwes north {way.expiry} ada"
  expect send("wes", "MISSING ada") == "OK 0 clear"
  expect send("staff", "MISSED") == "OK 0"
  expect send("staff", "REFERRED") == "OK 1\nada vic wes"
}

fn paste_an_inscription() {
  expect send("staff", "GRAVE dov pond 60 Dov\u{200f} 1901") == "OK"
  expect send("staff", "GRAVES bo") == "OK 1\ndov pond 60 Dov\u{200f} 1901"
  expect send("staff", "GRAVE dov pond 60 Dov\u{202e} 1901") == "ERR bad"
  expect send("staff", "DELIVER dov https://photos.example/\u{200f}") == "ERR bad"
}

// Returns the tokens of Byrne, Vic and Wes.
fn play_corrections() -> Tokens {
  var tokens: Tokens = Map()
  for (role, name) in [("family", "byrne"), ("visitor", "vic"), ("visitor", "wes")] {
    tokens[name] = enroll(role, name)
  }

  expiry = begin_the_day()
  correct_the_map(expiry)
  see_what_is_stuck(expiry)
  send_links()
  correct_a_confirmed_stop(tokens, expiry)
  send_a_second_visitor()
  paste_an_inscription()
  tokens
}

test "a walk outlasts a day of corrections and a restart, and staff can see where it stands" {
  with_server(() => { _ = play_corrections() })
}

// ## A change of plans
// These steps go on from that day, on the same server.

fn begin_a_longer_walk() {
  for line in [
    "PLACE south gate",
    "PLACE yew junction",
    "PATH hedge chapel pond 180 level",
    "PATH stairs pond north 150 steps",
    "PATH avenue pond south 400 level",
    "PATH mall pond yew 50 level",
    "GRAVE eve chapel 200 Eve Dunn",
    "GRAVE fay pond 60 Fay Dunn",
    "GRAVE gil yew 40 Gil Dunn",
  ] {
    expect send("staff", line) == "OK"
  }

  expect send("byrne", "REQUEST eve\nREQUEST fay\nREQUEST gil") == "OK 3\nOK 4\nOK 5"
  expect ask_the_way("vic", "WALK north 1200 step-free").outline() == "north 1000 gil fay eve"
}

fn go_around_a_closed_path(tokens: Tokens) {
  expect send("staff", "CLOSE lane") == "OK"
  expect send("vic", "ROUTE") == "ERR blocked"
  way = ask_the_way("vic", "REPLAN chapel 960")
  expect way.outline() == "north 960 gil fay eve"
  expect way.legs == [
    "go hedge pond 180 level",
    "go mall yew 50 level",
    "stop gil 40 unfinished Gil Dunn",
    "go mall pond 50 level",
    "stop fay 60 unfinished Fay Dunn",
    "go hedge chapel 180 level",
    "stop eve 200 unfinished Eve Dunn",
    "go ramp north 200 level",
  ]
  expect directions_in(send("vic", "ROUTE")) == way
  crash_and_restart(tokens)
  expect directions_in(send("vic", "ROUTE")) == way
}

// Returns the walk's new expiry.
fn run_late() -> Text {
  way = ask_the_way("vic", "REPLAN yew 700")
  expect way.outline() == "north 690 fay eve"
  expect way.legs == [
    "go mall pond 50 level",
    "stop fay 60 unfinished Fay Dunn",
    "go hedge chapel 180 level",
    "stop eve 200 unfinished Eve Dunn",
    "go ramp north 200 level",
  ]
  expect statuses_in(send("staff", "QUEUE")).has("5 waiting")
  expect send("vic", "MISSING gil") == "ERR no_stop"

  expect send("staff", "PATH hedge chapel pond 190 level") == "OK"
  expect directions_in(send("vic", "ROUTE")).outline() == "north 700 fay eve"
  expect send("staff", "PATH hedge chapel pond 191 level") == "OK"
  expect send("vic", "ROUTE") == "ERR blocked"
  expect send("staff", "PATH hedge chapel pond 180 level") == "OK"
  way.expiry
}

fn be_refused(expiry: Str) {
  way = directions_in(send("vic", "ROUTE"))
  expect way.outline() == "north 690 fay eve" and way.legs.size == 5 and way.expiry == expiry
  expect send("vic", "REPLAN pond 379") == "ERR late 380"
  expect send("vic", "REPLAN nowhere 900") == "ERR no_place"
  expect send("vic", "REPLAN pond 0") == "ERR bad"
  expect directions_in(send("vic", "ROUTE")) == way

  for line in ["REPLAN pond 900", "SKIP eve", "REPORT ramp", "RETRACT ramp"] {
    for name in ["byrne", "staff"] { expect send(name, line) == "ERR denied" }
  }

  for name in ["byrne", "vic"] { expect send(name, "REPORTS") == "ERR denied" }
}

fn hand_a_stop_back(expiry: Str) {
  expect send("vic", "SKIP eve") == "OK 1 clear"
  way = directions_in(send("vic", "ROUTE"))
  expect way.outline() == "north 490 fay" and way.legs.size == 4 and way.expiry == expiry
  expect statuses_in(send("staff", "QUEUE")).has("3 waiting")
  expect send("staff", "MISSED") == "OK 0"
  expect send("vic", "SKIP eve") == "ERR no_stop"
  expect send("vic", "PHOTO fay https://photos.example/fay.jpg") == "OK 0 clear"
  expect send("vic", "SKIP fay") == "ERR confirmed"
}

fn report_a_fallen_tree() {
  expect send("vic", "REPORT ramp\nROUTE") == "OK\nERR blocked"
  expect send("vic", "PATHS").contains("\nramp north chapel 200 level open\n")
  way = ask_the_way("vic", "REPLAN pond 500")
  expect way.outline() == "south 400" and way.legs == ["go avenue south 400 level"]
  expect send("staff", "WALKS").contains("\nvic south {way.expiry}\n")

  wes_way = ask_the_way("wes", "WALK north 600 step-free")
  expect wes_way.outline() == "north 600 eve"
  expect wes_way.legs
    == ["go ramp chapel 200 level", "stop eve 200 unfinished Eve Dunn", "go ramp north 200 level"]
  expect send("wes", "REPORT ramp\nREPORT ramp") == "OK\nOK"
  expect send("staff", "REPORTS") == "OK 1\nramp vic wes"
  expect send("staff", "REPORTS ramp") == "OK 0"
}

fn retract_and_clear_reports(tokens: Tokens) {
  expect send("vic", "REPORT avenue\nREPLAN pond 9000") == "OK\nERR no_way"
  expect send("vic", "RETRACT avenue") == "OK"
  expect directions_in(send("vic", "ROUTE")).outline() == "south 400"
  expect send("vic", "REPORT lane\nREPORT nowhere") == "OK\nERR no_path"

  crash_and_restart(tokens)
  expect send("staff", "REPORTS") == "OK 1\nramp vic wes"
  expect send("vic", "WALK north 2000 step-free") == "ERR nothing"
  expect send("staff", "OPEN ramp\nREPORTS") == "OK\nOK 0"
  expect ask_the_way("vic", "WALK north 2000 step-free").outline() == "north 900 gil"
}

fn leave_by_another_gate() {
  expect send("staff", "GRAVE eve pond 100 Eve Dunn\nPLACE north junction") == "OK\nOK"
  way = ask_the_way("wes", "REPLAN chapel 680")
  expect way.outline() == "south 680 eve"
  expect way.legs
    == ["go hedge pond 180 level", "stop eve 100 unfinished Eve Dunn", "go avenue south 400 level"]
  expect send("byrne", "CANCEL 3") == "OK"
  way_out = ask_the_way("wes", "REPLAN pond 5000")
  expect way_out.outline() == "south 400" and way_out.legs == ["go avenue south 400 level"]
  at_the_gate = ask_the_way("wes", "REPLAN south 1")
  expect at_the_gate.outline() == "south 0" and at_the_gate.legs.is_empty()
  expect send("wes", "END\nREPLAN south 1") == "OK 0\nERR no_walk"
}

fn play_replanning(tokens: Tokens) {
  begin_a_longer_walk()
  go_around_a_closed_path(tokens)
  expiry = run_late()
  be_refused(expiry)
  hand_a_stop_back(expiry)
  report_a_fallen_tree()
  retract_and_clear_reports(tokens)
  leave_by_another_gate()
}

test "visitors change plans, hand a stop back and report paths, through two crashes" {
  with_server(() => {
    tokens = play_corrections()
    play_replanning(tokens)
  })
}

test "an oldest stop that no longer fits makes way for the newer ones" {
  with_server(() => {
    tokens = play_corrections()
    begin_a_longer_walk()
    go_around_a_closed_path(tokens)
    way = ask_the_way("vic", "REPLAN yew 629")
    expect way.outline() == "north 530 gil fay"
    expect way.legs == [
      "stop gil 40 unfinished Gil Dunn",
      "go mall pond 50 level",
      "stop fay 60 unfinished Fay Dunn",
      "go hedge chapel 180 level",
      "go ramp north 200 level",
    ]
    expect statuses_in(send("staff", "QUEUE")).has("3 waiting")
  })
}

// ## Taking back a miss
// These steps go on from that change of plans, on the same server.

fn begin_a_walk_to_the_pond() -> Directions {
  expect send("staff", "PLACE north gate") == "OK"
  expect send("vic", "END") == "OK 1"
  expect send("byrne", "REQUEST eve\nREQUEST dov") == "OK 6\nOK 7"
  way = ask_the_way("vic", "WALK north 1200 step-free")
  expect way.outline() == "north 1060 dov eve gil" and way.legs.size == 9
  way
}

fn expect_no_trace_of_the_miss(way: Directions) {
  expect directions_in(send("vic", "ROUTE")) == way
  expect send("staff", "MISSED") == "OK 0"
  expect statuses_in(send("byrne", "REQUESTS")).has("6 on_walk")
  expect send("staff", "WALKS") == "OK 1\nvic north {way.expiry} dov eve gil"
}

fn take_back_a_miss(tokens: Tokens, way: Directions) {
  expect send("vic", "MISSING eve") == "OK 2 clear"
  expect send("staff", "MISSED") == "OK 1\neve vic"
  expect statuses_in(send("byrne", "REQUESTS")).has("6 waiting")
  expect send("vic", "PHOTO eve https://photos.example/eve.jpg") == "ERR confirmed"
  expect send("vic", "UNDO eve") == "OK 3 clear"
  expect_no_trace_of_the_miss(way)
  crash_and_restart(tokens)
  expect_no_trace_of_the_miss(way)
}

fn have_nothing_to_take_back() {
  expect send("vic", "UNDO eve") == "ERR no_miss"
  expect send("vic", "PHOTO eve https://photos.example/eve.jpg") == "OK 2 clear"
  expect statuses_in(send("byrne", "REQUESTS")).has("6 photographed https://photos.example/eve.jpg")
  expect send("vic", "UNDO eve") == "ERR no_miss"
  expect statuses_in(send("byrne", "REQUESTS")).has("6 photographed https://photos.example/eve.jpg")
  expect send("vic", "UNDO fay\nUNDO nowhere") == "ERR no_stop\nERR no_stop"
  expect send("wes", "UNDO eve") == "ERR no_walk"
  for name in ["byrne", "staff"] { expect send(name, "UNDO eve") == "ERR denied" }
}

fn reopen_a_slower_stop() {
  expect send("vic", "MISSING dov") == "OK 1 clear"
  expect send("staff", "GRAVE dov pond 80 Dov") == "OK"
  expect directions_in(send("vic", "ROUTE")).outline() == "north 1060 dov eve gil"
  expect send("vic", "UNDO dov") == "OK 2 clear"
  expect directions_in(send("vic", "ROUTE")).outline() == "north 1080 dov eve gil"
  expect send("vic", "ROUTE").contains("\nstop dov 80 unfinished Dov\n")
}

fn reopen_a_moved_stop() {
  expect send("vic", "MISSING dov") == "OK 1 clear"
  expect send("staff", "REFERRED") == "OK 1\nada vic wes"
  expect send("staff", "GRAVE dov chapel 80 Dov") == "OK"
  expect directions_in(send("vic", "ROUTE")).outline() == "north 1080 dov eve gil"
  expect send("vic", "UNDO dov\nROUTE") == "OK 2 blocked\nERR blocked"
  expect send("staff", "GRAVE dov pond 60 Dov") == "OK"
  expect directions_in(send("vic", "ROUTE")).outline() == "north 1060 dov eve gil"
}

fn reopen_an_unwanted_stop_on_a_blocked_walk() {
  expect send("vic", "MISSING dov") == "OK 1 clear"
  expect send("byrne", "CANCEL 7") == "OK"
  expect send("staff", "CLOSE mall") == "OK"
  expect send("vic", "UNDO dov") == "OK 2 blocked"
  expect send("staff", "OPEN mall") == "OK"
  expect send("vic", "MISSING dov") == "OK 1 clear"
  expect send("staff", "REQUEUE dov") == "OK"
  expect send("vic", "UNDO dov") == "ERR no_miss"
  expect send("vic", "ROUTE").contains("\nstop dov 60 confirmed Dov\n")
}

fn reopen_the_last_stop() {
  expect send("vic", "MISSING gil\nUNDO gil") == "OK 0 clear\nOK 1 clear"
  expect send("vic", "WALK north 1200 any\nEND") == "ERR walking\nOK 1"
  expect ask_the_way("wes", "WALK north 900 step-free").outline() == "north 900 gil"
  expect send("wes", "MISSING gil") == "OK 0 clear"
  expect send("staff", "MISSED") == "OK 1\ngil wes"
  expect send("staff", "REFERRED") == "OK 1\nada vic wes"
}

fn replan_past_a_miss() {
  expect ask_the_way("wes", "REPLAN yew 600").outline() == "north 430"
  expect send("wes", "UNDO gil") == "ERR no_stop"
  expect send("staff", "MISSED") == "OK 1\ngil wes"
}

fn play_undoing(tokens: Tokens) {
  way = begin_a_walk_to_the_pond()
  take_back_a_miss(tokens, way)
  have_nothing_to_take_back()
  reopen_a_slower_stop()
  reopen_a_moved_stop()
  reopen_an_unwanted_stop_on_a_blocked_walk()
  reopen_the_last_stop()
  replan_past_a_miss()
}

test "a visitor takes back misses, through a crash and corrections to the map" {
  with_server(() => {
    tokens = play_corrections()
    play_replanning(tokens)
    play_undoing(tokens)
  })
}

// ## Wrong photographs, skipped graves and moved stops
// These steps go on from those misses, on the same server.

fn recall_a_photograph(tokens: Tokens) {
  expect send("byrne", "REQUEST dov") == "OK 8"
  expect send("cole", "REQUEST dov") == "OK 9"
  first_asked = send("staff", "QUEUE").lines()[1..].join("\n")
  expect send("staff", "DELIVER dov https://x") == "OK 2"
  expect send("cole", "REQUEST fay") == "OK 10"
  for line in ["RECALL dov https://y", "RECALL dov x", "RECALL fay https://x"] {
    expect send("staff", line) == "OK 0"
  }

  expect send("staff", "RECALL nowhere https://x") == "ERR no_grave"
  for name in ["byrne", "vic"] { expect send(name, "RECALL dov https://x") == "ERR denied" }
  expect send("staff", "RECALL dov https://x\nRECALL dov https://x") == "OK 2\nOK 0"
  expect statuses_in(send("staff", "QUEUE"))
    == ["1 with_staff", "5 waiting", "8 waiting", "9 waiting", "10 waiting"]
  listed = send("staff", "QUEUE")
  expect listed.starts_with("OK 5\n{first_asked}\n")

  crash_and_restart(tokens)
  expect send("staff", "QUEUE") == listed
}

fn recall_from_a_family_that_asked_again() {
  expect send("staff", "DELIVER dov https://x") == "OK 2"
  expect send("cole", "REQUEST dov") == "OK 11"
  expect send("staff", "RECALL dov https://x") == "OK 1"
  expect statuses_in(send("byrne", "REQUESTS")).has("8 waiting")
  expect statuses_in(send("cole", "REQUESTS")).has("9 photographed https://x")

  expect send("staff", "DELIVER dov https://photos.example/dov.jpg") == "OK 2"
  expect send("staff", "RECALL dov https://x") == "OK 1"
  expect statuses_in(send("cole", "REQUESTS")).has("9 waiting")
  expect statuses_in(send("byrne", "REQUESTS")).has("8 photographed https://photos.example/dov.jpg")
  expect statuses_in(send("cole", "REQUESTS")).has("11 photographed https://photos.example/dov.jpg")
  expect send("cole", "CANCEL 9") == "OK"
}

fn walk_past_a_skipped_grave() {
  expect ask_the_way("vic", "WALK north 450 any").outline() == "north 440 gil"
  expect send("vic", "SKIP gil") == "OK 0 clear"
  expect ask_the_way("vic", "WALK north 450 any").outline() == "north 360 fay"
  expect statuses_in(send("staff", "QUEUE")).has("5 waiting")
  expect send("staff", "MISSED") == "OK 1\ngil wes"
}

fn keep_skips_until_the_end(tokens: Tokens) {
  expect ask_the_way("vic", "REPLAN pond 450").outline() == "north 210 fay"
  expect send("vic", "SKIP fay") == "OK 0 clear"
  crash_and_restart(tokens)
  expect send("vic", "WALK north 1200 any") == "ERR nothing"
  expect ask_the_way("wes", "WALK north 450 any").outline() == "north 360 fay"
  expect send("wes", "END") == "OK 1"
  expect send("vic", "END") == "OK 0"
  expect ask_the_way("vic", "WALK north 1200 any").outline() == "north 500 fay gil"
}

const photo_of_fay = "PHOTO fay https://photos.example/fay2.jpg"

fn move_a_stop_and_move_it_back() {
  expect send("staff", "GRAVE fay chapel 60 Fay Dunn") == "OK"
  expect send("vic", "{photo_of_fay}\nMISSING fay") == "ERR moved\nERR moved"
  expect statuses_in(send("cole", "REQUESTS")).has("10 on_walk")
  expect send("staff", "MISSED") == "OK 1\ngil wes"
  expect send("staff", "GRAVE gil yew 45 Gil Dunn, 1910") == "OK"
  expect send("vic", "PHOTO gil https://photos.example/gil.jpg") == "OK 1 blocked"
  expect send("staff", "GRAVE fay pond 60 Fay Dunn") == "OK"
  expect send("vic", "MISSING fay") == "OK 0 clear"
}

fn replan_to_a_moved_stop() {
  expect send("staff", "GRAVE fay chapel 60 Fay Dunn") == "OK"
  expect send("vic", "MISSING fay\nUNDO fay") == "ERR confirmed\nOK 1 blocked"
  expect send("vic", photo_of_fay) == "ERR moved"
  expect ask_the_way("vic", "REPLAN pond 440").outline() == "north 440 fay"
  expect send("vic", photo_of_fay) == "OK 0 clear"
  expect statuses_in(send("cole", "REQUESTS"))
    .has("10 photographed https://photos.example/fay2.jpg")
  expect statuses_in(send("byrne", "REQUESTS")).has("4 photographed https://photos.example/fay.jpg")
}

fn recall_during_a_walk() {
  expect send("cole", "REQUEST eve") == "OK 12"
  expect ask_the_way("vic", "WALK north 450 any").outline() == "north 400 eve"
  expect send("staff", "RECALL eve https://photos.example/eve.jpg") == "OK 1"
  expect statuses_in(send("staff", "QUEUE")) == ["1 with_staff", "6 on_walk", "12 on_walk"]
  expect send("staff", "GRAVE eve yew 100 Eve Dunn") == "OK"
  expect send("vic", "SKIP eve") == "OK 0 clear"
  expect statuses_in(send("staff", "QUEUE")) == ["1 with_staff", "6 waiting", "12 waiting"]
}

fn revoke_a_member_of_staff() {
  expect send("staff", "REVOKE sam") == "ERR no_account"
  token = enroll("visitor", "sam")
  expect send("staff", "REVOKE sam") == "OK still_staff"
  expect not signs_in(token) and signs_in(staff_token)
  expect send("staff", "REVOKE wes") == "OK"
}

fn play_mistakes(edit tokens: Tokens) {
  tokens["cole"] = enroll("family", "cole")
  recall_a_photograph(tokens)
  recall_from_a_family_that_asked_again()
  walk_past_a_skipped_grave()
  keep_skips_until_the_end(tokens)
  move_a_stop_and_move_it_back()
  replan_to_a_moved_stop()
  recall_during_a_walk()
  revoke_a_member_of_staff()
  _ = tokens.swap_remove("wes")
}

test "photographs are recalled, and stops are skipped and moved, through two crashes" {
  with_server(() => {
    var tokens = play_corrections()
    play_replanning(tokens)
    play_undoing(tokens)
    play_mistakes(edit tokens)
  })
}
