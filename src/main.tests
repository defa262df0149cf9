// These tests run the real main on a simulated network, disk and clock.
import tasks
import time
import server/scenarios {
  becomes_true, checkpoint, close, kill, move_clock, power_loss, set_disk_fault, start, wait,
  write_bytes, write_file,
}
import ./helpers { small_map }
import ./reading { Directions, directions_in, statuses_in }

with scenarios

pub const staff_token = "0123456789abcdef0123456789abcdef"

// Runs `scenario` with Sam signed in on the connection "staff". Each of `other_staff` is a name and
// a token, with a colon between them.
pub fn with_server(scenario: fn(), other_staff: List<Text> = []) {
  tokens = "STAFF_TOKENS={(["sam:{staff_token}"] + other_staff).join(",")}"
  scenarios.run(main, settings: ["--listen", "127.0.0.1:8090", tokens], () => {
    expect send("staff", "LOGIN {staff_token}") == "OK staff sam"
    scenario()
  })
}

// Sends a line on the named connection, which stays open. Returns the reply, which is empty if
// there wasn't one.
pub fn send(connection: Str, line: Str) -> Text {
  write_bytes(connection, "{line}\n", 10s).bytes().utf8_lossy().trim_end()
}

pub fn log_in(connection: Str, token: Str) {
  expect send(connection, "LOGIN {token}").starts_with("OK ")
}

// Enrolls someone, and signs them in on a connection with their name. Returns their token.
pub fn enroll(role: Str, name: Str) -> Text {
  token: Text = send("staff", "ENROLL {role} {name}").trim_prefix("OK ")
  expect send(name, "LOGIN {token}") == "OK {role} {name}"
  token
}

// The tokens of the families and visitors who are signed in, by name.
pub type Tokens = Map<Text, Text>

// Kills the server and starts it again. Everyone signs back in, with the token that they had.
pub fn crash_and_restart(tokens: Tokens) {
  kill()
  start([])
  close("staff")
  log_in("staff", staff_token)
  for name, token in tokens {
    close(name)
    log_in(name, token)
  }
}

pub fn expect_last_reply(connection: Str, lines: Str, expected: Str) {
  reply = write_bytes(connection, "{lines}\n", 1s)
  expect reply.bytes().utf8_lossy() == "{expected}\n"
  expect reply.is_closed()
}

pub fn signs_in(token: Str) -> Bool {
  reply = send("probe", "LOGIN {token}")
  close("probe")
  expect reply == "ERR login" or reply.starts_with("OK ")
  reply != "ERR login"
}

// Loads the small map, and has the family Cole ask for these graves. Returns their token.
pub fn request_graves(graves: [Str]) -> Text {
  for line in small_map { expect send("staff", line) == "OK" }
  token = enroll("family", "cole")
  for i, grave in graves { expect send("cole", "REQUEST {grave}") == "OK {i + 1}" }
  token
}

// Asks on a new connection, and returns the id and the status of each of the family's requests.
pub fn statuses(token: Str) -> List<Text> {
  log_in("statuses", token)
  reply = send("statuses", "REQUESTS")
  close("statuses")
  statuses_in(reply)
}

// Sends a WALK or a REPLAN, and checks that the walk expires the line's seconds and an hour from
// now.
pub fn ask_the_way(visitor: Str, line: Str) -> Directions {
  seconds = line.words().get(2)?.to_int() else panic("the line has no time")
  before = Moment.from_ms(checkpoint().at)
  way = directions_in(send(visitor, line))
  expiry = time.parse(way.expiry) else panic("it's a time")
  expect before <= expiry - Duration.from_seconds(seconds) - 1h <= Moment.from_ms(checkpoint().at)
  way
}

test "a walk outlasts its connection, and expires an hour after its time is up" {
  with_server(() => {
    cole = request_graves(["ada", "ben"])
    vic = enroll("visitor", "vic")
    expect send("vic", "WALK north 1800 any").starts_with("OK 7\n")
    close("vic")

    move_clock(89m)
    wait(5s)
    log_in("vic", vic)
    expect send("vic", "PHOTO ada https://x.test/ada") == "OK 1 clear"
    expect statuses(cole) == ["1 photographed https://x.test/ada", "2 on_walk"]

    wait(1m)
    expect statuses(cole) == ["1 photographed https://x.test/ada", "2 waiting"]
    expect send("vic", "PHOTO ben https://x.test/ben") == "ERR no_walk"
  })
}

test "a walk can't be changed after its expiry, even before it's cleared away" {
  with_server(() => {
    cole = request_graves(["ada"])
    _ = enroll("visitor", "vic")
    expect send("vic", "WALK north 1800 any").starts_with("OK 4\n")

    move_clock(91m)
    line = each("PHOTO ada https://x.test/ada", "MISSING ada", "SKIP ada", "REPLAN north 900")
    expect send("vic", line) == "ERR no_walk"
    wait(1m)
    expect statuses(cole) == ["1 waiting"]
  })
}

test "a miss can be taken back until the walk expires, and that doesn't put the expiry off" {
  with_server(() => {
    cole = request_graves(["ada", "ben"])
    _ = enroll("visitor", "vic")
    expect send("vic", "WALK north 1800 any").starts_with("OK 7\n")
    expect send("vic", "MISSING ada\nMISSING ben") == "OK 1 clear\nOK 0 clear"

    move_clock(89m)
    expect send("vic", "UNDO ada") == "OK 1 clear"
    move_clock(2m)
    expect send("vic", "UNDO ben") == "ERR no_walk"
    wait(1m)
    expect statuses(cole) == ["1 waiting", "2 waiting"]
    expect send("staff", "MISSED") == "OK 1\nben vic"
  })
}

test "a walk that's replanned expires an hour after its new time is up, sooner or later" {
  with_server(() => {
    cole = request_graves(["ada"])
    _ = enroll("visitor", "vic")
    expect send("vic", "WALK north 7200 any").starts_with("OK 4\n")
    move_clock(1h)
    seconds = each(600, 14_400)
    expect send("vic", "REPLAN chapel {seconds}").starts_with("OK 3\n")

    move_clock(Duration.from_seconds(seconds) + 59m)
    wait(5s)
    expect statuses(cole) == ["1 on_walk"]
    wait(1m)
    expect statuses(cole) == ["1 waiting"]
  })
}

test "a skip counts until the visitor's current walk expires, and not the one that it was on" {
  with_server(() => {
    _ = request_graves(["ada"])
    _ = enroll("visitor", "vic")
    expect send("vic", "WALK north 220 any\nSKIP ada").ends_with("\nOK 0 clear")
    expect send("cole", "REQUEST cy") == "OK 2"
    expect send("vic", "WALK north 7200 any\nMISSING cy").ends_with("\nOK 0 clear")

    move_clock(179m)
    wait(5s)
    expect send("vic", "WALK north 220 any") == "ERR nothing"
    wait(1m)
    expect send("vic", "WALK north 220 any").contains("\nstop ada ")
  })
}

test "staff see an expired walk for as long as it holds its stops" {
  with_server(() => {
    _ = request_graves(["ada"])
    _ = enroll("visitor", "vic")
    expect send("vic", "WALK north 1800 any").starts_with("OK 4\n")
    listed = send("staff", "WALKS")
    expect listed.starts_with("OK 1\nvic north ") and listed.ends_with(" ada")

    set_disk_fault(:full)
    move_clock(91m)
    wait(10s)
    expect send("staff", "WALKS") == listed
    set_disk_fault(:ok)
    expect becomes_true(5m, () => send("staff", "WALKS") == "OK 0")
  })
}

test "a walk that has been replaced doesn't take the new one with it when its time is up" {
  with_server(() => {
    cole = request_graves(["ada"])
    _ = enroll("visitor", "vic")
    expect send("vic", "WALK north 1800 any").starts_with("OK 4\n")
    expect send("vic", "PHOTO ada https://x.test/ada") == "OK 0 clear"
    expect send("cole", "REQUEST ben") == "OK 2"

    // The first walk is due, so the job that removes it races with the second.
    move_clock(91m)
    reply = simulate(only: [], () => send("vic", "WALK north 1800 any"))
    expect reply.contains("stop ben ")
    wait(1m)
    expect statuses(cole) == ["1 photographed https://x.test/ada", "2 on_walk"]
  })
}

test "a walk that ran out while the server was down expires when it starts" {
  with_server(() => {
    cole = request_graves(["ada"])
    _ = enroll("visitor", "vic")
    expect send("vic", "WALK north 1800 any").starts_with("OK 4\n")

    kill()
    move_clock(2h)
    start([])
    wait(5s)
    expect statuses(cole) == ["1 waiting"]
  })
}

test "a visitor can ask for 20 walks a minute" {
  with_server(() => {
    _ = request_graves([])
    for visitor in ["vic", "wes"] { _ = enroll("visitor", visitor) }
    for _ in 0..20 { expect send("vic", "WALK north 1800 any") == "ERR nothing" }
    expect send("vic", "WALK north 1800 any") == "ERR busy"
    expect send("wes", "WALK north 1800 any") == "ERR nothing"

    wait(2m)
    expect send("vic", "WALK north 1800 any") == "ERR nothing"
  })
}

test "REPLAN counts among those 20" {
  with_server(() => {
    _ = request_graves(["ada"])
    _ = enroll("visitor", "vic")
    expect send("vic", "WALK north 1800 any").starts_with("OK 4\n")
    for _ in 0..19 { expect send("vic", "REPLAN chapel 1") == "ERR late 60" }
    expect send("vic", "REPLAN chapel 900\nWALK north 900 any") == "ERR busy\nERR busy"
  })
}

test "UNDO doesn't count among those 20" {
  with_server(() => {
    _ = request_graves(["ada"])
    _ = enroll("visitor", "vic")
    expect send("vic", "WALK north 1800 any").starts_with("OK 4\n")
    for _ in 0..30 {
      expect send("vic", "MISSING ada\nUNDO ada") == "OK 0 clear\nOK 1 clear"
    }

    for _ in 0..19 { expect send("vic", "WALK north 1800 any") == "ERR walking" }
    expect send("vic", "MISSING ada\nWALK north 1800 any\nUNDO ada")
      == "OK 0 clear\nERR busy\nOK 1 clear"
  })
}

test "a family's WALK is denied, however often it's sent" {
  with_server(() => {
    _ = request_graves([])
    for _ in 0..21 { expect send("cole", "WALK north 1800 any") == "ERR denied" }
  })
}

// ## A day of corrections
// These steps run in order on one server.

// Returns the walk's expiry.
fn begin_the_day() -> Text {
  for line in [
    "PLACE north gate",
    "PLACE chapel junction",
    "PLACE pond junction",
    "PATH ramp north chapel 200 level",
    "PATH lane chapel pond 100 level",
    "GRAVE ada chapel 120 Ada Byrne",
    "GRAVE bo chapel 60 Bo Cole",
  ] {
    expect send("staff", line) == "OK"
  }

  expect send("byrne", "REQUEST ada\nREQUEST bo") == "OK 1\nOK 2"
  way = ask_the_way("vic", "WALK north 600 any")
  expect way.outline() == "north 580 bo ada"
  way.expiry
}

// Vic's directions, once Ada's grave has been missed.
fn corrected_route(expiry: Str, total: Int, ramp: Int = 200, bo: Str = "60 unfinished") -> Text {
  """
    OK 5
    walk north {total} {expiry}
    go ramp chapel {ramp} level
    stop bo {bo} Bo Cole
    stop ada 120 confirmed Ada Byrne, by the pond
    go ramp north {ramp} level
    """
}

fn correct_the_map(expiry: Str) {
  expect send("vic", "MISSING ada") == "OK 1 clear"
  corrections: List<(Text, Text)> = [
    ("GRAVE ada pond 300 Ada Byrne, by the pond", corrected_route(expiry, 580)),
    ("PATH ramp north chapel 199 level", corrected_route(expiry, 578, ramp: 199)),
    ("PATH ramp north chapel 210 level", corrected_route(expiry, 600, ramp: 210)),
    ("PATH ramp north chapel 211 level", "ERR blocked"),
    ("PATH ramp north chapel 200 level", corrected_route(expiry, 580)),
    ("GRAVE bo chapel 81 Bo Cole", "ERR blocked"),
    ("GRAVE bo pond 60 Bo Cole", "ERR blocked"),
    ("GRAVE bo chapel 70 Bo Cole", corrected_route(expiry, 590, bo: "70 unfinished")),
    ("CLOSE ramp", "ERR blocked"),
    ("OPEN ramp", corrected_route(expiry, 590, bo: "70 unfinished")),
  ]
  for (correction, reply) in corrections {
    expect send("staff", correction) == "OK"
    expect send("vic", "ROUTE") == reply
  }
}

fn see_what_is_stuck(expiry: Str) {
  expect send("staff", "MISSED") == "OK 1\nada vic"
  expect send("staff", "MISSED ada") == "OK 0"
  expect send("staff", "WALKS") == "OK 1\nvic north {expiry} bo"
  for name in ["byrne", "vic"] {
    expect send(name, "MISSED\nWALKS") == "ERR denied\nERR denied"
  }
}

fn send_links() {
  for link in ["javascript:alert(1)", "bo.jpg", "http://photos.example/bo.jpg", "https://"] {
    expect send("vic", "PHOTO bo {link}") == "ERR bad"
    expect statuses_in(send("byrne", "REQUESTS 1")) == ["2 on_walk"]
  }

  expect send("staff", "DELIVER ada ada.jpg") == "ERR bad"
  expect send("vic", "PHOTO bo https://photos.example/bo.jpg") == "OK 0 clear"
}

fn correct_a_confirmed_stop(tokens: Tokens, expiry: Str) {
  expect send("staff", "GRAVE bo pond 500 Bo Cole") == "OK"
  crash_and_restart(tokens)
  expect send("vic", "ROUTE") == corrected_route(expiry, 590, bo: "70 confirmed")

  // `send` would trim a space from the end.
  expect write_bytes("staff", "WALKS\n", 10s).bytes().utf8_lossy() == "OK 1\nvic north {expiry}\n"
}

fn send_a_second_visitor() {
  way = ask_the_way("wes", "WALK north 900 any")
  expect way.outline() == "north 900 ada"
  expect send("staff", "MISSED") == "OK 1\nada vic"
  expect send("staff", "WALKS vic") == "OK 1\nwes north {way.expiry} ada"
  expect send("wes", "MISSING ada") == "OK 0 clear"
  expect send("staff", "MISSED") == "OK 0"
  expect send("staff", "REFERRED") == "OK 1\nada vic wes"
}

fn paste_an_inscription() {
  expect send("staff", "GRAVE dov pond 60 Dov\u{200f} 1901") == "OK"
  expect send("staff", "GRAVES bo") == "OK 1\ndov pond 60 Dov\u{200f} 1901"
  expect send("staff", "GRAVE dov pond 60 Dov\u{202e} 1901") == "ERR bad"
  expect send("staff", "DELIVER dov https://photos.example/\u{200f}") == "ERR bad"
}

// Returns the tokens of Byrne, Vic and Wes.
fn play_corrections() -> Tokens {
  var tokens: Tokens = Map()
  for (role, name) in [("family", "byrne"), ("visitor", "vic"), ("visitor", "wes")] {
    tokens[name] = enroll(role, name)
  }

  expiry = begin_the_day()
  correct_the_map(expiry)
  see_what_is_stuck(expiry)
  send_links()
  correct_a_confirmed_stop(tokens, expiry)
  send_a_second_visitor()
  paste_an_inscription()
  tokens
}

test "a walk outlasts a day of corrections and a restart, and staff can see where it stands" {
  with_server(() => { _ = play_corrections() })
}

// ## A change of plans
// These steps go on from that day, on the same server.

fn begin_a_longer_walk() {
  for line in [
    "PLACE south gate",
    "PLACE yew junction",
    "PATH hedge chapel pond 180 level",
    "PATH stairs pond north 150 steps",
    "PATH avenue pond south 400 level",
    "PATH mall pond yew 50 level",
    "GRAVE eve chapel 200 Eve Dunn",
    "GRAVE fay pond 60 Fay Dunn",
    "GRAVE gil yew 40 Gil Dunn",
  ] {
    expect send("staff", line) == "OK"
  }

  expect send("byrne", "REQUEST eve\nREQUEST fay\nREQUEST gil") == "OK 3\nOK 4\nOK 5"
  expect ask_the_way("vic", "WALK north 1200 step-free").outline() == "north 1000 gil fay eve"
}

fn go_around_a_closed_path(tokens: Tokens) {
  expect send("staff", "CLOSE lane") == "OK"
  expect send("vic", "ROUTE") == "ERR blocked"
  way = ask_the_way("vic", "REPLAN chapel 960")
  expect way.outline() == "north 960 gil fay eve"
  expect way.legs == [
    "go hedge pond 180 level",
    "go mall yew 50 level",
    "stop gil 40 unfinished Gil Dunn",
    "go mall pond 50 level",
    "stop fay 60 unfinished Fay Dunn",
    "go hedge chapel 180 level",
    "stop eve 200 unfinished Eve Dunn",
    "go ramp north 200 level",
  ]
  expect directions_in(send("vic", "ROUTE")) == way
  crash_and_restart(tokens)
  expect directions_in(send("vic", "ROUTE")) == way
}

// Returns the walk's new expiry.
fn run_late() -> Text {
  way = ask_the_way("vic", "REPLAN yew 700")
  expect way.outline() == "north 690 fay eve"
  expect way.legs == [
    "go mall pond 50 level",
    "stop fay 60 unfinished Fay Dunn",
    "go hedge chapel 180 level",
    "stop eve 200 unfinished Eve Dunn",
    "go ramp north 200 level",
  ]
  expect statuses_in(send("staff", "QUEUE")).has("5 waiting")
  expect send("vic", "MISSING gil") == "ERR no_stop"

  expect send("staff", "PATH hedge chapel pond 190 level") == "OK"
  expect directions_in(send("vic", "ROUTE")).outline() == "north 700 fay eve"
  expect send("staff", "PATH hedge chapel pond 191 level") == "OK"
  expect send("vic", "ROUTE") == "ERR blocked"
  expect send("staff", "PATH hedge chapel pond 180 level") == "OK"
  way.expiry
}

fn be_refused(expiry: Str) {
  way = directions_in(send("vic", "ROUTE"))
  expect way.outline() == "north 690 fay eve" and way.legs.size == 5 and way.expiry == expiry
  expect send("vic", "REPLAN pond 379") == "ERR late 380"
  expect send("vic", "REPLAN nowhere 900") == "ERR no_place"
  expect send("vic", "REPLAN pond 0") == "ERR bad"
  expect directions_in(send("vic", "ROUTE")) == way

  for line in ["REPLAN pond 900", "SKIP eve", "REPORT ramp", "RETRACT ramp"] {
    for name in ["byrne", "staff"] { expect send(name, line) == "ERR denied" }
  }

  for name in ["byrne", "vic"] { expect send(name, "REPORTS") == "ERR denied" }
}

fn hand_a_stop_back(expiry: Str) {
  expect send("vic", "SKIP eve") == "OK 1 clear"
  way = directions_in(send("vic", "ROUTE"))
  expect way.outline() == "north 490 fay" and way.legs.size == 4 and way.expiry == expiry
  expect statuses_in(send("staff", "QUEUE")).has("3 waiting")
  expect send("staff", "MISSED") == "OK 0"
  expect send("vic", "SKIP eve") == "ERR no_stop"
  expect send("vic", "PHOTO fay https://photos.example/fay.jpg") == "OK 0 clear"
  expect send("vic", "SKIP fay") == "ERR confirmed"
}

fn report_a_fallen_tree() {
  expect send("vic", "REPORT ramp\nROUTE") == "OK\nERR blocked"
  expect send("vic", "PATHS").contains("\nramp north chapel 200 level open\n")
  way = ask_the_way("vic", "REPLAN pond 500")
  expect way.outline() == "south 400" and way.legs == ["go avenue south 400 level"]
  expect send("staff", "WALKS").contains("\nvic south {way.expiry}\n")

  wes_way = ask_the_way("wes", "WALK north 600 step-free")
  expect wes_way.outline() == "north 600 eve"
  expect wes_way.legs
    == ["go ramp chapel 200 level", "stop eve 200 unfinished Eve Dunn", "go ramp north 200 level"]
  expect send("wes", "REPORT ramp\nREPORT ramp") == "OK\nOK"
  expect send("staff", "REPORTS") == "OK 1\nramp vic wes"
  expect send("staff", "REPORTS ramp") == "OK 0"
}

fn retract_and_clear_reports(tokens: Tokens) {
  expect send("vic", "REPORT avenue\nREPLAN pond 9000") == "OK\nERR no_way"
  expect send("vic", "RETRACT avenue") == "OK"
  expect directions_in(send("vic", "ROUTE")).outline() == "south 400"
  expect send("vic", "REPORT lane\nREPORT nowhere") == "OK\nERR no_path"

  crash_and_restart(tokens)
  expect send("staff", "REPORTS") == "OK 1\nramp vic wes"
  expect send("vic", "WALK north 2000 step-free") == "ERR nothing"
  expect send("staff", "OPEN ramp\nREPORTS") == "OK\nOK 0"
  expect ask_the_way("vic", "WALK north 2000 step-free").outline() == "north 900 gil"
}

fn leave_by_another_gate() {
  expect send("staff", "GRAVE eve pond 100 Eve Dunn\nPLACE north junction") == "OK\nOK"
  way = ask_the_way("wes", "REPLAN chapel 680")
  expect way.outline() == "south 680 eve"
  expect way.legs
    == ["go hedge pond 180 level", "stop eve 100 unfinished Eve Dunn", "go avenue south 400 level"]
  expect send("byrne", "CANCEL 3") == "OK"
  way_out = ask_the_way("wes", "REPLAN pond 5000")
  expect way_out.outline() == "south 400" and way_out.legs == ["go avenue south 400 level"]
  at_the_gate = ask_the_way("wes", "REPLAN south 1")
  expect at_the_gate.outline() == "south 0" and at_the_gate.legs.is_empty()
  expect send("wes", "END\nREPLAN south 1") == "OK 0\nERR no_walk"
}

fn play_replanning(tokens: Tokens) {
  begin_a_longer_walk()
  go_around_a_closed_path(tokens)
  expiry = run_late()
  be_refused(expiry)
  hand_a_stop_back(expiry)
  report_a_fallen_tree()
  retract_and_clear_reports(tokens)
  leave_by_another_gate()
}

test "visitors change plans, hand a stop back and report paths, through two crashes" {
  with_server(() => {
    tokens = play_corrections()
    play_replanning(tokens)
  })
}

test "an oldest stop that no longer fits makes way for the newer ones" {
  with_server(() => {
    tokens = play_corrections()
    begin_a_longer_walk()
    go_around_a_closed_path(tokens)
    way = ask_the_way("vic", "REPLAN yew 629")
    expect way.outline() == "north 530 gil fay"
    expect way.legs == [
      "stop gil 40 unfinished Gil Dunn",
      "go mall pond 50 level",
      "stop fay 60 unfinished Fay Dunn",
      "go hedge chapel 180 level",
      "go ramp north 200 level",
    ]
    expect statuses_in(send("staff", "QUEUE")).has("3 waiting")
  })
}

// ## Taking back a miss
// These steps go on from that change of plans, on the same server.

fn begin_a_walk_to_the_pond() -> Directions {
  expect send("staff", "PLACE north gate") == "OK"
  expect send("vic", "END") == "OK 1"
  expect send("byrne", "REQUEST eve\nREQUEST dov") == "OK 6\nOK 7"
  way = ask_the_way("vic", "WALK north 1200 step-free")
  expect way.outline() == "north 1060 dov eve gil" and way.legs.size == 9
  way
}

fn expect_no_trace_of_the_miss(way: Directions) {
  expect directions_in(send("vic", "ROUTE")) == way
  expect send("staff", "MISSED") == "OK 0"
  expect statuses_in(send("byrne", "REQUESTS")).has("6 on_walk")
  expect send("staff", "WALKS") == "OK 1\nvic north {way.expiry} dov eve gil"
}

fn take_back_a_miss(tokens: Tokens, way: Directions) {
  expect send("vic", "MISSING eve") == "OK 2 clear"
  expect send("staff", "MISSED") == "OK 1\neve vic"
  expect statuses_in(send("byrne", "REQUESTS")).has("6 waiting")
  expect send("vic", "PHOTO eve https://photos.example/eve.jpg") == "ERR confirmed"
  expect send("vic", "UNDO eve") == "OK 3 clear"
  expect_no_trace_of_the_miss(way)
  crash_and_restart(tokens)
  expect_no_trace_of_the_miss(way)
}

fn have_nothing_to_take_back() {
  expect send("vic", "UNDO eve") == "ERR no_miss"
  expect send("vic", "PHOTO eve https://photos.example/eve.jpg") == "OK 2 clear"
  expect statuses_in(send("byrne", "REQUESTS")).has("6 photographed https://photos.example/eve.jpg")
  expect send("vic", "UNDO eve") == "ERR no_miss"
  expect statuses_in(send("byrne", "REQUESTS")).has("6 photographed https://photos.example/eve.jpg")
  expect send("vic", "UNDO fay\nUNDO nowhere") == "ERR no_stop\nERR no_stop"
  expect send("wes", "UNDO eve") == "ERR no_walk"
  for name in ["byrne", "staff"] { expect send(name, "UNDO eve") == "ERR denied" }
}

fn reopen_a_slower_stop() {
  expect send("vic", "MISSING dov") == "OK 1 clear"
  expect send("staff", "GRAVE dov pond 80 Dov") == "OK"
  expect directions_in(send("vic", "ROUTE")).outline() == "north 1060 dov eve gil"
  expect send("vic", "UNDO dov") == "OK 2 clear"
  expect directions_in(send("vic", "ROUTE")).outline() == "north 1080 dov eve gil"
  expect send("vic", "ROUTE").contains("\nstop dov 80 unfinished Dov\n")
}

fn reopen_a_moved_stop() {
  expect send("vic", "MISSING dov") == "OK 1 clear"
  expect send("staff", "REFERRED") == "OK 1\nada vic wes"
  expect send("staff", "GRAVE dov chapel 80 Dov") == "OK"
  expect directions_in(send("vic", "ROUTE")).outline() == "north 1080 dov eve gil"
  expect send("vic", "UNDO dov\nROUTE") == "OK 2 blocked\nERR blocked"
  expect send("staff", "GRAVE dov pond 60 Dov") == "OK"
  expect directions_in(send("vic", "ROUTE")).outline() == "north 1060 dov eve gil"
}

fn reopen_an_unwanted_stop_on_a_blocked_walk() {
  expect send("vic", "MISSING dov") == "OK 1 clear"
  expect send("byrne", "CANCEL 7") == "OK"
  expect send("staff", "CLOSE mall") == "OK"
  expect send("vic", "UNDO dov") == "OK 2 blocked"
  expect send("staff", "OPEN mall") == "OK"
  expect send("vic", "MISSING dov") == "OK 1 clear"
  expect send("staff", "REQUEUE dov") == "OK"
  expect send("vic", "UNDO dov") == "ERR no_miss"
  expect send("vic", "ROUTE").contains("\nstop dov 60 confirmed Dov\n")
}

fn reopen_the_last_stop() {
  expect send("vic", "MISSING gil\nUNDO gil") == "OK 0 clear\nOK 1 clear"
  expect send("vic", "WALK north 1200 any\nEND") == "ERR walking\nOK 1"
  expect ask_the_way("wes", "WALK north 900 step-free").outline() == "north 900 gil"
  expect send("wes", "MISSING gil") == "OK 0 clear"
  expect send("staff", "MISSED") == "OK 1\ngil wes"
  expect send("staff", "REFERRED") == "OK 1\nada vic wes"
}

fn replan_past_a_miss() {
  expect ask_the_way("wes", "REPLAN yew 600").outline() == "north 430"
  expect send("wes", "UNDO gil") == "ERR no_stop"
  expect send("staff", "MISSED") == "OK 1\ngil wes"
}

fn play_undoing(tokens: Tokens) {
  way = begin_a_walk_to_the_pond()
  take_back_a_miss(tokens, way)
  have_nothing_to_take_back()
  reopen_a_slower_stop()
  reopen_a_moved_stop()
  reopen_an_unwanted_stop_on_a_blocked_walk()
  reopen_the_last_stop()
  replan_past_a_miss()
}

test "a visitor takes back misses, through a crash and corrections to the map" {
  with_server(() => {
    tokens = play_corrections()
    play_replanning(tokens)
    play_undoing(tokens)
  })
}

// ## Wrong photographs, skipped graves and moved stops
// These steps go on from those misses, on the same server.

fn recall_a_photograph(tokens: Tokens) {
  expect send("byrne", "REQUEST dov") == "OK 8"
  expect send("cole", "REQUEST dov") == "OK 9"
  first_asked = send("staff", "QUEUE").lines()[1..].join("\n")
  expect send("staff", "DELIVER dov https://x") == "OK 2"
  expect send("cole", "REQUEST fay") == "OK 10"
  for line in ["RECALL dov https://y", "RECALL dov x", "RECALL fay https://x"] {
    expect send("staff", line) == "OK 0"
  }

  expect send("staff", "RECALL nowhere https://x") == "ERR no_grave"
  for name in ["byrne", "vic"] { expect send(name, "RECALL dov https://x") == "ERR denied" }
  expect send("staff", "RECALL dov https://x\nRECALL dov https://x") == "OK 2\nOK 0"
  expect statuses_in(send("staff", "QUEUE"))
    == ["1 with_staff", "5 waiting", "8 waiting", "9 waiting", "10 waiting"]
  listed = send("staff", "QUEUE")
  expect listed.starts_with("OK 5\n{first_asked}\n")

  crash_and_restart(tokens)
  expect send("staff", "QUEUE") == listed
}

fn recall_from_a_family_that_asked_again() {
  expect send("staff", "DELIVER dov https://x") == "OK 2"
  expect send("cole", "REQUEST dov") == "OK 11"
  expect send("staff", "RECALL dov https://x") == "OK 1"
  expect statuses_in(send("byrne", "REQUESTS")).has("8 waiting")
  expect statuses_in(send("cole", "REQUESTS")).has("9 photographed https://x")

  expect send("staff", "DELIVER dov https://photos.example/dov.jpg") == "OK 2"
  expect send("staff", "RECALL dov https://x") == "OK 1"
  expect statuses_in(send("cole", "REQUESTS")).has("9 waiting")
  expect statuses_in(send("byrne", "REQUESTS")).has("8 photographed https://photos.example/dov.jpg")
  expect statuses_in(send("cole", "REQUESTS")).has("11 photographed https://photos.example/dov.jpg")
  expect send("cole", "CANCEL 9") == "OK"
}

fn walk_past_a_skipped_grave() {
  expect ask_the_way("vic", "WALK north 450 any").outline() == "north 440 gil"
  expect send("vic", "SKIP gil") == "OK 0 clear"
  expect ask_the_way("vic", "WALK north 450 any").outline() == "north 360 fay"
  expect statuses_in(send("staff", "QUEUE")).has("5 waiting")
  expect send("staff", "MISSED") == "OK 1\ngil wes"
}

fn keep_skips_until_the_end(tokens: Tokens) {
  expect ask_the_way("vic", "REPLAN pond 450").outline() == "north 210 fay"
  expect send("vic", "SKIP fay") == "OK 0 clear"
  crash_and_restart(tokens)
  expect send("vic", "WALK north 1200 any") == "ERR nothing"
  expect ask_the_way("wes", "WALK north 450 any").outline() == "north 360 fay"
  expect send("wes", "END") == "OK 1"
  expect send("vic", "END") == "OK 0"
  expect ask_the_way("vic", "WALK north 1200 any").outline() == "north 500 fay gil"
}

const photo_of_fay = "PHOTO fay https://photos.example/fay2.jpg"

fn move_a_stop_and_move_it_back() {
  expect send("staff", "GRAVE fay chapel 60 Fay Dunn") == "OK"
  expect send("vic", "{photo_of_fay}\nMISSING fay") == "ERR moved\nERR moved"
  expect statuses_in(send("cole", "REQUESTS")).has("10 on_walk")
  expect send("staff", "MISSED") == "OK 1\ngil wes"
  expect send("staff", "GRAVE gil yew 45 Gil Dunn, 1910") == "OK"
  expect send("vic", "PHOTO gil https://photos.example/gil.jpg") == "OK 1 blocked"
  expect send("staff", "GRAVE fay pond 60 Fay Dunn") == "OK"
  expect send("vic", "MISSING fay") == "OK 0 clear"
}

fn replan_to_a_moved_stop() {
  expect send("staff", "GRAVE fay chapel 60 Fay Dunn") == "OK"
  expect send("vic", "MISSING fay\nUNDO fay") == "ERR confirmed\nOK 1 blocked"
  expect send("vic", photo_of_fay) == "ERR moved"
  expect ask_the_way("vic", "REPLAN pond 440").outline() == "north 440 fay"
  expect send("vic", photo_of_fay) == "OK 0 clear"
  expect statuses_in(send("cole", "REQUESTS"))
    .has("10 photographed https://photos.example/fay2.jpg")
  expect statuses_in(send("byrne", "REQUESTS")).has("4 photographed https://photos.example/fay.jpg")
}

fn recall_during_a_walk() {
  expect send("cole", "REQUEST eve") == "OK 12"
  expect ask_the_way("vic", "WALK north 450 any").outline() == "north 400 eve"
  expect send("staff", "RECALL eve https://photos.example/eve.jpg") == "OK 1"
  expect statuses_in(send("staff", "QUEUE")) == ["1 with_staff", "6 on_walk", "12 on_walk"]
  expect send("staff", "GRAVE eve yew 100 Eve Dunn") == "OK"
  expect send("vic", "SKIP eve") == "OK 0 clear"
  expect statuses_in(send("staff", "QUEUE")) == ["1 with_staff", "6 waiting", "12 waiting"]
}

fn revoke_a_member_of_staff() {
  expect send("staff", "REVOKE sam") == "ERR no_account"
  token = enroll("visitor", "sam")
  expect send("staff", "REVOKE sam") == "OK still_staff"
  expect not signs_in(token) and signs_in(staff_token)
  expect send("staff", "REVOKE wes") == "OK"
}

fn play_mistakes(edit tokens: Tokens) {
  tokens["cole"] = enroll("family", "cole")
  recall_a_photograph(tokens)
  recall_from_a_family_that_asked_again()
  walk_past_a_skipped_grave()
  keep_skips_until_the_end(tokens)
  move_a_stop_and_move_it_back()
  replan_to_a_moved_stop()
  recall_during_a_walk()
  revoke_a_member_of_staff()
  _ = tokens.swap_remove("wes")
}

test "photographs are recalled, and stops are skipped and moved, through two crashes" {
  with_server(() => {
    var tokens = play_corrections()
    play_replanning(tokens)
    play_undoing(tokens)
    play_mistakes(edit tokens)
  })
}

// ## Races and failures

test "visitors who ask at once never get the same grave" {
  with_server(() => {
    _ = request_graves(["ben", "cy"])
    visitors = ["vic", "wes", "zoe"]
    for visitor in visitors { _ = enroll("visitor", visitor) }

    replies =
      simulate(only: [], () => tasks.map(visitors, name => send(name, "WALK north 820 any")))
    expect replies.count(reply => reply.contains("stop ben ")) == 1
    expect replies.count(reply => reply.contains("stop cy ")) == 1
    expect replies.count(reply => reply == "ERR nothing") == 1
  })
}

test "a request that races with a photograph is either answered or left waiting" {
  with_server(() => {
    cole = request_graves(["ada"])
    byrne = enroll("family", "byrne")
    _ = enroll("visitor", "vic")
    expect send("vic", "WALK north 220 any").starts_with("OK 4\n")

    replies = simulate(only: [], () => {
      tasks.all(
        () => send("vic", "PHOTO ada https://x.test/ada"),
        () => send("byrne", "REQUEST ada"),
      )
    })

    expect replies == ("OK 0 clear", "OK 2")
    expect statuses(cole) == ["1 photographed https://x.test/ada"]

    is_answered = statuses(byrne) == ["2 photographed https://x.test/ada"]
    expect send("vic", "WALK north 220 any").contains("stop ada ") == not is_answered
  })
}

test "a correction that races with a confirmation counts exactly if the visitor is warned" {
  with_server(() => {
    _ = request_graves(["ada"])
    _ = enroll("visitor", "vic")
    expect send("vic", "WALK north 220 any").starts_with("OK 4\n")

    (confirmed, corrected) = simulate(only: [], () => {
      tasks.all(() => send("vic", "MISSING ada"), () => send("staff", "GRAVE ada chapel 101 Ada"))
    })

    expect corrected == "OK"
    route = send("vic", "ROUTE")
    expect (confirmed == "OK 0 clear" and route.contains("\nstop ada 100 confirmed Ada\n"))
      or (confirmed == "OK 0 blocked" and route == "ERR blocked")
  })
}

test "a stop that's handed back while others ask for a walk goes to one of them at most" {
  with_server(() => {
    cole = request_graves(["ada"])
    for visitor in ["vic", "wes", "zoe"] { _ = enroll("visitor", visitor) }
    expect send("vic", "WALK north 220 any").starts_with("OK 4\n")

    line = each("SKIP ada", "REPLAN north 1")
    (handed_back, first, second) = simulate(only: [], () => {
      tasks.all(
        () => send("vic", line),
        () => send("wes", "WALK north 220 any"),
        () => send("zoe", "WALK north 220 any"),
      )
    })

    expect handed_back.starts_with("OK ")
    refusals = [first, second].count(reply => reply == "ERR nothing")
    expect refusals >= 1
    expect statuses(cole) == [if refusals == 2 { "1 waiting" } else { "1 on_walk" }]
    expect send("vic", "MISSING ada") == "ERR no_stop"
  })
}

// Vic has missed Ada's grave, which Cole is waiting for. Returns Cole's token, and Vic's.
fn miss_ada() -> (Text, Text) {
  cole = request_graves(["ada"])
  vic = enroll("visitor", "vic")
  expect send("vic", "WALK north 220 any").starts_with("OK 4\n")
  expect send("vic", "MISSING ada") == "OK 0 clear"
  (cole, vic)
}

test "when UNDO races with another visitor's WALK, exactly one of them gets the stop" {
  with_server(() => {
    _ = miss_ada()
    _ = enroll("visitor", "wes")

    (undone, walked) = simulate(only: [], () => {
      tasks.all(() => send("vic", "UNDO ada"), () => send("wes", "WALK north 220 any"))
    })

    missed = send("staff", "MISSED")
    if walked == "ERR nothing" {
      expect undone == "OK 1 clear" and missed == "OK 0"
    } else {
      expect walked.contains("\nstop ada ")
      expect undone == "ERR on_walk" and missed == "OK 1\nada vic"
    }
  })
}

test "when UNDO races with an answer from staff, exactly one of them counts" {
  with_server(() => {
    (cole, _) = miss_ada()

    replies = simulate(only: [], () => {
      tasks.all(() => send("vic", "UNDO ada"), () => send("staff", "DECLINE ada Gone"))
    })

    if statuses(cole) == ["1 declined Gone"] {
      expect replies == ("ERR no_miss", "OK 1")
    } else {
      expect replies == ("OK 1 clear", "ERR on_walk") and statuses(cole) == ["1 on_walk"]
    }
  })
}

test "a photograph that races with its grave's move either comes first or is refused" {
  with_server(() => {
    cole = request_graves(["ada"])
    _ = enroll("visitor", "vic")
    expect send("vic", "WALK north 220 any").starts_with("OK 4\n")

    (confirmed, moved) = simulate(only: [], () => {
      tasks.all(
        () => send("vic", "PHOTO ada https://x"),
        () => send("staff", "GRAVE ada pond 100 Ada\nQUEUE"),
      )
    })

    if moved == "OK\nOK 0" {
      expect confirmed == "OK 0 clear" and statuses(cole) == ["1 photographed https://x"]
    } else {
      expect confirmed == "ERR moved" and statuses(cole) == ["1 on_walk"]
    }
  })
}

test "a family that asks again while staff recall its photograph waits just once" {
  with_server(() => {
    cole = request_graves(["ada"])
    expect send("staff", "DELIVER ada https://x") == "OK 1"
    log_in("colleague", staff_token)

    (asked, first, second) = simulate(only: [], () => {
      tasks.all(
        () => send("cole", "REQUEST ada"),
        () => send("staff", "RECALL ada https://x"),
        () => send("colleague", "RECALL ada https://x"),
      )
    })

    recalls = [first, second].sorted().join(", ")
    if asked == "OK 1" {
      expect recalls == "OK 0, OK 1" and statuses(cole) == ["1 waiting"]
    } else {
      expect asked == "OK 2" and recalls == "OK 0, OK 0"
      expect statuses(cole) == ["1 photographed https://x", "2 waiting"]
    }
  })
}

test "reports that race with CLOSE are never left on the closed path" {
  with_server(() => {
    _ = request_graves([])
    for visitor in ["vic", "wes"] { _ = enroll("visitor", visitor) }

    replies = simulate(only: [], () => {
      tasks.all(
        () => send("vic", "REPORT ramp"),
        () => send("staff", "CLOSE ramp"),
        () => send("wes", "REPORT ramp"),
      )
    })

    expect replies == ("OK", "OK", "OK")
    expect send("staff", "REPORTS") == "OK 0"
  })
}

test "a request that's sent while its family's revocation is being saved is refused" {
  with_server(() => {
    _ = request_graves([])
    set_disk_fault(:slow(2s))
    expect write_bytes("staff", "REVOKE cole\n", 200ms).bytes().is_empty()
    expect send("cole", "REQUEST ada") == "ERR login"
  })
}

test "a repeated request isn't confirmed before the first one is on disk" {
  with_server(() => {
    log_in("retry", request_graves([]))
    set_disk_fault(:slow(2s))
    for connection in ["cole", "retry"] {
      expect write_bytes(connection, "REQUEST ada\n", 200ms).bytes().is_empty()
    }

    expect write_bytes("retry", "", 10s).bytes().utf8_lossy() == "OK 1\n"
  })
}

test "a write can land after its connection has gone, and its retry waits to say so" {
  with_server(() => {
    cole = request_graves(["ada"])
    log_in("retry", enroll("visitor", "vic"))
    expect send("vic", "WALK north 220 any").starts_with("OK 4\n")

    set_disk_fault(:slow(2s))
    expect write_bytes("vic", "PHOTO ada https://x.test/ada\n", 200ms).bytes().is_empty()
    close("vic")
    expect statuses(cole) == ["1 on_walk"]
    expect send("retry", "PHOTO ada https://x.test/ada") == "ERR confirmed"
    expect statuses(cole) == ["1 photographed https://x.test/ada"]
  })
}

// This runs many times, each with a different fault inside `simulate`: a crash, a power loss, a
// full disk or a failed sync.
test "whatever fails, a photograph reaches both families or neither, and a confirmed one is kept" {
  with_server(() => {
    cole = request_graves(["ada"])
    byrne = enroll("family", "byrne")
    expect send("byrne", "REQUEST ada") == "OK 2"
    vic = enroll("visitor", "vic")
    expect send("vic", "WALK north 220 any").starts_with("OK 4\n")

    reply = simulate(() => send("vic", "PHOTO ada https://x.test/ada"))
    if not reply.starts_with("OK") { wait(10s) }  // A write can outlast its connection.

    both = statuses(cole) + statuses(byrne)
    was_saved = both == ["1 photographed https://x.test/ada", "2 photographed https://x.test/ada"]
    expect was_saved or (both == ["1 on_walk", "2 on_walk"] and not reply.starts_with("OK"))

    log_in("retry", vic)
    expect send("retry", "PHOTO ada https://x.test/ada")
      == if was_saved { "ERR confirmed" } else { "OK 0 clear" }
  })
}

test "whatever fails, a stop leaves the directions exactly when it's back in the queue" {
  with_server(() => {
    cole = request_graves(["ada"])
    vic = enroll("visitor", "vic")
    before = send("vic", "WALK north 220 any")

    line = each("SKIP ada", "REPLAN chapel 60")
    reply = simulate(() => send("vic", line))
    if not reply.starts_with("OK") { wait(10s) }

    log_in("retry", vic)
    route = send("retry", "ROUTE")
    if statuses(cole) == ["1 waiting"] {
      expect route.starts_with("OK ") and not route.contains("stop ada ")
    } else {
      expect route == before and not reply.starts_with("OK")
    }
  })
}

test "whatever fails, a stop is reopened exactly when its miss is withdrawn" {
  with_server(() => {
    (cole, vic) = miss_ada()

    reply = simulate(() => send("vic", "UNDO ada"))
    if not reply.starts_with("OK") { wait(10s) }

    was_saved = statuses(cole) == ["1 on_walk"]
    expect was_saved or not reply.starts_with("OK")
    log_in("staff again", staff_token)
    expect send("staff again", "MISSED") == if was_saved { "OK 0" } else { "OK 1\nada vic" }
    log_in("retry", vic)
    expect send("retry", "UNDO ada") == if was_saved { "ERR no_miss" } else { "OK 1 clear" }
  })
}

test "whatever fails, a photograph is recalled from both families or neither" {
  with_server(() => {
    cole = request_graves(["ada"])
    byrne = enroll("family", "byrne")
    expect send("byrne", "REQUEST ada") == "OK 2"
    expect send("staff", "DELIVER ada https://x") == "OK 2"

    reply = simulate(() => send("staff", "RECALL ada https://x"))
    if not reply.starts_with("OK") { wait(10s) }

    both = statuses(cole) + statuses(byrne)
    was_saved = both == ["1 waiting", "2 waiting"]
    was_lost = both == ["1 photographed https://x", "2 photographed https://x"]
    expect was_saved or (was_lost and not reply.starts_with("OK"))
    log_in("retry", staff_token)
    expect send("retry", "RECALL ada https://x") == if was_saved { "OK 0" } else { "OK 2" }
  })
}

test "whatever fails, a visitor isn't sent back to a stop that they skipped" {
  with_server(() => {
    cole = request_graves(["ada"])
    vic = enroll("visitor", "vic")
    expect send("vic", "WALK north 220 any").starts_with("OK 4\n")

    reply = simulate(() => send("vic", "SKIP ada"))
    if not reply.starts_with("OK") { wait(10s) }

    was_saved = statuses(cole) == ["1 waiting"]
    expect was_saved or not reply.starts_with("OK")
    log_in("retry", vic)
    expect send("retry", "WALK north 220 any")
      == if was_saved { "ERR nothing" } else { "ERR walking" }
  })
}

test "the map and the accounts survive a power failure" {
  with_server(() => {
    expect send("staff", "PLACE north gate") == "OK"
    token = enroll("visitor", "vic")
    power_loss()
    start([])
    log_in("after", token)
    expect send("after", "PLACES") == "OK 1\nnorth gate"
  })
}

test "a request that can't be saved isn't confirmed, and reads go on" {
  with_server(() => {
    cole = request_graves(["ada"])
    set_disk_fault(:full)
    expect send("cole", "REQUEST ben") == "ERR down"
    expect statuses(cole) == ["1 waiting"]
  })
}

// ## Data that an earlier server saved
// test/old-data/README.md says what's in it.

const old_killed = embed "../test/old-data/killed/"
const old_stopped = embed "../test/old-data/stopped/"

// Starts the server on these files, a few minutes after they were saved.
fn with_old_data(files: [(Str, [u8])], scenario: fn()) {
  scenarios.run(main, autostart: false, () => {
    for (name, contents) in files { write_file("data/{name}", contents) }
    now = time.parse("2027-01-07T18:00:00Z") else panic("it's a time")
    move_clock(now - Moment.from_ms(checkpoint().at))
    start(["--listen", "127.0.0.1:8090", "STAFF_TOKENS=sam:{staff_token}"])
    log_in("staff", staff_token)
    scenario()
  })
}

test "an earlier server's accounts, links and walks still open" {
  with_old_data(old_killed, () => {
    expect statuses("9042ec8fef792172b7c713200a0bd604") == ["1 on_walk", "2 photographed bo.jpg"]
    expect send("staff", "WALKS") == "OK 1\nvic north 2027-01-07T19:04:42.734Z ada"
    log_in("vic", "be09c9c8f1e9abb25747ab307938aafb")
    expect send("vic", "ROUTE").lines() == [
      "OK 5",
      "walk north 580 2027-01-07T19:04:42.734Z",
      "go ramp chapel 200 level",
      "stop bo 60 confirmed Bo Cole",
      "stop ada 120 unfinished Ada Byrne",
      "go ramp north 200 level",
    ]
  })
}

test "a link that an earlier server saved can be recalled, though it isn't https" {
  with_old_data(old_killed, () => {
    expect send("staff", "RECALL bo bo.jpg") == "OK 1"
    expect statuses("9042ec8fef792172b7c713200a0bd604") == ["1 on_walk", "2 waiting"]
  })
}

test "an earlier server's walk can be replanned, around a path that's reported" {
  with_old_data(old_killed, () => {
    log_in("vic", "be09c9c8f1e9abb25747ab307938aafb")
    expect send("vic", "REPORT lane\nREPLAN pond 900") == "OK\nERR no_way"
    way = ask_the_way("vic", "REPLAN chapel 320")
    expect way.outline() == "north 320 ada"
    expect way.legs == ["stop ada 120 unfinished Ada Byrne", "go ramp north 200 level"]
  })
}

test "a stop on an earlier server's walk can be refused as moved, and skipped" {
  with_old_data(old_killed, () => {
    log_in("vic", "be09c9c8f1e9abb25747ab307938aafb")
    expect send("staff", "GRAVE ada pond 120 Ada Byrne") == "OK"
    expect send("vic", "MISSING ada\nSKIP ada\nWALK north 900 any")
      == "ERR moved\nOK 0 clear\nERR nothing"
  })
}

test "an earlier server's misses still open" {
  with_old_data(old_stopped, () => {
    expect statuses("0187ed58a1abf4283fe526c3924268b2")
      == ["1 on_walk", "2 photographed bo.jpg", "3 with_staff", "4 waiting"]
    expect send("staff", "MISSED") == "OK 1\ndot wes"
    expect send("staff", "REFERRED") == "OK 1\ncy zoe wes"
    log_in("wes", "4581418fb99be507e7b4af054bf72262")
    directions = send("wes", "ROUTE")  // Dot's grave was moved after it was confirmed.
    expect directions.contains("walk north 700 ") and directions.contains("stop dot 50 confirmed ")
    expect send("wes", "WALK north 1800 any") == "ERR nothing"
  })
}

test "a miss that an earlier server saved can be taken back" {
  with_old_data(old_stopped, () => {
    log_in("wes", "4581418fb99be507e7b4af054bf72262")
    expect send("wes", "UNDO cy") == "ERR with_staff"
    expect send("wes", "UNDO dot") == "OK 1 blocked"  // Its grave has been moved.
    expect send("staff", "MISSED") == "OK 0"
  })
}
