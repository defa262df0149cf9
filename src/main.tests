// Runs the real main on a simulated network, disk and clock, and talks to it. The tests that use
// these helpers are in scenes/, by subject, and in story/.
import time
import server/scenarios { checkpoint, close, kill, move_clock, start, write_bytes, write_file }
import ./helpers { small_map }
import ./reading { Directions, directions_in, statuses_in }

pub const staff_token = "0123456789abcdef0123456789abcdef"

// Runs `scenario` with Sam signed in on the connection "staff". Each of `other_staff` is a name and
// a token, with a colon between them.
pub fn with_server(scenario: fn(), other_staff: List<Text> = []) {
  tokens = "STAFF_TOKENS={(["sam:{staff_token}"] + other_staff).join(",")}"
  scenarios.run(main, settings: ["--listen", "127.0.0.1:8090", tokens], () => {
    expect send("staff", "LOGIN {staff_token}") == "OK staff sam"
    scenario()
  })
}

// Does the same, but the server starts at the time `now`, with these files in its data folder.
pub fn with_saved_files(files: [(Str, [u8])], now: Moment, scenario: fn()) {
  scenarios.run(main, autostart: false, () => {
    for (name, contents) in files { write_file("data/{name}", contents) }
    move_clock(now - Moment.from_ms(checkpoint().at))
    start(["--listen", "127.0.0.1:8090", "STAFF_TOKENS=sam:{staff_token}"])
    log_in("staff", staff_token)
    scenario()
  })
}

// Sends a line on the named connection, which stays open. Returns the reply, which is empty if
// there wasn't one.
pub fn send(connection: Str, line: Str) -> Text {
  write_bytes(connection, "{line}\n", 10s).bytes().utf8_lossy().trim_end()
}

pub fn log_in(connection: Str, token: Str) {
  expect send(connection, "LOGIN {token}").starts_with("OK ")
}

// Enrolls someone, and signs them in on a connection with their name. Returns their token.
pub fn enroll(role: Str, name: Str) -> Text {
  token: Text = send("staff", "ENROLL {role} {name}").trim_prefix("OK ")
  expect send(name, "LOGIN {token}") == "OK {role} {name}"
  token
}

// The tokens of the families and visitors who are signed in, by name.
pub type Tokens = Map<Text, Text>

// Kills the server and starts it again. Everyone signs back in, with the token that they had.
pub fn crash_and_restart(tokens: Tokens) {
  kill()
  start([])
  close("staff")
  log_in("staff", staff_token)
  for name, token in tokens {
    close(name)
    log_in(name, token)
  }
}

pub fn expect_last_reply(connection: Str, lines: Str, expected: Str) {
  reply = write_bytes(connection, "{lines}\n", 1s)
  expect reply.bytes().utf8_lossy() == "{expected}\n"
  expect reply.is_closed()
}

pub fn signs_in(token: Str) -> Bool {
  reply = send("probe", "LOGIN {token}")
  close("probe")
  expect reply == "ERR login" or reply.starts_with("OK ")
  reply != "ERR login"
}

// Loads the small map, and has the family Cole ask for these graves. Returns their token.
pub fn request_graves(graves: [Str]) -> Text {
  for line in small_map { expect send("staff", line) == "OK" }
  token = enroll("family", "cole")
  for i, grave in graves { expect send("cole", "REQUEST {grave}") == "OK {i + 1}" }
  token
}

// Vic has missed Ada's grave, which Cole is waiting for. Returns Cole's token, and Vic's.
pub fn miss_ada() -> (Text, Text) {
  cole = request_graves(["ada"])
  vic = enroll("visitor", "vic")
  expect send("vic", "WALK north 220 any").starts_with("OK 4\n")
  expect send("vic", "MISSING ada") == "OK 0 clear"
  (cole, vic)
}

// Asks on a new connection, and returns the id and the status of each of the family's requests.
pub fn statuses(token: Str) -> List<Text> {
  log_in("statuses", token)
  reply = send("statuses", "REQUESTS")
  close("statuses")
  statuses_in(reply)
}

// Sends a WALK or a REPLAN, and checks that the walk expires the line's seconds and an hour from
// now.
pub fn ask_the_way(visitor: Str, line: Str) -> Directions {
  seconds = line.words().get(2)?.to_int() else panic("the line has no time")
  before = Moment.from_ms(checkpoint().at)
  way = directions_in(send(visitor, line))
  expiry = time.parse(way.expiry) else panic("it's a time")
  expect before <= expiry - Duration.from_seconds(seconds) - 1h <= Moment.from_ms(checkpoint().at)
  way
}
