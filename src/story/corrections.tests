// Chapter 1, on a new server: staff correct the map under a visitor's walk, and see what's stuck.
import server/scenarios { write_bytes }
import ../main { Tokens, ask_the_way, crash_and_restart, enroll, send }
import ../reading { statuses_in }

// Returns the tokens of Byrne, Vic and Wes.
pub fn play() -> Tokens {
  var tokens: Tokens = Map()
  for (role, name) in [("family", "byrne"), ("visitor", "vic"), ("visitor", "wes")] {
    tokens[name] = enroll(role, name)
  }

  expiry = begin_the_day()
  correct_the_map(expiry)
  see_what_is_stuck(expiry)
  send_links()
  correct_a_confirmed_stop(tokens, expiry)
  send_a_second_visitor()
  paste_an_inscription()
  tokens
}

// Returns the walk's expiry.
fn begin_the_day() -> Text {
  for line in [
    "PLACE north gate",
    "PLACE chapel junction",
    "PLACE pond junction",
    "PATH ramp north chapel 200 level",
    "PATH lane chapel pond 100 level",
    "GRAVE ada chapel 120 Ada Byrne",
    "GRAVE bo chapel 60 Bo Cole",
  ] {
    expect send("staff", line) == "OK"
  }

  expect send("byrne", "REQUEST ada\nREQUEST bo") == "OK 1\nOK 2"
  way = ask_the_way("vic", "WALK north 600 any")
  expect way.outline() == "north 580 bo ada"
  way.expiry
}

// Vic's directions, once Ada's grave has been missed.
fn corrected_route(expiry: Str, total: Int, ramp: Int = 200, bo: Str = "60 unfinished") -> Text {
  """
    OK 5
    walk north {total} {expiry}
    go ramp chapel {ramp} level
    stop bo {bo} Bo Cole
    stop ada 120 confirmed Ada Byrne, by the pond
    go ramp north {ramp} level
    """
}

fn correct_the_map(expiry: Str) {
  expect send("vic", "MISSING ada") == "OK 1 clear"
  corrections: List<(Text, Text)> = [
    ("GRAVE ada pond 300 Ada Byrne, by the pond", corrected_route(expiry, 580)),
    ("PATH ramp north chapel 199 level", corrected_route(expiry, 578, ramp: 199)),
    ("PATH ramp north chapel 210 level", corrected_route(expiry, 600, ramp: 210)),
    ("PATH ramp north chapel 211 level", "ERR blocked"),
    ("PATH ramp north chapel 200 level", corrected_route(expiry, 580)),
    ("GRAVE bo chapel 81 Bo Cole", "ERR blocked"),
    ("GRAVE bo pond 60 Bo Cole", "ERR blocked"),
    ("GRAVE bo chapel 70 Bo Cole", corrected_route(expiry, 590, bo: "70 unfinished")),
    ("CLOSE ramp", "ERR blocked"),
    ("OPEN ramp", corrected_route(expiry, 590, bo: "70 unfinished")),
  ]
  for (correction, reply) in corrections {
    expect send("staff", correction) == "OK"
    expect send("vic", "ROUTE") == reply
  }
}

fn see_what_is_stuck(expiry: Str) {
  expect send("staff", "MISSED") == "OK 1\nada vic"
  expect send("staff", "MISSED ada") == "OK 0"
  expect send("staff", "WALKS") == "OK 1\nvic north {expiry} bo"
  for name in ["byrne", "vic"] {
    expect send(name, "MISSED\nWALKS") == "ERR denied\nERR denied"
  }
}

fn send_links() {
  for link in ["javascript:alert(1)", "bo.jpg", "http://photos.example/bo.jpg", "https://"] {
    expect send("vic", "PHOTO bo {link}") == "ERR bad"
    expect statuses_in(send("byrne", "REQUESTS 1")) == ["2 on_walk"]
  }

  expect send("staff", "DELIVER ada ada.jpg") == "ERR bad"
  expect send("vic", "PHOTO bo https://photos.example/bo.jpg") == "OK 0 clear"
}

fn correct_a_confirmed_stop(tokens: Tokens, expiry: Str) {
  expect send("staff", "GRAVE bo pond 500 Bo Cole") == "OK"
  crash_and_restart(tokens)
  expect send("vic", "ROUTE") == corrected_route(expiry, 590, bo: "70 confirmed")

  // `send` would trim a space from the end.
  expect write_bytes("staff", "WALKS\n", 10s).bytes().utf8_lossy() == "OK 1\nvic north {expiry}\n"
}

fn send_a_second_visitor() {
  way = ask_the_way("wes", "WALK north 900 any")
  expect way.outline() == "north 900 ada"
  expect send("staff", "MISSED") == "OK 1\nada vic"
  expect send("staff", "WALKS vic") == "OK 1\nwes north {way.expiry} ada"
  expect send("wes", "MISSING ada") == "OK 0 clear"
  expect send("staff", "MISSED") == "OK 0"
  expect send("staff", "REFERRED") == "OK 1\nada vic wes"
}

fn paste_an_inscription() {
  expect send("staff", "GRAVE dov pond 60 Dov\u{200f} 1901") == "OK"
  expect send("staff", "GRAVES bo") == "OK 1\ndov pond 60 Dov\u{200f} 1901"
  expect send("staff", "GRAVE dov pond 60 Dov\u{202e} 1901") == "ERR bad"
  expect send("staff", "DELIVER dov https://photos.example/\u{200f}") == "ERR bad"
}
