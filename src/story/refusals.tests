// Chapter 5: commands are refused, tokens come and go, and the server hangs up.
//
// It begins with the lane closed, and Eve's grave at the yew. Byrne's request 1 is with staff,
// Byrne's 6 and Cole's 12 are waiting for Eve's grave, and Cole's 11 has a photograph. Vic has a
// walk with no stop, and has skipped Eve's grave. The visitors Wes and Sam are revoked.
import server/scenarios { close }
import ../main { Tokens, ask_the_way, crash_and_restart, expect_last_reply, send, staff_token }
import ../reading { Directions, directions_in, statuses_in }

pub fn play(edit tokens: Tokens) {
  decline_a_grave_that_is_with_staff()
  let_revoked_visitors_back_in(edit tokens)
  way = walk_to_a_grave_that_vic_skipped()
  recall_for_a_revoked_family(edit tokens)
  move_a_path_and_move_it_back(way)
  choose_between_two_gates()
  revoke_a_visitor_who_made_a_report(edit tokens)
  be_hung_up_on()
}

fn decline_a_grave_that_is_with_staff() {
  expect send("cole", "REQUEST eve\nCANCEL 6\nCANCEL 11") == "OK 12\nERR no_request\nERR answered"
  expect send("cole", "REQUEST ada") == "OK 13"
  expect statuses_in(send("staff", "QUEUE 6")) == ["12 waiting", "13 with_staff"]
  expect send("staff", "DECLINE ada The\tstone  was removed") == "OK 2"
  expect statuses_in(send("cole", "REQUESTS 12")) == ["13 declined The stone was removed"]
  expect send("staff", "REFERRED") == "OK 0"
}

fn let_revoked_visitors_back_in(edit tokens: Tokens) {
  expect send("staff", "ENROLL family wes") == "ERR exists"
  expect send("staff", "ENROLL staff kim\nREISSUE kim") == "ERR bad\nERR no_account"
  for name in ["wes", "sam"] {
    tokens[name] = send("staff", "REISSUE {name}").trim_prefix("OK ")
    close(name)
    expect send(name, "LOGIN {tokens[name]}") == "OK visitor {name}"
  }

  expect send("wes", "ROUTE") == "ERR no_walk"
  expect send("staff again", "LOGIN {staff_token}") == "OK staff sam"
}

fn walk_to_a_grave_that_vic_skipped() -> Directions {
  expect send("staff", "REQUEUE eve\nDELIVER eve https://x") == "OK\nOK 2"
  expect send("byrne", "REQUEST eve") == "OK 14"
  expect send("vic", "WALK north 1200 any") == "ERR nothing"
  expect send("wes", "WALK pond 1200 any\nWALK north 499 any") == "ERR no_gate\nERR nothing"
  way = ask_the_way("wes", "WALK north 500 any")
  expect way.outline() == "north 500 eve"
  expect way.legs == [
    "go stairs pond 150 steps",
    "go mall yew 50 level",
    "stop eve 100 unfinished Eve Dunn",
    "go mall pond 50 level",
    "go stairs north 150 steps",
  ]
  way
}

fn recall_for_a_revoked_family(edit tokens: Tokens) {
  expect send("staff", "REVOKE cole") == "OK"
  _ = tokens.swap_remove("cole")
  expect_last_reply("cole", "REQUESTS", "ERR login")
  expect send("staff", "RECALL eve https://x") == "OK 1"
  expect statuses_in(send("staff", "QUEUE")) == ["12 on_walk", "14 on_walk"]
  expect send("staff", "DECLINE eve Gone") == "ERR on_walk"
}

fn move_a_path_and_move_it_back(way: Directions) {
  expect send("staff", "PATH mall chapel yew 50 level") == "OK"
  expect send("wes", "ROUTE") == "ERR blocked"
  expect send("staff", "PATH mall yew pond 50 level") == "OK"
  expect directions_in(send("wes", "ROUTE")) == way

  expect send("staff", "PATH lane chapel pond 90 level") == "OK"
  expect send("staff", "PATHS hedge").starts_with("OK 4\nlane chapel pond 90 level closed\n")
  expect send("staff", "PATH loop pond pond 5 level") == "ERR bad"
}

// The south and west gates are each 400 seconds from the pond.
fn choose_between_two_gates() {
  for line in ["PLACE west gate", "PATH alley pond west 400 level", "PLACE north junction"] {
    expect send("staff", line) == "OK"
  }

  expect send("wes", "REPLAN pond 399") == "ERR late 400"
  expect ask_the_way("wes", "REPLAN pond 600").outline() == "south 600 eve"
  expect send("staff", "PLACE north gate") == "OK"
  expect send("wes", "REPLAN north 1") == "ERR late 550"
}

fn revoke_a_visitor_who_made_a_report(edit tokens: Tokens) {
  expect send("wes", "REPORT hedge") == "OK"
  expect send("staff", "REVOKE wes") == "OK"
  _ = tokens.swap_remove("wes")
  expect statuses_in(send("staff", "QUEUE")) == ["12 waiting", "14 waiting"]
  expect send("staff", "REPORTS") == "OK 1\nhedge wes"
  expect send("staff", "WALKS").starts_with("OK 1\nvic north ")

  listed = send("staff", "QUEUE\nREPORTS\nWALKS")
  crash_and_restart(tokens)
  expect send("staff", "QUEUE\nREPORTS\nWALKS") == listed
}

fn be_hung_up_on() {
  expect send("vic", "END now\nEND") == "ERR args\nOK 0"
  expect_last_reply("vic", "HELLO", "ERR unknown")
  expect_last_reply("byrne", "a".repeat(3_000), "ERR long")
  expect_last_reply("stranger", "PLACES", "ERR login")
}
