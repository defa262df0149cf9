// Chapter 3: visitors take back their misses.
//
// It begins with the north gate shut and the lane closed. Byrne's request 1 is with staff, and 5,
// for Gil's grave, is on Vic's walk.
import ../main { Tokens, ask_the_way, crash_and_restart, send }
import ../reading { Directions, directions_in, statuses_in }

pub fn play(tokens: Tokens) {
  way = begin_a_walk_to_the_pond()
  take_back_a_miss(tokens, way)
  have_nothing_to_take_back()
  reopen_a_slower_stop()
  reopen_a_moved_stop()
  reopen_an_unwanted_stop_on_a_blocked_walk()
  reopen_the_last_stop()
  replan_past_a_miss()
}

fn begin_a_walk_to_the_pond() -> Directions {
  expect send("staff", "PLACE north gate") == "OK"
  expect send("vic", "END") == "OK 1"
  expect send("byrne", "REQUEST eve\nREQUEST dov") == "OK 6\nOK 7"
  way = ask_the_way("vic", "WALK north 1200 step-free")
  expect way.outline() == "north 1060 dov eve gil" and way.legs.size == 9
  way
}

fn expect_no_trace_of_the_miss(way: Directions) {
  expect directions_in(send("vic", "ROUTE")) == way
  expect send("staff", "MISSED") == "OK 0"
  expect statuses_in(send("byrne", "REQUESTS")).has("6 on_walk")
  expect send("staff", "WALKS") == "OK 1\nvic north {way.expiry} dov eve gil"
}

fn take_back_a_miss(tokens: Tokens, way: Directions) {
  expect send("vic", "MISSING eve") == "OK 2 clear"
  expect send("staff", "MISSED") == "OK 1\neve vic"
  expect statuses_in(send("byrne", "REQUESTS")).has("6 waiting")
  expect send("vic", "PHOTO eve https://photos.example/eve.jpg") == "ERR confirmed"
  expect send("vic", "UNDO eve") == "OK 3 clear"
  expect_no_trace_of_the_miss(way)
  crash_and_restart(tokens)
  expect_no_trace_of_the_miss(way)
}

fn have_nothing_to_take_back() {
  expect send("vic", "UNDO eve") == "ERR no_miss"
  expect send("vic", "PHOTO eve https://photos.example/eve.jpg") == "OK 2 clear"
  expect statuses_in(send("byrne", "REQUESTS")).has("6 photographed https://photos.example/eve.jpg")
  expect send("vic", "UNDO eve") == "ERR no_miss"
  expect statuses_in(send("byrne", "REQUESTS")).has("6 photographed https://photos.example/eve.jpg")
  expect send("vic", "UNDO fay\nUNDO nowhere") == "ERR no_stop\nERR no_stop"
  expect send("wes", "UNDO eve") == "ERR no_walk"
  for name in ["byrne", "staff"] { expect send(name, "UNDO eve") == "ERR denied" }
}

fn reopen_a_slower_stop() {
  expect send("vic", "MISSING dov") == "OK 1 clear"
  expect send("staff", "GRAVE dov pond 80 Dov") == "OK"
  expect directions_in(send("vic", "ROUTE")).outline() == "north 1060 dov eve gil"
  expect send("vic", "UNDO dov") == "OK 2 clear"
  expect directions_in(send("vic", "ROUTE")).outline() == "north 1080 dov eve gil"
  expect send("vic", "ROUTE").contains("\nstop dov 80 unfinished Dov\n")
}

fn reopen_a_moved_stop() {
  expect send("vic", "MISSING dov") == "OK 1 clear"
  expect send("staff", "REFERRED") == "OK 1\nada vic wes"
  expect send("staff", "GRAVE dov chapel 80 Dov") == "OK"
  expect directions_in(send("vic", "ROUTE")).outline() == "north 1080 dov eve gil"
  expect send("vic", "UNDO dov\nROUTE") == "OK 2 blocked\nERR blocked"
  expect send("staff", "GRAVE dov pond 60 Dov") == "OK"
  expect directions_in(send("vic", "ROUTE")).outline() == "north 1060 dov eve gil"
}

fn reopen_an_unwanted_stop_on_a_blocked_walk() {
  expect send("vic", "MISSING dov") == "OK 1 clear"
  expect send("byrne", "CANCEL 7") == "OK"
  expect send("staff", "CLOSE mall") == "OK"
  expect send("vic", "UNDO dov") == "OK 2 blocked"
  expect send("staff", "OPEN mall") == "OK"
  expect send("vic", "MISSING dov") == "OK 1 clear"
  expect send("staff", "REQUEUE dov") == "OK"
  expect send("vic", "UNDO dov") == "ERR no_miss"
  expect send("vic", "ROUTE").contains("\nstop dov 60 confirmed Dov\n")
}

fn reopen_the_last_stop() {
  expect send("vic", "MISSING gil\nUNDO gil") == "OK 0 clear\nOK 1 clear"
  expect send("vic", "WALK north 1200 any\nEND") == "ERR walking\nOK 1"
  expect ask_the_way("wes", "WALK north 900 step-free").outline() == "north 900 gil"
  expect send("wes", "MISSING gil") == "OK 0 clear"
  expect send("staff", "MISSED") == "OK 1\ngil wes"
  expect send("staff", "REFERRED") == "OK 1\nada vic wes"
}

fn replan_past_a_miss() {
  expect ask_the_way("wes", "REPLAN yew 600").outline() == "north 430"
  expect send("wes", "UNDO gil") == "ERR no_stop"
  expect send("staff", "MISSED") == "OK 1\ngil wes"
}
