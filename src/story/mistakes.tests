// Chapter 4: photographs are recalled, graves are skipped, and stops are moved.
//
// It begins with the lane closed. Byrne's request 1 is with staff, and 5 is waiting for Gil's
// grave, which Wes has missed. Wes has a walk with no stop, and Vic has none.
import ../main { Tokens, ask_the_way, crash_and_restart, enroll, send, signs_in, staff_token }
import ../reading { statuses_in }

pub fn play(edit tokens: Tokens) {
  tokens["cole"] = enroll("family", "cole")
  recall_a_photograph(tokens)
  recall_from_a_family_that_asked_again()
  walk_past_a_skipped_grave()
  keep_skips_until_the_end(tokens)
  move_a_stop_and_move_it_back()
  replan_to_a_moved_stop()
  recall_during_a_walk()
  revoke_a_member_of_staff()
  _ = tokens.swap_remove("wes")
}

fn recall_a_photograph(tokens: Tokens) {
  expect send("byrne", "REQUEST dov") == "OK 8"
  expect send("cole", "REQUEST dov") == "OK 9"
  first_asked = send("staff", "QUEUE").lines()[1..].join("\n")
  expect send("staff", "DELIVER dov https://x") == "OK 2"
  expect send("cole", "REQUEST fay") == "OK 10"
  for line in ["RECALL dov https://y", "RECALL dov x", "RECALL fay https://x"] {
    expect send("staff", line) == "OK 0"
  }

  expect send("staff", "RECALL nowhere https://x") == "ERR no_grave"
  for name in ["byrne", "vic"] { expect send(name, "RECALL dov https://x") == "ERR denied" }
  expect send("staff", "RECALL dov https://x\nRECALL dov https://x") == "OK 2\nOK 0"
  expect statuses_in(send("staff", "QUEUE"))
    == ["1 with_staff", "5 waiting", "8 waiting", "9 waiting", "10 waiting"]
  listed = send("staff", "QUEUE")
  expect listed.starts_with("OK 5\n{first_asked}\n")

  crash_and_restart(tokens)
  expect send("staff", "QUEUE") == listed
}

fn recall_from_a_family_that_asked_again() {
  expect send("staff", "DELIVER dov https://x") == "OK 2"
  expect send("cole", "REQUEST dov") == "OK 11"
  expect send("staff", "RECALL dov https://x") == "OK 1"
  expect statuses_in(send("byrne", "REQUESTS")).has("8 waiting")
  expect statuses_in(send("cole", "REQUESTS")).has("9 photographed https://x")

  expect send("staff", "DELIVER dov https://photos.example/dov.jpg") == "OK 2"
  expect send("staff", "RECALL dov https://x") == "OK 1"
  expect statuses_in(send("cole", "REQUESTS")).has("9 waiting")
  expect statuses_in(send("byrne", "REQUESTS")).has("8 photographed https://photos.example/dov.jpg")
  expect statuses_in(send("cole", "REQUESTS")).has("11 photographed https://photos.example/dov.jpg")
  expect send("cole", "CANCEL 9") == "OK"
}

fn walk_past_a_skipped_grave() {
  expect ask_the_way("vic", "WALK north 450 any").outline() == "north 440 gil"
  expect send("vic", "SKIP gil") == "OK 0 clear"
  expect ask_the_way("vic", "WALK north 450 any").outline() == "north 360 fay"
  expect statuses_in(send("staff", "QUEUE")).has("5 waiting")
  expect send("staff", "MISSED") == "OK 1\ngil wes"
}

fn keep_skips_until_the_end(tokens: Tokens) {
  expect ask_the_way("vic", "REPLAN pond 450").outline() == "north 210 fay"
  expect send("vic", "SKIP fay") == "OK 0 clear"
  crash_and_restart(tokens)
  expect send("vic", "WALK north 1200 any") == "ERR nothing"
  expect ask_the_way("wes", "WALK north 450 any").outline() == "north 360 fay"
  expect send("wes", "END") == "OK 1"
  expect send("vic", "END") == "OK 0"
  expect ask_the_way("vic", "WALK north 1200 any").outline() == "north 500 fay gil"
}

const photo_of_fay = "PHOTO fay https://photos.example/fay2.jpg"

fn move_a_stop_and_move_it_back() {
  expect send("staff", "GRAVE fay chapel 60 Fay Dunn") == "OK"
  expect send("vic", "{photo_of_fay}\nMISSING fay") == "ERR moved\nERR moved"
  expect statuses_in(send("cole", "REQUESTS")).has("10 on_walk")
  expect send("staff", "MISSED") == "OK 1\ngil wes"
  expect send("staff", "GRAVE gil yew 45 Gil Dunn, 1910") == "OK"
  expect send("vic", "PHOTO gil https://photos.example/gil.jpg") == "OK 1 blocked"
  expect send("staff", "GRAVE fay pond 60 Fay Dunn") == "OK"
  expect send("vic", "MISSING fay") == "OK 0 clear"
}

fn replan_to_a_moved_stop() {
  expect send("staff", "GRAVE fay chapel 60 Fay Dunn") == "OK"
  expect send("vic", "MISSING fay\nUNDO fay") == "ERR confirmed\nOK 1 blocked"
  expect send("vic", photo_of_fay) == "ERR moved"
  expect ask_the_way("vic", "REPLAN pond 440").outline() == "north 440 fay"
  expect send("vic", photo_of_fay) == "OK 0 clear"
  expect statuses_in(send("cole", "REQUESTS"))
    .has("10 photographed https://photos.example/fay2.jpg")
  expect statuses_in(send("byrne", "REQUESTS")).has("4 photographed https://photos.example/fay.jpg")
}

fn recall_during_a_walk() {
  expect send("cole", "REQUEST eve") == "OK 12"
  expect ask_the_way("vic", "WALK north 450 any").outline() == "north 400 eve"
  expect send("staff", "RECALL eve https://photos.example/eve.jpg") == "OK 1"
  expect statuses_in(send("staff", "QUEUE")) == ["1 with_staff", "6 on_walk", "12 on_walk"]
  expect send("staff", "GRAVE eve yew 100 Eve Dunn") == "OK"
  expect send("vic", "SKIP eve") == "OK 0 clear"
  expect statuses_in(send("staff", "QUEUE")) == ["1 with_staff", "6 waiting", "12 waiting"]
}

fn revoke_a_member_of_staff() {
  expect send("staff", "REVOKE sam") == "ERR no_account"
  token = enroll("visitor", "sam")
  expect send("staff", "REVOKE sam") == "OK still_staff"
  expect not signs_in(token) and signs_in(staff_token)
  expect send("staff", "REVOKE wes") == "OK"
}
