// Data that an earlier server saved. test/old-data/README.md says what's in it.
import time
import server/scenarios
import ../main { ask_the_way, log_in, send, statuses, with_saved_files }

with scenarios

const old_killed = embed "../../test/old-data/killed/"
const old_stopped = embed "../../test/old-data/stopped/"

// Starts the server on these files, a few minutes after they were saved.
fn with_old_data(files: [(Str, [u8])], scenario: fn()) {
  with_saved_files(files, time.parse("2027-01-07T18:00:00Z") else panic("it's a time"), scenario)
}

test "an earlier server's accounts, links and walks still open" {
  with_old_data(old_killed, () => {
    expect statuses("9042ec8fef792172b7c713200a0bd604") == ["1 on_walk", "2 photographed bo.jpg"]
    expect send("staff", "WALKS") == "OK 1\nvic north 2027-01-07T19:04:42.734Z ada"
    log_in("vic", "be09c9c8f1e9abb25747ab307938aafb")
    expect send("vic", "ROUTE").lines() == [
      "OK 5",
      "walk north 580 2027-01-07T19:04:42.734Z",
      "go ramp chapel 200 level",
      "stop bo 60 confirmed Bo Cole",
      "stop ada 120 unfinished Ada Byrne",
      "go ramp north 200 level",
    ]
  })
}

test "a link that an earlier server saved can be recalled, though it isn't https" {
  with_old_data(old_killed, () => {
    expect send("staff", "RECALL bo bo.jpg") == "OK 1"
    expect statuses("9042ec8fef792172b7c713200a0bd604") == ["1 on_walk", "2 waiting"]
  })
}

test "an earlier server's walk can be replanned, around a path that's reported" {
  with_old_data(old_killed, () => {
    log_in("vic", "be09c9c8f1e9abb25747ab307938aafb")
    expect send("vic", "REPORT lane\nREPLAN pond 900") == "OK\nERR no_way"
    way = ask_the_way("vic", "REPLAN chapel 320")
    expect way.outline() == "north 320 ada"
    expect way.legs == ["stop ada 120 unfinished Ada Byrne", "go ramp north 200 level"]
  })
}

test "a stop on an earlier server's walk can be refused as moved, and skipped" {
  with_old_data(old_killed, () => {
    log_in("vic", "be09c9c8f1e9abb25747ab307938aafb")
    expect send("staff", "GRAVE ada pond 120 Ada Byrne") == "OK"
    expect send("vic", "MISSING ada\nSKIP ada\nWALK north 900 any")
      == "ERR moved\nOK 0 clear\nERR nothing"
  })
}

test "an earlier server's misses still open" {
  with_old_data(old_stopped, () => {
    expect statuses("0187ed58a1abf4283fe526c3924268b2")
      == ["1 on_walk", "2 photographed bo.jpg", "3 with_staff", "4 waiting"]
    expect send("staff", "MISSED") == "OK 1\ndot wes"
    expect send("staff", "REFERRED") == "OK 1\ncy zoe wes"
    log_in("wes", "4581418fb99be507e7b4af054bf72262")
    directions = send("wes", "ROUTE")  // Dot's grave was moved after it was confirmed.
    expect directions.contains("walk north 700 ") and directions.contains("stop dot 50 confirmed ")
    expect send("wes", "WALK north 1800 any") == "ERR nothing"
  })
}

test "a miss that an earlier server saved can be taken back" {
  with_old_data(old_stopped, () => {
    log_in("wes", "4581418fb99be507e7b4af054bf72262")
    expect send("wes", "UNDO cy") == "ERR with_staff"
    expect send("wes", "UNDO dot") == "OK 1 blocked"  // Its grave has been moved.
    expect send("staff", "MISSED") == "OK 0"
  })
}
