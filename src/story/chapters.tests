// One long story, on one server. Each chapter goes on from where the last one ended, so a test
// plays the earlier ones first.
import server/scenarios
import ../main { ask_the_way, send, with_server }
import ../reading { statuses_in }
import ./corrections
import ./mistakes
import ./refusals
import ./replanning
import ./undoing

with scenarios

test "a walk outlasts a day of corrections and a restart, and staff can see where it stands" {
  with_server(() => { _ = corrections.play() })
}

test "visitors change plans, hand a stop back and report paths, through two crashes" {
  with_server(() => {
    tokens = corrections.play()
    replanning.play(tokens)
  })
}

test "an oldest stop that no longer fits makes way for the newer ones" {
  with_server(() => {
    tokens = corrections.play()
    replanning.begin_a_longer_walk()
    replanning.go_around_a_closed_path(tokens)
    way = ask_the_way("vic", "REPLAN yew 629")
    expect way.outline() == "north 530 gil fay"
    expect way.legs == [
      "stop gil 40 unfinished Gil Dunn",
      "go mall pond 50 level",
      "stop fay 60 unfinished Fay Dunn",
      "go hedge chapel 180 level",
      "go ramp north 200 level",
    ]
    expect statuses_in(send("staff", "QUEUE")).has("3 waiting")
  })
}

test "a visitor takes back misses, through a crash and corrections to the map" {
  with_server(() => {
    tokens = corrections.play()
    replanning.play(tokens)
    undoing.play(tokens)
  })
}

test "photographs are recalled, and stops are skipped and moved, through two crashes" {
  with_server(() => {
    var tokens = corrections.play()
    replanning.play(tokens)
    undoing.play(tokens)
    mistakes.play(edit tokens)
  })
}

test "commands are refused, and tokens are revoked and reissued, through a crash" {
  with_server(() => {
    var tokens = corrections.play()
    replanning.play(tokens)
    undoing.play(tokens)
    mistakes.play(edit tokens)
    refusals.play(edit tokens)
  })
}
