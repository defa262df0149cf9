// These tests break each rule in `State.rules` on purpose, which the commands never do.
import ./helpers { as_staff, with_ada_on_walk }
import ./rejection { Rejection }
import ./values { RequestId }

// Returns whether the rules allow this edit. It starts from a State in which Ada's grave is on
// Vic's walk, and Ben's has this answer.
fn is_allowed(make_edit: fn(edit State) fails Rejection, answer: Str = "DECLINE ben No") -> Bool {
  var before = with_ada_on_walk()
  expect as_staff(edit before, answer) == "OK 1"

  var after = copy before, tx = saved_state.fake_tx("", Moment.epoch())
  make_edit(edit after)
  saved_state.run_rules(before, after, edit tx)
  tx.broken_rule is none
}

test "an answer can't be removed" {
  expect is_allowed(state => state.requests.cancel("cole", RequestId(1)))
  expect not is_allowed(state => { state.requests = Requests.new() })
}

fn is_allowed_with_recall(make_edit: fn(edit State) fails Rejection) -> Bool {
  is_allowed(answer: "DELIVER ben https://x", make_edit: state => {
    expect state.requests.recall("ben", "https://x") == 1
    make_edit(edit state)
  })
}

test "a photographed request can be reopened, but not replaced or removed in the same change" {
  expect is_allowed_with_recall(_ => {})
  expect not is_allowed_with_recall(state => state.requests.cancel("cole", RequestId(2)))
  expect not is_allowed_with_recall(state => {
    _ = state.requests.answer_all("ben", :photographed("https://y"))
  })
}

test "an answer can't leave a family waiting" {
  expect not is_allowed(state => {
    _ = state.requests.answer_all("ada", :photographed("ada.jpg"))
    _ = state.requests.add("byrne", "ada", Moment.epoch())
  })
}

test "a grave can't go to staff while it's on a walk" {
  expect is_allowed(state => state.misses.record("wes", "ada"))
  expect not is_allowed(state => {
    for visitor in ["wes", "zoe"] { state.misses.record(visitor, "ada") }
  })
}
