// The stored data, and the rules that every change to it has to follow.
import server/saved_state
import server/store
import ./accounts { Accounts }
import ./cemetery { Cemetery }
import ./misses { Misses }
import ./requests { Requests }
import ./walks { Walks }

pub data State {
  cemetery: Cemetery = Cemetery.new(),
  accounts: Accounts = Accounts.new(),
  requests: Requests = Requests.new(),
  walks: Walks = Walks.new(),
  misses: Misses = Misses.new(),
}

pub State is store.Tables

pub const database = saved_state.Database<State>.new()

pub State is saved_state.Stored {
  // This runs after every change, and nothing is saved if a rule is broken.
  fn rules(before: State, after: State, edit tx: saved_state.Tx) {
    requests = after.requests.by_id

    answers_are_final =
      requests.all_old_rows(before.requests.by_id, request => request.answer is none)
    tx.guard_rule("an answer is never changed or removed", answers_are_final)

    nobody_is_left_out = requests.all_changes(before.requests.by_id, (_, _, request) => {
      answered = request else return true
      answered.answer is none or requests.count_by(it => it.open_by_grave, answered.grave) == 0
    })

    tx.guard_rule("an answer goes to every family that's waiting for the grave", nobody_is_left_out)

    stops_are_free = after.walks.by_visitor.all_changes(
      before.walks.by_visitor,
      (_, _, changed) => {
        walk = changed else return true
        not walk.unfinished.any(grave => after.misses.is_with_staff(grave))
      },
    )
    referrals_are_free = after.misses.by_grave.all_changes(
      before.misses.by_grave,
      (grave, _, _) => {
        not (after.misses.is_with_staff(grave) and after.walks.has_stop_at(grave))
      },
    )
    tx.guard_rule("a grave that's with staff is on no walk", stops_are_free and referrals_are_free)
  }
}
