// The stored data, and the rules that every change to it has to follow.
import server/saved_state
import server/store
import ./accounts { Accounts }
import ./cemetery { Cemetery }
import ./misses { Misses }
import ./reports { Reports }
import ./requests { Request, Requests }
import ./values { Name }
import ./walks { Walks }

pub data State {
  cemetery: Cemetery = Cemetery.new(),
  accounts: Accounts = Accounts.new(),
  requests: Requests = Requests.new(),
  walks: Walks = Walks.new(),
  misses: Misses = Misses.new(),
  reports: Reports = Reports.new(),
}

pub State is store.Tables

pub const database = saved_state.Database<State>.new()

// A grave is an unfinished stop on one walk at most, and not while it's with staff, or for a
// visitor who has missed it. The next request's id is the highest yet.
pub spec fn State.is_valid(self) -> Bool {
  @requests.is_valid() and every visitor: Name {
    every grave: Name {
      if @walks.has_stop(visitor, grave) {
        @misses.by_grave.row(grave) is not some(:referred(..))
          and @misses.by_grave.row(grave) != some(:once(visitor))
          and every other: Name { other == visitor or not @walks.has_stop(other, grave) }
      }
    }
  }
}

pub proof fn new_state_is_valid() { claim State {}.is_valid() }

pub State is saved_state.Stored {
  // This runs after every change, and nothing is saved if a rule is broken. It's also proved that
  // no command or job can break one.
  fn rules(before: State, after: State, edit tx: saved_state.Tx) {
    kept_answers = tx.keeps_rule(
      "an answered request never changes, except that a photographed one may be reopened",
      answers_are_kept(before, after),
    )
    proved require kept_answers

    kept_everyone = tx.keeps_rule(
      "an answer goes to every family that's waiting for the grave",
      nobody_is_left_out(before, after),
    )
    proved require kept_everyone

    // Those two are proved whatever was stored before, as `keeps_rule` asks. This one is proved
    // only for a change to a valid State, so it's guarded in the same way, but has its own proof
    // below.
    is_off_walks = referred_graves_are_off_walks(before, after)
    tx.guard_rule("a grave that's with staff is on no walk", is_off_walks)

    if not tx.skips_proof {
      proved require if before.is_valid() { after.is_valid() }
      proved require if before.is_valid() { is_off_walks }
    }
  }
}

fn answers_are_kept(before: State, after: State) -> Bool {
  after.requests.by_id.all_changes(before.requests.by_id, (_, earlier, request) => {
    was = earlier else return true
    match was.answer {
      none => true
      some(:photographed(_)) => request == some(Request { ..was, answer: none })
      some(:declined(_)) => false
    }
  })
}

fn nobody_is_left_out(before: State, after: State) -> Bool {
  after.requests.by_id.all_changes(before.requests.by_id, (_, _, request) => {
    answered = request else return true
    answered.answer is none or not after.requests.has_open_for(answered.grave)
  })
}

// A change to a walk could break this, and so could a change to a grave's misses. Without `inline`,
// `stet prove` still proves the rule, but reports that proof as empty.
inline fn referred_graves_are_off_walks(before: State, after: State) -> Bool {
  stops_are_free = after.walks.by_visitor.all_changes(before.walks.by_visitor, (_, _, changed) => {
    walk = changed else return true
    not walk.unfinished.any(grave => after.misses.is_with_staff(grave))
  })

  referrals_are_free = after.misses.by_grave.all_changes(before.misses.by_grave, (grave, _, _) => {
    not (after.misses.is_with_staff(grave) and after.walks.has_stop_at(grave))
  })

  stops_are_free and referrals_are_free
}
