// The commands that write. Each one edits a draft of the State, which is discarded if the command
// is rejected, so a command doesn't have to undo its earlier edits.
import ./access
import ./accounts { Caller }
import ./dispatch
import ./protocol { Command }
import ./rejection { Rejection }
import ./replies
import ./state { State }

// Returns the reply.
pub fn run(edit state: State, caller: Caller, command: Command, now: Moment) -> Text {
  if not access.may_run(caller.role, command) { fail Rejection.denied }

  match command {
    :set_place(name, kind) => state.cemetery.set_place(name, kind)
    :set_path(name, from, to, seconds, surface) =>
      state.cemetery.set_path(name, from, to, seconds, surface)
    :set_open(path, is_open) => state.cemetery.set_open(path, is_open)
    :set_grave(name, grave) => state.cemetery.set_grave(name, grave)
    :enroll(role, name) => {
      token = accounts.new_token()
      state.accounts.enroll(role, name, accounts.hash(token))
      return "OK {token}"
    }
    :reissue(name) => {
      token = accounts.new_token()
      state.accounts.set_token(name, accounts.hash(token))
      return "OK {token}"
    }
    :revoke(name) => {
      state.accounts.set_token(name, none)
      _ = state.walks.end(name)
    }
    :request(grave) => {
      _ = state.cemetery.grave(grave)
      return "OK {state.requests.add(caller.name, grave, now)}"
    }
    :cancel(id) => state.requests.cancel(caller.name, id)
    :answer(grave, answer) => return "OK {dispatch.answer_for_staff(edit state, grave, answer)}"
    :requeue(grave) => dispatch.requeue(edit state, grave)
    :begin_walk(outing) => {
      dispatch.begin_walk(edit state, caller.name, outing, now)
      return replies.directions(state.cemetery, state.walks.of(caller.name))
    }
    :photographed(grave, link) => {
      dispatch.report_photograph(edit state, caller.name, grave, link)
      return replies.progress(state.cemetery, state.walks.of(caller.name))
    }
    :missing(grave) => {
      dispatch.report_missing(edit state, caller.name, grave)
      return replies.progress(state.cemetery, state.walks.of(caller.name))
    }
    :end_walk => return "OK {state.walks.end(caller.name)}"
  }

  "OK"
}
