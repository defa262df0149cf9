// Who may send which command.
import ./accounts { Role }
import ./protocol { Command, Query }

pub fn may_run(role: Role, command: Command) -> Bool {
  match command {
    :set_place(..) | :set_path(..) | :set_open(..) | :set_grave(..) => role is :staff
    :enroll(..) | :reissue(_) | :revoke(_) => role is :staff
    :answer(..) | :recall(..) | :requeue(_) => role is :staff
    :request(_) | :cancel(_) => role is :family
    :begin_walk(_) | :replan(..) | :end_walk => role is :visitor
    :photographed(..) | :missing(_) | :undo(_) | :skip(_) => role is :visitor
    :report(_) | :retract(_) => role is :visitor
  }
}

pub fn may_ask(role: Role, query: Query) -> Bool {
  match query {
    :places(_) | :paths(_) | :graves(_) => true
    :queue(_) | :missed(_) | :referred(_) | :walks(_) | :reports(_) => role is :staff
    :requests(_) => role is :family
    :route => role is :visitor
  }
}
