// Who may send which command.
import ./accounts { Role }
import ./protocol { Command, Query }

pub fn may_run(role: Role, command: Command) -> Bool {
  match command {
    :set_place(..) | :set_path(..) | :set_open(..) | :set_grave(..) => role is :staff
    :enroll(..) | :reissue(_) | :revoke(_) => role is :staff
  }
}

pub fn may_ask(_role: Role, query: Query) -> Bool {
  match query {
    :places(_) | :paths(_) | :graves(_) => true
  }
}
