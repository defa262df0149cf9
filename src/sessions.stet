// Who is on a connection.
import net
import server/auth_throttle
import server/config
import ./accounts { Caller, TokenHash }
import ./rejection { Rejection }
import ./state { State }
import ./values { Name }

// A token can be revoked while its connection is open, so it's looked up again for each command.
// `all_staff` has every name in STAFF_TOKENS, which can't change while the server runs.
pub type Session = staff(name: Name, all_staff: List<Text>) | enrolled(TokenHash)

pub fn log_in(socket: net.Conn, token: Str, staff_tokens: config.Tokens, state: State) -> Session {
  hash = accounts.hash(token)
  if state.accounts.owner_of(hash) is not none { return :enrolled(hash) }

  match auth_throttle.verify_token_text(socket, token, staff_tokens) {
    :valid(name) =>
      :staff(Name.of(name) else panic("main has checked the staff's names"), staff_tokens.names())
    :invalid => fail Rejection.login
    :try_later => fail Rejection.busy
  }
}

pub fn Session.caller(self, state: State) -> Caller {
  match self {
    :staff(name, _) => Caller { role: :staff, name }
    :enrolled(token) => state.accounts.owner_of(token) else fail Rejection.login
  }
}

// REVOKE's reply depends on these. Only staff may send it, so nobody else's session has any.
pub fn Session.staff_names(self) -> [Text] {
  match self {
    :staff(_, all_staff) => all_staff
    :enrolled(_) => []
  }
}
