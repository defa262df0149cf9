// Handles one connection. A write gets its reply only once it's safely on disk, and a read sees
// only what's on disk.
import codec
import error
import net
import server/config
import server/listener
import server/rate
import server/rules
import server/slots
import ./accounts { Caller }
import ./commands
import ./protocol { Command }
import ./queries
import ./rejection { Rejection }
import ./sessions { Session }
import ./state { database }

const max_line_size = 2_048

// Other writers wait while a walk is planned, which takes up to half a second at the largest size.
// WALK and REPLAN share this.
const walk_rate = rate.Rate { name: "walks", n: 20, per: 1m }

// This is enough for a phone that drops a connection every ten seconds, each of which is held until
// `idle_timeout`.
const connections_per_token = slots.Limit { name: "connections", max_per_key: 64 }

pub const options: listener.Options = listener.Options {
  idle_timeout: 10m,
  request_read_timeout: 30s,
  shutdown_timeout: 4s,
}

pub fn handle_connection(edit connection: listener.Connection, staff_tokens: config.Tokens) {
  first_line = connection.read_line(max_line_size)
  (session, caller) = log_in(connection.socket, first_line, staff_tokens) catch reason {
    return connection.send(error_line(reason))
  }

  match session {
    :staff(..) => serve_commands(edit connection, session, caller)
    // Counting by token lets REISSUE help an account whose old token is in a thief's hands.
    :enrolled(token) => {
      served = slots.try_run(connections_per_token, codec.hex(token), () => {
        serve_commands(edit connection, session, caller)
      })

      if served is none { connection.send(error_line(:busy)) }
    }
  }
}

fn log_in(socket: net.Conn, line: [u8], staff_tokens: config.Tokens) -> (Session, Caller) {
  state = database.state()
  session = sessions.log_in(socket, protocol.parse_login(line), staff_tokens, state)
  (session, session.caller(state))
}

fn serve_commands(edit connection: listener.Connection, session: Session, caller: Caller) {
  connection.send("OK {caller.role.name} {caller.name}\n")
  loop {
    connection.mark_idle()  // A shutdown doesn't wait for a connection that is between commands.
    line = connection.read_line(max_line_size)
    reply = respond(session, line) catch reason {
      if ends_connection(reason) { return connection.send(error_line(reason)) }
      reason.reply()
    }

    connection.send("{reply}\n")
  }
}

// After a line that isn't a command, the client may be speaking another protocol, so its later
// lines mustn't run. Nor may those that follow a withdrawn token, or a change that may be lost.
fn ends_connection(reason: Rejection) -> Bool { reason is :unknown | :login | :down }

fn error_line(reason: Rejection) -> Text { "{reason.reply()}\n" }

pub fn send_goodbye(socket: net.Conn, reason: listener.EndReason) {
  match reason {
    :full => _ = Net.write(socket, error_line(:busy))
    :too_long => _ = Net.write(socket, error_line(:long))
    :draining | :idle | :stopped(_) | :closed | :aborted => {}
  }
}

fn respond(session: Session, line: [u8]) -> Text {
  // This comes before the parser, whose rejections would keep a revoked token's connection open.
  caller = session.caller(database.state())
  match protocol.parse(line) {
    :query(query) => queries.run(database.state(), caller, query)
    :command(command) => {
      if command is :begin_walk(_) | :replan(..) and caller.role is :visitor {
        pace_walks(caller.name)
      }

      save(session, command)
    }
  }
}

fn pace_walks(visitor: Str) {
  if not rate.spend(walk_rate, visitor, 1) { fail Rejection.busy }
}

// Runs a command, and waits until its edits are on disk. The token is checked again, since an
// earlier change may revoke it while this one waits its turn.
fn save(session: Session, command: Command) -> Text {
  database.change(rules.no_caller(), (state, tx) => {
    commands.run(edit state, session.staff_names(), session.caller(state), command, tx.now)
  }) catch error.Error(failure) {
    Log.line("can't save a change: {failure}")
    fail Rejection.down
  }
}
