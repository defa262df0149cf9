// STAFF_TOKENS=NAME:TOKEN,… walks --listen HOST:PORT [--data DIR]
//
// Bundles families' requests for grave photographs into walks for visitors. README.md lists the
// commands.
import cli
import net
import settings
import system
import tasks
import server/config
import server/jobs
import server/listener
import server/saved_state
import ./dispatch
import ./state { database }
import ./talk
import ./values { Name }

// The claims about changes are on `commands.run` and `dispatch.expire_walk`, which these two call.
// Any other command or job would get around them. The rest are the store's reads and its upkeep.
claim never uses saved_state.Store except [
  talk.save,
  end_expired_walks,
  saved_state.Database.state,
  saved_state.Database.attend,
]

data Options is cli.Cli {
  listen: net.Address,  // where clients connect
  data: cli.File?,      // the folder that holds the saved data (data by default)
}

fn read_staff_tokens() -> config.Tokens {
  tokens = config.tokens_from_env("STAFF_TOKENS")
  if tokens.names().any(name => Name.of(name) is none) {
    fail settings.invalid("STAFF_TOKENS", "a name has 1 to 64 of a-z, 0-9, '-' and '.'")
  }

  tokens
}

fn end_expired_walks() {
  jobs.when_due(
    database,
    state => state.walks.by_visitor.times(it => it.expires),
    (state, tx, visitor) => dispatch.expire_walk(edit state, visitor, tx.now),
  )
}

fn run_listener(address: net.Address, staff_tokens: config.Tokens) {
  has_listened = listener.serve(
    address.host,
    address.port,
    talk.options,
    port => Console.line("listening on {address.line_with_port(port)}"),
    connection => talk.handle_connection(edit connection, staff_tokens),
    talk.send_goodbye,
    background: end_expired_walks,
  )
  if not has_listened { tasks.quit(1) }
}

// The exit code is 2 for a bad setting, 3 if the data is in use, 4 if it's damaged, and 1 for any
// other failure.
fn main() {
  system.private_file_modes()  // so that this machine's other users can't read what it saves
  options = cli.read<Options>("walks")
  staff_tokens = read_staff_tokens()
  data: Path = options.data?.path() else "data"
  with saved_state.Store = database.open_in(data, saved_state.Options {}) {
    database.upkeep().run(() => run_listener(options.listen, staff_tokens))
  }
}
