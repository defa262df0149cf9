// The commands that write. Each one edits a draft of the State, which is discarded if the command
// is rejected, so a command doesn't have to undo its earlier edits.
import ./protocol { Command }
import ./state { State }

// Returns the reply.
pub fn run(edit state: State, command: Command) -> Text {
  match command {
    :set_place(name, kind) => state.cemetery.set_place(name, kind)
    :set_path(name, from, to, seconds, surface) =>
      state.cemetery.set_path(name, from, to, seconds, surface)
    :set_open(path, is_open) => state.cemetery.set_open(path, is_open)
    :set_grave(name, grave) => state.cemetery.set_grave(name, grave)
  }

  "OK"
}
