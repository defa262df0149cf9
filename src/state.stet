// The stored data, and the rules that every change to it has to follow.
import server/saved_state
import server/store
import ./accounts { Accounts }
import ./cemetery { Cemetery }
import ./misses { Misses }
import ./requests { Requests }
import ./walks { Walks }

pub data State {
  cemetery: Cemetery = Cemetery.new(),
  accounts: Accounts = Accounts.new(),
  requests: Requests = Requests.new(),
  walks: Walks = Walks.new(),
  misses: Misses = Misses.new(),
}

pub State is store.Tables

pub const database = saved_state.Database<State>.new()

pub State is saved_state.Stored {
  fn rules(_before: State, _after: State, edit _tx: saved_state.Tx) {}
}
