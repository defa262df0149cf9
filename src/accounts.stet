// The families and visitors whom staff have enrolled. Staff's own tokens come from the environment.
import codec
import sha256
import server/store
import ./rejection { Rejection }
import ./values { Name }

pub type Role = staff | family | visitor
pub data Caller { role: Role, name: Name }

// Only a token's hash is saved, so a copy of the data doesn't let anyone sign in.
pub type TokenHash = [u8; 32]

// A revoked account has no token. It's kept so that nobody else gets its name, and its history.
data Account { role: Role, token: TokenHash? }
data AccountIndexes { token: store.Index<TokenHash> }

AccountIndexes is store.Indexes<Name, Account> {
  fn add_keys(edit self, _name: Name, account: Account) {
    if account.token is some(token) { @token.add_unique(token) }
  }
}

pub type Accounts {
  by_name: store.Table<Name, Account, store.InMemory, AccountIndexes> = store.Table(),
}

pub Accounts is store.Tables

pub fn Accounts.new() -> Accounts { Accounts {} }

pub fn new_token() -> Text { codec.hex(Random.bytes(16)) }

pub fn hash(token: Str) -> TokenHash { sha256.sha256(token) }

pub fn Accounts.owner_of(self, token: TokenHash) -> Caller? {
  (name, account) = try @by_name.find(it => it.token, token)
  Caller { role: account.role, name }
}

pub fn Accounts.enroll(edit self, role: Role, name: Name, token: TokenHash) {
  if role is :staff { fail Rejection.bad }
  if @by_name.has(name) { fail Rejection.exists }
  @by_name.insert(name, Account { role, token })
}

// The account's earlier token stops working.
pub fn Accounts.set_token(edit self, name: Name, token: TokenHash?) {
  if not @by_name.update(name, account => { account.token = token }) { fail Rejection.no_account }
}

// Whether these are the accounts in `before`, except that this one has no token.
pub spec fn Accounts.only_revokes(self, before: Accounts, name: Name) -> Bool {
  before.by_name.row(name) is some(account)
    and @by_name.row(name) == some(Account { ..account, token: none })
    and @by_name.differs_only_at(before.by_name, name)
}
