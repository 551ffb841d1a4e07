// What the server saves. Rows are held in memory, and each change is synced to a log on disk before
// the reply is sent. rules.stet has what every change must obey.
part access
part rules

import calls
import server/backend { User }
import server/members
import server/saved_state
import server/store
import ../share/role { Role }
import ../share/words { Name }
import ./plant { Closure }
import ./roles

// A table without `pub` can only be reached through access.stet.
pub type State {
  pub names: store.Table<Text, Name> = store.Table(),  // by user id
  closures: store.Table<Text, Closure> = store.Table(),
}

pub State is store.Tables

pub const database = saved_state.Database<State>.new()

// Users sign in with an email address that they've shown is theirs. Their session is in a cookie.
pub const store_options: saved_state.Options = saved_state.Options {
  members: members.Options {
    token_transport: :cookie,
    names: :confirmed_emails,
    top_role: roles.rank(:admin),  // so that an admin who leaves can be removed by another
  },
}
