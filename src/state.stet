// The stored data, and the rules that every change to it follows.
import server/saved_state { Tx }
import server/store

// A person has one role at most. Until the admin gives them one, they can't do anything.
pub type Role = designer | reviewer | custodian

// The admin's rank in server/members. The admin hands out the roles, and holds none.
pub const admin_rank = 1

pub type State {
  pub roles: store.Table<Text, Role> = store.Table(),  // by member id
}

pub State is store.Tables

pub const database = saved_state.Database<State>.new()

pub State is saved_state.Stored {
  keeps_members = true

  // These are proved for every route, and checked again before each change is saved.
  fn rules(before: State, after: State, edit tx: Tx) {
    State { roles } = after

    set_by_admin =
      roles.all_changes(before.roles, (id, _, _) => tx.role >= admin_rank and id != tx.user_id)
    kept_roles = tx.keeps_rule("only the admin sets roles, and never their own", set_by_admin)
    proved require kept_roles
  }
}
