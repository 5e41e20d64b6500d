// What the server saves, and the rules that every change has to follow. access.stet says who may
// see and do what.
part access

import calls
import server/backend { User }
import server/members
import server/saved_state { Tx }
import server/store
import ../share/roles { Role }
import ../share/terms { name_key }
import ./investor { Investor }

pub type UserName = Text
  where not it.is_blank() and it.char_count() <= 100, "Enter a name of up to 100 characters."

pub data InvestorIndexes { name: store.Index<Text> }

// An investor who was listed twice would get their percentage twice.
pub InvestorIndexes is store.Indexes<Text, Investor> {
  fn add_keys(edit self, _id: Text, investor: Investor) {
    @name.add_unique(name_key(investor.terms.name))
  }
}

// All but the team's names is private to this module, whose methods ask for a Teammate.
pub type State {
  pub names: store.Table<Text, UserName> = store.Table(),  // by account id
  investors: store.Table<Text, Investor, store.InMemory, InvestorIndexes> = store.Table(),
}

pub State is store.Tables

pub const database = saved_state.Database<State>.new()

// Users sign in with an email address that they've shown is theirs. Their session is in a cookie.
pub const store_options: saved_state.Options = saved_state.Options {
  members: members.Options {
    token_transport: :cookie,
    names: :confirmed_emails,
    top_role: Role.admin.rank(),  // so that an admin who leaves can be removed by another
  },
}

pub State is saved_state.Stored {
  keeps_members = true
  keeps_jobs = true
  staff_role = Role.admin.rank()  // Only admins may call an export that takes `Staff`.

  // This runs after every change, and if a rule is broken, nothing is saved.
  fn rules(before: State, after: State, edit tx: Tx) {
    State { names, investors } = after
    role = roles.with_rank(tx.role)

    only_own_name = names.all_changes(before.names, (member_id, _, _) => member_id == tx.user_id)
    tx.guard_rule("only an admin can set someone else's name", only_own_name or role is :admin)

    is_added_by_manager = investors.all_changes(before.investors, (_, was, now) => {
      was is not none or (role is :manager | :admin and now?.manager_id == tx.user_id)
    })

    tx.guard_rule("only a manager or an admin adds an investor, as their own", is_added_by_manager)
  }
}

pub fn State.save(edit self, take investor: Investor) {
  same_name = @investors.find(it => it.name, name_key(investor.terms.name))
  if same_name is some((id, other)) and id != investor.id {
    fail calls.invalid("{other.terms.name} is already on the list.", field: "name")
  }

  @investors.put(copy investor.id, investor)
}
