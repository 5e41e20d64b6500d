// What the server saves. access.stet says who may see and do what, the parts in state/ change the
// rows, and those in state/rules/ have the rules that every change has to follow.
part access, state/investors, state/investor_names, state/closings
part state/rules/team
part state/rules/investors
part state/rules/history
part state/rules/closings
part state/rules/admitted

import calls
import time
import server/backend { User }
import server/members
import server/saved_state { Tx }
import server/store
import ../share/admission { Admission, Admitted }
import ../share/amount { Amount }
import ../share/event { Event }
import ../share/follow_up { FollowUp }
import ../share/reason { SavedReason }
import ../share/roles { Role }
import ../share/terms { Limit, Terms, name_key }
import ./admitted { Stake, check_annulment }
import ./agreed
import ./allocation
import ./figures
import ./fund_time
import ./investor { Investor, Stamp }

pub type UserName = Text
  where not it.is_blank() and it.char_count() <= 100, "Enter a name of up to 100 characters."

pub type FundName = Text
  where not it.is_blank() and it.char_count() <= 120, "Enter a name of up to 120 characters."

// The target is the total that the fund is aiming for. It has no bearing on the trimming.
pub data Fund { name: FundName = "The fund", target: Amount? = none }

// One line of an investor's history, with the fund's usable total before and after it.
pub data Entry { author_id: Text, at: Moment, event: Event, total_before: Int, total_after: Int }

pub data EntryIndexes { order: store.Index<Text> }

// The key is the investor's id and the entry's own, which sorts after all earlier ones.
pub EntryIndexes is store.Indexes<(Text, Text), Entry> {
  fn add_keys(edit self, key: (Text, Text), _entry: Entry) { @order.add(key.1) }
}

pub data Annulment { stamp: Stamp, reason: SavedReason }

// A closing that was held. `total` is all that it leaves admitted, and not just what it added.
pub data Held {
  date: time.Date,
  stamp: Stamp,
  total: Int,
  rows: List<Admission>,
  annulment: Annulment? = none,  // This is none while it stands.
}

type Closings = store.Table<Int, Held>

// All but the team's names and invitations is private to this module, whose methods ask for a
// Teammate.
pub type State {
  pub names: store.Table<Text, UserName> = store.Table(),  // by account id

  // Who last sent each open invitation, by the invitee's account id. Earlier releases didn't say.
  pub senders: store.Table<Text, Text> = store.Table(),

  fund: Fund = Fund {},
  investors: store.Table<Text, Investor, store.InMemory, InvestorIndexes> = store.Table(),
  history: store.Table<(Text, Text), Entry, store.InMemory, EntryIndexes> = store.Table(),
  closings: store.Table<Int, Held> = store.Table(),  // by number, from 1
}

pub State is store.Tables

pub const database = saved_state.Database<State>.new()

// Users sign in with an email address that they've shown is theirs. Their session is in a cookie.
pub const store_options: saved_state.Options = saved_state.Options {
  members: members.Options {
    token_transport: :cookie,
    names: :confirmed_emails,
    top_role: Role.admin.rank(),  // so that an admin who leaves can be removed by another
  },
}

pub State is saved_state.Stored {
  keeps_members = true
  keeps_jobs = true
  staff_role = Role.admin.rank()  // Only admins may call an export that takes `Staff`.

  // This runs after every change, and if a rule is broken, nothing is saved. Each subject's rules
  // are in state/rules/, in one of three forms:
  // - `keeps_rule`, with the `proved require` after it, is guarded and also proved of every change.
  // - `guard_rule` is only guarded. It's for the rules that turn on accounts, which are kept
  //   outside State, so the proofs know too little about them.
  // - A `proved require` under `if not tx.skips_proof` is only proved. It's for the rules that
  //   would be slow to guard.
  fn rules(before: State, after: State, edit tx: Tx) {
    // A new table won't compile until it's listed here, as a reminder to give it rules.
    State { names: _, senders: _, fund: _, investors: _, history: _, closings: _ } = after

    // With a `proved require` of its own, this function also passes on those of the ones it calls.
    kept_fund = tx.keeps_rule(
      "only an admin sets the fund's name and target",
      after.fund == before.fund or roles.with_rank(tx.role) is :admin,
    )
    proved require kept_fund

    team_rules(before, after, edit tx)
    investor_rules(before, after, edit tx)
    history_rules(before, after, edit tx)
    closing_rules(before, after, edit tx)
    annulment_rules(before, after, edit tx)
    admitted_rules(before, after, edit tx)
  }

  // A start tests these on all the rows too, so they're guarded, whatever is proved of a change.
  fn invariants(before: State, after: State, edit checks: saved_state.Checks) {
    investor_invariants(before, after, edit checks)
    proved require if before.is_valid() and checks.have_passed() { after.is_valid() }

    admitted_invariants(after, edit checks)
  }
}

pub proof fn new_state_is_valid() { claim State {}.is_valid() and State {}.admissions_hold() }

pub fn State.set_fund(edit self, take fund: Fund) { @fund = fund }
