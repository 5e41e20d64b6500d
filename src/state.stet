// What the server saves, and the rules that every change has to follow. access.stet says who may
// see and do what.
part access, state/investors, state/investor_names, state/closings

import calls
import time
import server/backend { User }
import server/members
import server/saved_state { Tx }
import server/store
import ../share/admission { Admission, Admitted }
import ../share/amount { Amount }
import ../share/event { Event }
import ../share/reason { SavedReason }
import ../share/roles { Role }
import ../share/terms { Limit, name_key }
import ./admitted { Stake, check_annulment }
import ./agreed
import ./allocation
import ./figures
import ./fund_time
import ./investor { Investor, Stamp }
import ./investor_rules

pub type UserName = Text
  where not it.is_blank() and it.char_count() <= 100, "Enter a name of up to 100 characters."

pub type FundName = Text
  where not it.is_blank() and it.char_count() <= 120, "Enter a name of up to 120 characters."

// The target is the total that the fund is aiming for. It has no bearing on the trimming.
pub data Fund { name: FundName = "The fund", target: Amount? = none }

// One line of an investor's history, with the fund's usable total before and after it.
pub data Entry { author_id: Text, at: Moment, event: Event, total_before: Int, total_after: Int }

pub data EntryIndexes { order: store.Index<Text> }

// The key is the investor's id and the entry's own, which sorts after all earlier ones.
pub EntryIndexes is store.Indexes<(Text, Text), Entry> {
  fn add_keys(edit self, key: (Text, Text), _entry: Entry) { @order.add(key.1) }
}

pub data Annulment { stamp: Stamp, reason: SavedReason }

// A closing that was held. `total` is all that it leaves admitted, and not just what it added.
pub data Held {
  date: time.Date,
  stamp: Stamp,
  total: Int,
  rows: List<Admission>,
  annulment: Annulment? = none,  // This is none while it stands.
}

type Closings = store.Table<Int, Held>

// All but the team's names and invitations is private to this module, whose methods ask for a
// Teammate.
pub type State {
  pub names: store.Table<Text, UserName> = store.Table(),  // by account id

  // Who last sent each open invitation, by the invitee's account id. Earlier releases didn't say.
  pub senders: store.Table<Text, Text> = store.Table(),

  fund: Fund = Fund {},
  investors: store.Table<Text, Investor, store.InMemory, InvestorIndexes> = store.Table(),
  history: store.Table<(Text, Text), Entry, store.InMemory, EntryIndexes> = store.Table(),
  closings: store.Table<Int, Held> = store.Table(),  // by number, from 1
}

pub State is store.Tables

pub const database = saved_state.Database<State>.new()

// Users sign in with an email address that they've shown is theirs. Their session is in a cookie.
pub const store_options: saved_state.Options = saved_state.Options {
  members: members.Options {
    token_transport: :cookie,
    names: :confirmed_emails,
    top_role: Role.admin.rank(),  // so that an admin who leaves can be removed by another
  },
}

pub State is saved_state.Stored {
  keeps_members = true
  keeps_jobs = true
  staff_role = Role.admin.rank()  // Only admins may call an export that takes `Staff`.

  // This runs after every change, and if a rule is broken, nothing is saved.
  fn rules(before: State, after: State, edit tx: Tx) {
    State { names, senders, fund, investors, history, closings } = after
    role = roles.with_rank(tx.role)

    only_own_name = names.all_changes(before.names, (member_id, _, _) => member_id == tx.user_id)
    tx.guard_rule("only an admin can set someone else's name", only_own_name or role is :admin)

    has_true_sender = senders.all_changes(before.senders, (invitee_id, _, now) => {
      is_open = tx.members.get(invitee_id)?.invited == true
      if is_open { now == tx.user_id } else { now is none }
    })

    tx.guard_rule("an open invitation belongs to whoever last sent it", has_true_sender)

    // The accounts aren't in State, so any change may have removed an admin.
    are_from_admins = senders.all().values().all(id => {
      tx.members.get(id) is some(sender)
        and sender.role == Role.admin.rank()
        and not sender.disabled
    })

    tx.guard_rule("no invitation outlasts its sender's time as an admin", are_from_admins)

    kept_fund = tx.keeps_rule(
      "only an admin sets the fund's name and target",
      fund == before.fund or role is :admin,
    )
    proved require kept_fund

    are_kept = investors.all_changes(before.investors, (_, _, now) => now is not none)
    kept_rows = tx.keeps_rule("no investor is deleted", are_kept)
    proved require kept_rows

    by_manager = investors.all_changes(before.investors, (_, was, now) => {
      investor_rules.is_managed_by(tx.user_id, role, was, now else return true)
    })

    kept_manager = tx.keeps_rule("only their manager or an admin changes an investor", by_manager)
    proved require kept_manager

    edits_unconfirm = investors.all_changes(before.investors, (_, was, now) => {
      investor_rules.edit_removes_confirmation(tx.user_id, was, now else return true)
    })

    kept_edits =
      tx.keeps_rule("new terms wait for counsel, in their author's name", edits_unconfirm)
    proved require kept_edits

    are_signed_for = investors.all_changes(before.investors, (_, was, now) => {
      investor_rules.signature_keeps_its_terms(was, now else return true)
    })

    kept_signatures =
      tx.keeps_rule("no signature outlives its name, amount or limit", are_signed_for)
    proved require kept_signatures

    latest_standing = latest_standing_number(before.closings)
    is_annulling =
      is_annulled(closings, latest_standing) and not is_annulled(before.closings, latest_standing)
    stay_admitted = investors.all_changes(before.investors, (_, was, now) => {
      investor_rules.admission_stands(was else return true, now else return true, is_annulling)
    })

    kept_admitted =
      tx.keeps_rule("an admitted investor stays in the fund, for no less", stay_admitted)
    proved require kept_admitted

    by_counsel = investors.all_changes(before.investors, (_, was, now) => {
      investor_rules.is_reviewed_by(tx.user_id, role, was, now else return true)
    })

    kept_counsel = tx.keeps_rule("only counsel reviews terms, and never their own", by_counsel)
    proved require kept_counsel

    is_recorded = investors.all_changes(before.investors, (id, _, _) => {
      history.count_under(id) > before.history.count_under(id)
    })

    kept_record = tx.keeps_rule("every change to an investor is in their history", is_recorded)
    proved require kept_record

    only_grows = history.all_changes(before.history, (_, was, now) => {
      was is none and now?.author_id == tx.user_id and role is :manager | :counsel | :admin
    })

    kept_history = tx.keeps_rule("the history is only added to, in one's own name", only_grows)
    proved require kept_history

    are_true = history.all_changes(before.history, (key, _, line) => {
      (id, entry) = (key.0, line else return true)
      now = investors.get(id) else return false
      entry.at == tx.now
        and history.count_under(id) == before.history.count_under(id) + 1
        and investor_rules.is_told_by(entry.event, before.investors.get(id), now)
        and not (entry.event is :handed_over(name) and name != (names.get(now.manager_id) else ""))
    })

    kept_truth = tx.keeps_rule("a line of history tells its own change, once", are_true)
    proved require kept_truth

    are_final = closings.all_changes(before.closings, (_, was, now) => {
      held = now else return false
      was is none or (held.annulment is not none and was == Held { ..held, annulment: none })
    })

    kept_closings =
      tx.keeps_rule("a held closing is never altered, except to annul it once", are_final)
    proved require kept_closings

    own_stamp = Stamp { by: tx.user_id, at: tx.now }
    by_admin = closings.all_changes(before.closings, (_, was, now) => {
      was is not none or (role is :admin and now?.stamp == own_stamp)
    })

    kept_admin = tx.keeps_rule("only an admin holds a closing, in their own name", by_admin)
    proved require kept_admin

    annul_the_latest = closings.all_changes(before.closings, (number, was, now) => {
      annulment = (now else return true).annulment else return true
      was is not none
        and number == latest_standing
        and role is :admin
        and annulment.stamp == own_stamp
    })

    kept_annulments = tx.keeps_rule(
      "only an admin annuls a closing, in their own name, and only the latest that stands",
      annul_the_latest,
    )
    proved require kept_annulments

    are_brief = closings.all_changes(before.closings, (_, _, now) => {
      ((now else return true).annulment else return true).reason.char_count() <= 1_000
    })

    kept_reasons = tx.keeps_rule("an annulment's reason has at most 1,000 characters", are_brief)
    proved require kept_reasons

    // This isn't among the invariants, since an earlier release's annulment may have broken it.
    kept_agreed = tx.keeps_rule(
      "an annulment leaves nobody over their agreed limit",
      not is_annulling or after.is_within_agreed_limits(),
    )
    proved require kept_agreed

    are_in_order = closings.all_changes(before.closings, (number, was, now) => {
      if was is not none { return true }
      date = (now else return true).date
      number == before.closings.size() + 1
        and date <= fund_time.today(tx.now)
        and (if before.closings.get(latest_standing) is some(earlier) {
          earlier.date <= date
        } else {
          true
        })
    })

    kept_order =
      tx.keeps_rule("closings are numbered and dated in order, up to today", are_in_order)
    proved require kept_order

    are_recent = closings.all_changes(before.closings, (_, was, now) => {
      was is not none or (now else return true).date.year >= 2000
    })

    kept_years = tx.keeps_rule("no closing is dated before 2000", are_recent)
    proved require kept_years

    // With the rule on what a line tells, this lets nothing else change what's admitted.
    name_their_closing = history.all_changes(before.history, (_, _, line) => {
      match (line else return true).event {
        :admitted(number, _, _) => closings.has(number) and not before.closings.has(number)
        :annulled(number, _, _) => is_annulling and number == latest_standing
        else => true
      }
    })

    kept_admissions = tx.keeps_rule(
      "only a closing admits money, and only its annulment takes it back",
      name_their_closing,
    )
    proved require kept_admissions

    // This has no guard, which would trim the whole fund twice more for each change.
    if not tx.skips_proof {
      proved require every key: (Text, Text) {
        if before.history.row(key) is none and history.row(key) is some(entry) {
          before.has_total(entry.total_before) and after.has_total(entry.total_after)
        }
      }

      // `invariants` guards this. Here it's proved that no change has to be stopped by that, though
      // `annul` has its own test of the sum.
      proved require if before.admissions_hold() { after.admissions_hold() }

      // A closing's rows are the draft of that moment, and say what everyone is then admitted for.
      proved require every number: Int {
        if before.admissions_hold()
            and before.closings.row(number) is none
            and closings.row(number) is some(held) {
          figures.is_draft(before.saved_investors(), held.total, held.rows)
            and figures.admits_usable(before.saved_investors(), held.total, after.saved_investors())
        }
      }

      // An annulment takes back all of its closing, and changes nothing else about anyone.
      proved require every number: Int {
        if before.closings.row(number) is some(held)
            and held.annulment is none
            and closings.row(number)?.annulment is not none {
          figures.are_taken_back(before.saved_investors(), held.rows, after.saved_investors())
        }
      }
    }
  }

  // A start tests this on all the rows too.
  fn invariants(before: State, after: State, edit checks: saved_state.Checks) {
    // A proof doesn't know that a start counts every row as changed, so a start also walks them.
    has_own_id = after.investors.all_changes(before.investors, (id, _, now) => {
      (now else return true).id == id
    })

    checks.guard_rule(
      "an investor is saved under their own id",
      has_own_id and (before.investors.size() > 0 or after.has_own_ids()),
    )
    proved require if before.is_valid() and checks.have_passed() { after.is_valid() }

    checks.guard_rule(
      "what's admitted is within each investor's terms, and adds up to the admitted total",
      after.has_sound_admissions(),
    )
  }
}

pub spec fn State.is_valid(self) -> Bool {
  every id: Text {
    if @investors.row(id) is some(investor) { investor.id == id }
  }
}

fn State.has_own_ids(self) -> Bool {
  claim if result { @is_valid() }

  @investors.all().to_list().all(((id, investor)) => investor.id == id)
}

// Whether the admitted amounts are within their investors' terms, and add up to the total of the
// latest closing that stands.
pub spec fn State.admissions_hold(self) -> Bool {
  figures.is_admitted_total(@saved_investors(), @saved_admitted_total())
}

fn State.has_sound_admissions(self) -> Bool {
  claim result == @admissions_hold()

  (investors, total) = (@investors.all().values(), admitted_total(@closings))
  investors.sum(it => it.admitted) == total
    and investors.all(it => investor_rules.allows_admitted(it, total))
}

fn State.is_within_agreed_limits(self) -> Bool {
  total = admitted_total(@closings)
  @investors.all().values().all(it => {
    limit = @agreed_limit(it.id) else return true
    it.admitted * 10_000 <= limit.units * total
  })
}

pub proof fn new_state_is_valid() { claim State {}.is_valid() and State {}.admissions_hold() }

pub fn State.set_fund(edit self, take fund: Fund) { @fund = fund }
