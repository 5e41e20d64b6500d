// What the server saves, and the rules that every change has to follow. access.stet says who may
// see and do what.
part access

import calls
import time
import server/backend { User }
import server/members
import server/saved_state { Tx }
import server/store
import ../share/admission { Admission, Admitted }
import ../share/amount { Amount }
import ../share/event { Event }
import ../share/reason { SavedReason }
import ../share/roles { Role }
import ../share/terms { Limit, name_key }
import ./admitted { Stake, check_annulment }
import ./agreed
import ./allocation
import ./figures
import ./fund_time
import ./investor { Investor, Stamp }
import ./investor_rules

pub type UserName = Text
  where not it.is_blank() and it.char_count() <= 100, "Enter a name of up to 100 characters."

pub type FundName = Text
  where not it.is_blank() and it.char_count() <= 120, "Enter a name of up to 120 characters."

// The target is the total that the fund is aiming for. It has no bearing on the trimming.
pub data Fund { name: FundName = "The fund", target: Amount? = none }

pub data InvestorIndexes { name: store.Index<Text> }

// An investor who was listed twice would get their percentage twice.
pub InvestorIndexes is store.Indexes<Text, Investor> {
  fn add_keys(edit self, _id: Text, investor: Investor) {
    @name.add_unique(name_key(investor.terms.name))
  }
}

// One line of an investor's history, with the fund's usable total before and after it.
pub data Entry { author_id: Text, at: Moment, event: Event, total_before: Int, total_after: Int }

pub data EntryIndexes { order: store.Index<Text> }

// The key is the investor's id and the entry's own, which sorts after all earlier ones.
pub EntryIndexes is store.Indexes<(Text, Text), Entry> {
  fn add_keys(edit self, key: (Text, Text), _entry: Entry) { @order.add(key.1) }
}

pub data Annulment { stamp: Stamp, reason: SavedReason }

// A closing that was held. `total` is all that it leaves admitted, and not just what it added.
pub data Held {
  date: time.Date,
  stamp: Stamp,
  total: Int,
  rows: List<Admission>,
  annulment: Annulment? = none,  // This is none while it stands.
}

type Closings = store.Table<Int, Held>

// All but the team's names and invitations is private to this module, whose methods ask for a
// Teammate.
pub type State {
  pub names: store.Table<Text, UserName> = store.Table(),  // by account id

  // Who last sent each open invitation, by the invitee's account id. Earlier releases didn't say.
  pub senders: store.Table<Text, Text> = store.Table(),

  fund: Fund = Fund {},
  investors: store.Table<Text, Investor, store.InMemory, InvestorIndexes> = store.Table(),
  history: store.Table<(Text, Text), Entry, store.InMemory, EntryIndexes> = store.Table(),
  closings: store.Table<Int, Held> = store.Table(),  // by number, from 1
}

pub State is store.Tables

pub const database = saved_state.Database<State>.new()

// Users sign in with an email address that they've shown is theirs. Their session is in a cookie.
pub const store_options: saved_state.Options = saved_state.Options {
  members: members.Options {
    token_transport: :cookie,
    names: :confirmed_emails,
    top_role: Role.admin.rank(),  // so that an admin who leaves can be removed by another
  },
}

pub State is saved_state.Stored {
  keeps_members = true
  keeps_jobs = true
  staff_role = Role.admin.rank()  // Only admins may call an export that takes `Staff`.

  // This runs after every change, and if a rule is broken, nothing is saved.
  fn rules(before: State, after: State, edit tx: Tx) {
    State { names, senders, fund, investors, history, closings } = after
    role = roles.with_rank(tx.role)

    only_own_name = names.all_changes(before.names, (member_id, _, _) => member_id == tx.user_id)
    tx.guard_rule("only an admin can set someone else's name", only_own_name or role is :admin)

    has_true_sender = senders.all_changes(before.senders, (invitee_id, _, now) => {
      is_open = tx.members.get(invitee_id)?.invited == true
      if is_open { now == tx.user_id } else { now is none }
    })

    tx.guard_rule("an open invitation belongs to whoever last sent it", has_true_sender)

    // The accounts aren't in State, so any change may have removed an admin.
    are_from_admins = senders.all().values().all(id => {
      tx.members.get(id) is some(sender)
        and sender.role == Role.admin.rank()
        and not sender.disabled
    })

    tx.guard_rule("no invitation outlasts its sender's time as an admin", are_from_admins)

    kept_fund = tx.keeps_rule(
      "only an admin sets the fund's name and target",
      fund == before.fund or role is :admin,
    )
    proved require kept_fund

    are_kept = investors.all_changes(before.investors, (_, _, now) => now is not none)
    kept_rows = tx.keeps_rule("no investor is deleted", are_kept)
    proved require kept_rows

    by_manager = investors.all_changes(before.investors, (_, was, now) => {
      investor_rules.is_managed_by(tx.user_id, role, was, now else return true)
    })

    kept_manager = tx.keeps_rule("only their manager or an admin changes an investor", by_manager)
    proved require kept_manager

    edits_unconfirm = investors.all_changes(before.investors, (_, was, now) => {
      investor_rules.edit_removes_confirmation(tx.user_id, was, now else return true)
    })

    kept_edits =
      tx.keeps_rule("new terms wait for counsel, in their author's name", edits_unconfirm)
    proved require kept_edits

    are_signed_for = investors.all_changes(before.investors, (_, was, now) => {
      investor_rules.signature_keeps_its_terms(was, now else return true)
    })

    kept_signatures =
      tx.keeps_rule("no signature outlives its name, amount or limit", are_signed_for)
    proved require kept_signatures

    latest_standing = latest_standing_number(before.closings)
    is_annulling =
      is_annulled(closings, latest_standing) and not is_annulled(before.closings, latest_standing)
    stay_admitted = investors.all_changes(before.investors, (_, was, now) => {
      investor_rules.admission_stands(was else return true, now else return true, is_annulling)
    })

    kept_admitted =
      tx.keeps_rule("an admitted investor stays in the fund, for no less", stay_admitted)
    proved require kept_admitted

    by_counsel = investors.all_changes(before.investors, (_, was, now) => {
      investor_rules.is_reviewed_by(tx.user_id, role, was, now else return true)
    })

    kept_counsel = tx.keeps_rule("only counsel reviews terms, and never their own", by_counsel)
    proved require kept_counsel

    is_recorded = investors.all_changes(before.investors, (id, _, _) => {
      history.count_under(id) > before.history.count_under(id)
    })

    kept_record = tx.keeps_rule("every change to an investor is in their history", is_recorded)
    proved require kept_record

    only_grows = history.all_changes(before.history, (_, was, now) => {
      was is none and now?.author_id == tx.user_id and role is :manager | :counsel | :admin
    })

    kept_history = tx.keeps_rule("the history is only added to, in one's own name", only_grows)
    proved require kept_history

    are_true = history.all_changes(before.history, (key, _, line) => {
      (id, entry) = (key.0, line else return true)
      now = investors.get(id) else return false
      entry.at == tx.now
        and history.count_under(id) == before.history.count_under(id) + 1
        and investor_rules.is_told_by(entry.event, before.investors.get(id), now)
        and not (entry.event is :handed_over(name) and name != (names.get(now.manager_id) else ""))
    })

    kept_truth = tx.keeps_rule("a line of history tells its own change, once", are_true)
    proved require kept_truth

    are_final = closings.all_changes(before.closings, (_, was, now) => {
      held = now else return false
      was is none or (held.annulment is not none and was == Held { ..held, annulment: none })
    })

    kept_closings =
      tx.keeps_rule("a held closing is never altered, except to annul it once", are_final)
    proved require kept_closings

    own_stamp = Stamp { by: tx.user_id, at: tx.now }
    by_admin = closings.all_changes(before.closings, (_, was, now) => {
      was is not none or (role is :admin and now?.stamp == own_stamp)
    })

    kept_admin = tx.keeps_rule("only an admin holds a closing, in their own name", by_admin)
    proved require kept_admin

    annul_the_latest = closings.all_changes(before.closings, (number, was, now) => {
      annulment = (now else return true).annulment else return true
      was is not none
        and number == latest_standing
        and role is :admin
        and annulment.stamp == own_stamp
    })

    kept_annulments = tx.keeps_rule(
      "only an admin annuls a closing, in their own name, and only the latest that stands",
      annul_the_latest,
    )
    proved require kept_annulments

    are_brief = closings.all_changes(before.closings, (_, _, now) => {
      ((now else return true).annulment else return true).reason.char_count() <= 1_000
    })

    kept_reasons = tx.keeps_rule("an annulment's reason has at most 1,000 characters", are_brief)
    proved require kept_reasons

    // This isn't among the invariants, since an earlier release's annulment may have broken it.
    kept_agreed = tx.keeps_rule(
      "an annulment leaves nobody over their agreed limit",
      not is_annulling or after.is_within_agreed_limits(),
    )
    proved require kept_agreed

    are_in_order = closings.all_changes(before.closings, (number, was, now) => {
      if was is not none { return true }
      date = (now else return true).date
      number == before.closings.size() + 1
        and date <= fund_time.today(tx.now)
        and (if before.closings.get(latest_standing) is some(earlier) {
          earlier.date <= date
        } else {
          true
        })
    })

    kept_order =
      tx.keeps_rule("closings are numbered and dated in order, up to today", are_in_order)
    proved require kept_order

    are_recent = closings.all_changes(before.closings, (_, was, now) => {
      was is not none or (now else return true).date.year >= 2000
    })

    kept_years = tx.keeps_rule("no closing is dated before 2000", are_recent)
    proved require kept_years

    // With the rule on what a line tells, this lets nothing else change what's admitted.
    name_their_closing = history.all_changes(before.history, (_, _, line) => {
      match (line else return true).event {
        :admitted(number, _, _) => closings.has(number) and not before.closings.has(number)
        :annulled(number, _, _) => is_annulling and number == latest_standing
        else => true
      }
    })

    kept_admissions = tx.keeps_rule(
      "only a closing admits money, and only its annulment takes it back",
      name_their_closing,
    )
    proved require kept_admissions

    // This has no guard, which would trim the whole fund twice more for each change.
    if not tx.skips_proof {
      proved require every key: (Text, Text) {
        if before.history.row(key) is none and history.row(key) is some(entry) {
          before.has_total(entry.total_before) and after.has_total(entry.total_after)
        }
      }

      // `invariants` guards this. Here it's proved that no change has to be stopped by that, though
      // `annul` has its own test of the sum.
      proved require if before.admissions_hold() { after.admissions_hold() }

      // A closing's rows are the draft of that moment, and say what everyone is then admitted for.
      proved require every number: Int {
        if before.admissions_hold()
            and before.closings.row(number) is none
            and closings.row(number) is some(held) {
          figures.is_draft(before.saved_investors(), held.total, held.rows)
            and figures.admits_usable(before.saved_investors(), held.total, after.saved_investors())
        }
      }

      // An annulment takes back all of its closing, and changes nothing else about anyone.
      proved require every number: Int {
        if before.closings.row(number) is some(held)
            and held.annulment is none
            and closings.row(number)?.annulment is not none {
          figures.are_taken_back(before.saved_investors(), held.rows, after.saved_investors())
        }
      }
    }
  }

  // A start tests this on all the rows too.
  fn invariants(before: State, after: State, edit checks: saved_state.Checks) {
    // A proof doesn't know that a start counts every row as changed, so a start also walks them.
    has_own_id = after.investors.all_changes(before.investors, (id, _, now) => {
      (now else return true).id == id
    })

    checks.guard_rule(
      "an investor is saved under their own id",
      has_own_id and (before.investors.size() > 0 or after.has_own_ids()),
    )
    proved require if before.is_valid() and checks.have_passed() { after.is_valid() }

    checks.guard_rule(
      "what's admitted is within each investor's terms, and adds up to the admitted total",
      after.has_sound_admissions(),
    )
  }
}

pub spec fn State.is_valid(self) -> Bool {
  every id: Text {
    if @investors.row(id) is some(investor) { investor.id == id }
  }
}

fn State.has_own_ids(self) -> Bool {
  claim if result { @is_valid() }

  @investors.all().to_list().all(((id, investor)) => investor.id == id)
}

// Whether the admitted amounts are within their investors' terms, and add up to the total of the
// latest closing that stands.
pub spec fn State.admissions_hold(self) -> Bool {
  figures.is_admitted_total(@saved_investors(), @saved_admitted_total())
}

fn State.has_sound_admissions(self) -> Bool {
  claim result == @admissions_hold()

  (investors, total) = (@investors.all().values(), admitted_total(@closings))
  investors.sum(it => it.admitted) == total
    and investors.all(it => investor_rules.allows_admitted(it, total))
}

fn State.is_within_agreed_limits(self) -> Bool {
  total = admitted_total(@closings)
  @investors.all().values().all(it => {
    limit = @agreed_limit(it.id) else return true
    it.admitted * 10_000 <= limit.units * total
  })
}

fn State.agreed_limit(self, id: Str) -> Limit? {
  events = @history.all().under(id).values().map(entry => copy entry.event)
  (try agreed.terms_in(events)).limit
}

// `admitted_total`, for claims to speak of.
pub spec fn State.saved_admitted_total(self) -> Int {
  @closings.row(@saved_latest_standing_number())?.total else 0
}

// `latest_standing_number`, for claims to speak of.
pub spec fn State.saved_latest_standing_number(self) -> Int {
  standing_up_to(@closings, @closings.size())
}

// The highest number up to this one whose closing isn't annulled, or 0.
spec fn standing_up_to(closings: Closings, number: Int) -> Int {
  claim result <= number and (result <= 0 or closings.row(result)?.annulment is none)
  claim every later in result + 1..=number { closings.row(later)?.annulment is not none }

  is_passed_over = number > 0 and closings.row(number)?.annulment is not none
  if is_passed_over { standing_up_to(closings, number - 1) } else { number }
}

pub proof fn new_state_is_valid() { claim State {}.is_valid() and State {}.admissions_hold() }

// Whether this is the usable total of the saved investors who count.
pub spec fn State.has_total(self, total: Int) -> Bool {
  figures.is_total(figures.counting(@saved_investors()), total)
}

// ## Changing rows

pub fn State.set_fund(edit self, take fund: Fund) { @fund = fund }

pub fn State.add(edit self, edit tx: Tx, investor: Investor) {
  check_has_name(investor)
  @check_name_is_free(investor)
  total_before = @usable_total()
  @investors.insert(investor.id, investor)
  @record(edit tx, investor.id, :added(investor.terms), total_before, @usable_total())
}

pub fn State.save(edit self, edit tx: Tx, investor: Investor, take event: Event) {
  // The investor keeps their place in the list, and nobody else changes.
  claim if succeeds and (old self).is_valid() {
    every i, was in (old self).saved_investors() {
      was.id != investor.id
        or identical(@saved_investors(), (old self).saved_investors().with_item_at(i, investor))
    }
  }

  if event is :edited(_, _) | :edited_and_unsigned(_, _) { check_has_name(investor) }
  @check_name_is_free(investor)
  total_before = @usable_total()
  @investors.put(investor.id, investor)
  @record(edit tx, investor.id, event, total_before, @usable_total())
}

// Returns the closing's number.
pub fn State.hold(edit self, edit tx: Tx, date: time.Date, take rows: List<Admission>) -> Int {
  claim @closings.row(result) is some(held)
    and (old self).has_total(held.total)
    and @has_total(held.total)
    and @has_a_line_for_each_change(old self)
    and @has_only_lines_of(old self, result, held.total, tx.now)
  claim every key: (Text, Text) {
    identical(@history.row(key), (old self).history.row(key))
      or @history.row(key)?.event is some(:admitted(_, _, _))
  }

  claim if (old self).admissions_hold()
      and figures.holding_up((old self).saved_investors()).is_empty() {
    @admissions_hold()
      and figures.admits_usable(
        (old self).saved_investors(),
        @saved_admitted_total(),
        @saved_investors(),
      )
  }

  (number, total) = (@closings.size() + 1, @usable_total())
  spec was = @saved_investors()
  spec admitted_before = @saved_admitted_total()
  amounts = @investors.all().values().map(it => topped_up(it, total))
  @set_admitted(edit tx, number, amounts, total)
  proof figures.topping_up(was, admitted_before, total, @saved_investors())
  @closings.insert(number, Held { date, stamp: Stamp { by: tx.user_id, at: tx.now }, total, rows })
  prove @has_total(total) and @saved_admitted_total() == total
  number
}

fn topped_up(investor: Investor, total: Int) -> Admitted {
  require total >= 0

  max(investor.admitted, allocation.usable_amount(investor, total) else 0)
}

// Marks the closing as annulled, and takes back all that it added. If that's refused, the store
// saves none of it.
pub fn State.annul(edit self, edit tx: Tx, number: Int, reason: SavedReason) {
  claim if succeeds and (old self).admissions_hold() { @admissions_hold() }
  claim if succeeds { @is_within_agreed_limits() }
  claim if succeeds and (old self).is_valid() { @is_valid() }
  claim if succeeds {
    @has_a_line_for_each_change(old self)
      and any usable: Int { @has_only_lines_of(old self, number, usable, tx.now) }
  }

  held = @closings.get(number) else panic("only a held closing is annulled")
  total = @usable_total()
  spec was = @saved_investors()
  spec admitted_before = @saved_admitted_total()
  @set_admitted(edit tx, number, amounts_before(@investors.all().values(), held.rows), total)
  proof figures.taking_back(was, held.rows, @saved_investors())
  proof figures.taken_back_amounts_fit(was, admitted_before, held.rows, @saved_investors())
  annulment = Annulment { stamp: Stamp { by: tx.user_id, at: tx.now }, reason }
  @closings.put(number, Held { ..held, annulment })
  (investors, admitted) = (@investors.all().values(), admitted_total(@closings))
  if investors.sum(it => it.admitted) != admitted {
    panic("a closing's rows start from the one that stands before it")
  }

  prove @has_only_lines_of(old self, number, total, tx.now)
  prove identical(investors, @saved_investors()) and admitted == @saved_admitted_total()
  stakes = investors.map(investor => Stake { investor, agreed_limit: @agreed_limit(investor.id) })
  check_annulment(number, stakes, admitted)
}

// Each investor's "admitted before" in a closing's rows, or what they have if they have no row.
fn amounts_before(investors: [Investor], rows: [Admission]) -> List<Admitted> {
  claim result.size == investors.size and every i, was in investors {
    figures.is_taken_back(was, rows, Investor { ..was, admitted: result[i] })
  }

  by_id = Map.of(rows, row => (copy row.id, row.before))
  investors.map(investor => {
    amount = by_id.get(investor.id) else investor.admitted
    if amount > investor.admitted { panic("an annulment raises nobody's amount") }
    amount
  })
}

// Admits each saved investor for the amount at their place in `amounts`, because closing `number`
// is held or annulled. That moves no usable amount, so each line of history has the same `total`
// before and after, and the fund isn't trimmed again for it.
fn State.set_admitted(edit self, edit tx: Tx, number: Int, amounts: [Admitted], total: Int) {
  proved require amounts.size == @saved_investors().size
    and every i, it in @saved_investors() { amounts[i] <= it.admitted or figures.counts(it) }

  claim @has_a_line_for_each_change(old self)
    and @has_only_lines_of(old self, number, total, tx.now)
  claim @saved_investors().size == amounts.size and every i, was in (old self).saved_investors() {
    identical(@saved_investors()[i], Investor { ..was, admitted: amounts[i] })
  }

  claim if (old self).is_valid() { @is_valid() }
  claim identical(@closings, old @closings) and identical(@names, old @names)

  spec start = self
  spec entries = @investors.entries()
  for done, id in @investors.all().keys() {
    invariant @investors.entries().size == entries.size
    invariant every i, (key, now) in @investors.entries() {
      key == entries[i].0
        and identical(
          now,
          if i < done { Investor { ..entries[i].1, admitted: amounts[i] } } else { entries[i].1 },
        )
    }

    invariant @has_a_line_for_each_change(start)
    invariant @has_only_lines_of(start, number, total, tx.now)
    invariant if start.is_valid() { @is_valid() }

    saved = @investors.get(id) else panic("no investor is deleted")
    admitted = amounts[done]
    if admitted == saved.admitted { continue }
    event: Event = if admitted > saved.admitted {
      :admitted(number, admitted - saved.admitted, admitted)
    } else {
      :annulled(number, saved.admitted - admitted, admitted)
    }

    prove identical(start.investors.row(id), some(saved))
    changed = Investor { ..saved, admitted }
    prove investor_rules.is_told_by(event, start.investors.row(id), changed)
    @investors.put(id, changed)
    @record(edit tx, id, event, total, total)
  }
}

// Whether each investor who has changed since `start` has one more line, and nobody else has.
spec fn State.has_a_line_for_each_change(self, start: State) -> Bool {
  every id: Text {
    new_lines = @history.count_in(:under(id)) - start.history.count_in(:under(id))
    new_lines == if identical(@investors.row(id), start.investors.row(id)) { 0 } else { 1 }
  }
}

// Whether each line that's new since `start` tells what this closing gave its investor, or what
// its annulment took back.
spec fn State.has_only_lines_of(self, start: State, number: Int, total: Int, at: Moment) -> Bool {
  every key: (Text, Text) {
    identical(@history.row(key), start.history.row(key))
      or (@history.row(key) is some(entry)
        and entry.at == at
        and @history.count_in(:under(key.0)) == start.history.count_in(:under(key.0)) + 1
        and (entry.total_before, entry.total_after) == (total, total)
        and start.investors.row(key.0) is some(was)
        and @investors.row(key.0) is some(now)
        and entry.event is :admitted(closing_number, _, _) | :annulled(closing_number, _, _)
        and closing_number == number
        and investor_rules.is_told_by(entry.event, was, now))
  }
}

// Every line of history is written here, which main.stet's claim about confirmations rests on.
fn State.record(
  edit self,
  edit tx: Tx,
  investor_id: Str,
  take event: Event,
  total_before: Int,
  total_after: Int,
) {
  entry = Entry { author_id: tx.user_id, at: tx.now, event, total_before, total_after }
  @history.insert((investor_id, tx.new_id()), entry)
}

fn is_annulled(closings: Closings, number: Int) -> Bool {
  closings.read(number, held => held.annulment is not none) else false
}

// The number of the latest closing that stands, or 0 if none does. Any later ones are annulled.
fn latest_standing_number(closings: Closings) -> Int {
  claim result == standing_up_to(closings, closings.size())

  var number = closings.size()
  while number > 0 and is_annulled(closings, number) {
    invariant standing_up_to(closings, number) == standing_up_to(closings, closings.size())

    number -= 1
  }

  number
}

// The total of the latest closing that stands, or 0 if none does.
fn admitted_total(closings: Closings) -> Int {
  closings.read(latest_standing_number(closings), held => held.total) else 0
}

fn State.usable_total(self) -> Int {
  claim @has_total(result)

  allocation.total_of(allocation.counted(@investors.all().values()))
}

// InvestorName can't say this, since the history may have such a name, and has to stay readable.
fn check_has_name(investor: Investor) {
  if name_key(investor.terms.name).is_empty() { fail calls.invalid("Enter a name.", field: "name") }
}

// The index would refuse a second one too, but not in words.
fn State.check_name_is_free(self, investor: Investor) {
  same_name = @investors.find(it => it.name, name_key(investor.terms.name))
  if same_name is some((id, other)) and id != investor.id {
    fail calls.invalid("{other.terms.name} is already on the list.", field: "name")
  }
}
