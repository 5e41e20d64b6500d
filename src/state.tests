// What the tests in state/rules/ share. Those break each rule on purpose. The mutations never do,
// so nothing else would notice if a rule were weakened or removed.
import ./drafting
import ./team { terms_of }

const present = Moment.epoch() + 500_000h  // in January 2027

pub fn empty() -> State { State {} }

fn alder() -> Investor {
  Investor { id: "1", terms: terms_of("Alder", 9), author_id: "mia", manager_id: "mia" }
}

fn stamp(by: Str) -> Stamp { Stamp { by, at: present } }

fn entry(author_id: Str) -> Entry {
  Entry { author_id, at: present, event: :noted("Called"), total_before: 0, total_after: 0 }
}

fn confirmed() -> Investor { Investor { ..alder(), review: :confirmed(stamp("carl")) } }

fn sent_back() -> Investor {
  Investor { ..alder(), review: :sent_back(stamp("carl"), "Unclear") }
}

fn birch() -> Investor { Investor { ..alder(), id: "2", terms: terms_of("Birch", 5) } }

// Returns the name of the rule that the edit breaks, starting from a State that has one investor.
fn broken_rule(user_id: Str, role: Role, was: Investor, make_edit: fn(edit State)) -> Text? {
  var before = State {}
  before.investors.insert(was.id, copy was)
  before.history.insert((was.id, "first"), entry(was.author_id))
  broken_from(before, user_id, role, make_edit)
}

fn broken_from(before: State, user_id: Str, role: Role, make_edit: fn(edit State)) -> Text? {
  var after = copy before, tx = saved_state.fake_tx(user_id, present, role.rank())
  make_edit(edit after)
  saved_state.run_rules(before, after, edit tx)
  tx.broken_rule.map(error => Text(error.text()))
}

// The same, for saving an investor with a line of history that has this event.
fn broken_by_telling(
  user_id: Str,
  role: Role,
  was: Investor,
  now: Investor,
  event: Event,
) -> Text? {
  broken_rule(user_id, role, was, db => {
    db.investors.put(now.id, now)
    db.history.put((now.id, "second"), Entry { ..entry(user_id), event })
  })
}

// The same, with the event that fits best.
fn broken_by(user_id: Str, role: Role, was: Investor, now: Investor) -> Text? {
  broken_by_telling(user_id, role, was, now, event_for(was, now))
}

fn event_for(was: Investor, now: Investor) -> Event {
  if now.id != was.id { return :added(now.terms) }
  if now.terms != was.terms { return :edited(was.terms, now.terms) }
  if now.stage != was.stage { return :moved(now.stage) }
  if now.follow_up != was.follow_up { return :planned(now.follow_up) }
  if now.manager_id != was.manager_id { return :handed_over("") }
  if now.admitted < was.admitted {
    return :annulled(1, was.admitted - now.admitted, now.admitted)
  }

  if now.review == was.review { return :noted("Called") }
  if now.review is :sent_back(_, reason) { :sent_back(reason) } else { :confirmed(now.terms) }
}

// Several rules may refuse one change, so the tests say which has to.
const manager_rule = "only their manager or an admin changes an investor"
const edit_rule = "new terms wait for counsel, in their author's name"
const signature_rule = "no signature outlives its name, amount or limit"
const counsel_rule = "only counsel reviews terms, and never their own"
const growth_rule = "the history is only added to, in one's own name"
const truth_rule = "a line of history tells its own change, once"

test "only an admin sets the fund's name and target" {
  renamed = Fund { name: "Kirchberg I" }
  expect broken_rule("ada", :admin, alder(), db => db.set_fund(renamed)) is none
  expect broken_rule("mia", each(:manager, :counsel), alder(), db => db.set_fund(renamed))
    is not none
}

// ## With closings

fn day(number: Int) -> time.Date { time.date(present).plus_days(number) else panic("a day") }

fn signed(investor: Investor) -> Investor {
  Investor { ..investor, review: confirmed().review, stage: :signed }
}

// Holds the draft as `user_id`, without the mutation's tests.
fn hold_draft(edit db: State, user_id: Str, date: time.Date) {
  var tx = saved_state.fake_tx(user_id, present, Role.admin.rank())
  _ = db.hold(edit tx, date, drafting.rows_at(db.investors.all().values(), db.usable_total()))
}

// Yesterday's closing admitted Alder for all of the fund's €9m. Birch has since signed for €5m.
fn after_a_closing() -> State {
  var db = State {}
  db.investors.insert("1", signed(alder()))
  hold_draft(edit db, "ada", day(-1))
  db.investors.insert("2", signed(birch()))
  db
}

fn broken_after_closing(user_id: Str, role: Role, make_edit: fn(edit State)) -> Text? {
  broken_from(after_a_closing(), user_id, role, make_edit)
}

fn edit_closing(edit db: State, number: Int, make_edit: fn(edit Held)) {
  expect db.closings.update(number, make_edit)
}

// Annuls the closing as `user_id`, without the mutation's tests.
fn annul_as(edit db: State, user_id: Str, number: Int) {
  var tx = saved_state.fake_tx(user_id, present, Role.admin.rank())
  _ = tx.new_id()  // Each fake starts with the same id, which the closing's line already has.
  db.annul(edit tx, number, "A slip") catch refusal { panic("{refusal.message}") }
}

// Today's closing added Birch's €5m.
fn after_two_closings() -> State {
  var db = after_a_closing()
  hold_draft(edit db, "ada", day(0))
  db
}

fn annulled_by(user_id: Str) -> Annulment { Annulment { stamp: stamp(user_id), reason: "Wrong" } }
