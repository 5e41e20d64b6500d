// These tests break each rule in `State.rules` on purpose. The mutations never do, so nothing else
// would notice if a rule were weakened or removed.
import calls { Edit }
import ../share/stage { Stage }
import ./drafting
import ./investor { Stamp }
import ./pipeline
import ./team { terms_of }

const present = Moment.epoch() + 500_000h  // in January 2027

pub fn empty() -> State { State {} }

fn alder() -> Investor {
  Investor { id: "1", terms: terms_of("Alder", 9), author_id: "mia", manager_id: "mia" }
}

fn stamp(by: Str) -> Stamp { Stamp { by, at: present } }

fn entry(author_id: Str) -> Entry {
  Entry { author_id, at: present, event: :noted("Called"), total_before: 0, total_after: 0 }
}

fn confirmed() -> Investor { Investor { ..alder(), review: :confirmed(stamp("carl")) } }

fn sent_back() -> Investor {
  Investor { ..alder(), review: :sent_back(stamp("carl"), "Unclear") }
}

fn birch() -> Investor { Investor { ..alder(), id: "2", terms: terms_of("Birch", 5) } }

// Returns the name of the rule that the edit breaks, starting from a State that has one investor.
fn broken_rule(user_id: Str, role: Role, was: Investor, make_edit: fn(edit State)) -> Text? {
  var before = State {}
  before.investors.insert(was.id, copy was)
  before.history.insert((was.id, "first"), entry(was.author_id))
  broken_from(before, user_id, role, make_edit)
}

fn broken_from(before: State, user_id: Str, role: Role, make_edit: fn(edit State)) -> Text? {
  var after = copy before, tx = saved_state.fake_tx(user_id, present, role.rank())
  make_edit(edit after)
  saved_state.run_rules(before, after, edit tx)
  tx.broken_rule.map(error => Text(error.text()))
}

// The same, for saving an investor with a line of history that has this event.
fn broken_by_telling(
  user_id: Str,
  role: Role,
  was: Investor,
  now: Investor,
  event: Event,
) -> Text? {
  broken_rule(user_id, role, was, db => {
    db.investors.put(now.id, now)
    db.history.put((now.id, "second"), Entry { ..entry(user_id), event })
  })
}

// The same, with the event that fits best.
fn broken_by(user_id: Str, role: Role, was: Investor, now: Investor) -> Text? {
  broken_by_telling(user_id, role, was, now, event_for(was, now))
}

fn event_for(was: Investor, now: Investor) -> Event {
  if now.id != was.id { return :added(now.terms) }
  if now.terms != was.terms { return :edited(was.terms, now.terms) }
  if now.stage != was.stage { return :moved(now.stage) }
  if now.follow_up != was.follow_up { return :planned(now.follow_up) }
  if now.manager_id != was.manager_id { return :handed_over("") }
  if now.admitted < was.admitted {
    return :annulled(1, was.admitted - now.admitted, now.admitted)
  }

  if now.review == was.review { return :noted("Called") }
  if now.review is :sent_back(_, reason) { :sent_back(reason) } else { :confirmed(now.terms) }
}

// Several rules may refuse one change, so the tests say which has to.
const manager_rule = "only their manager or an admin changes an investor"
const edit_rule = "new terms wait for counsel, in their author's name"
const signature_rule = "no signature outlives its name, amount or limit"
const counsel_rule = "only counsel reviews terms, and never their own"
const growth_rule = "the history is only added to, in one's own name"
const truth_rule = "a line of history tells its own change, once"

test "only an admin can set someone else's name" {
  expect broken_rule("mia", :manager, alder(), db => db.names.put("mia", "Mia")) is none
  expect broken_rule("ada", :admin, alder(), db => db.names.put("mia", "Mia")) is none
  expect broken_rule("carl", :counsel, alder(), db => db.names.put("mia", "Mia")) is not none
}

test "only an admin sets the fund's name and target" {
  renamed = Fund { name: "Kirchberg I" }
  expect broken_rule("ada", :admin, alder(), db => db.set_fund(renamed)) is none
  expect broken_rule("mia", each(:manager, :counsel), alder(), db => db.set_fund(renamed))
    is not none
}

test "no investor is deleted" {
  expect broken_rule("ada", :admin, alder(), db => db.investors.remove("1"))
    == "no investor is deleted"
}

test "only a manager or an admin adds an investor, as their own and unconfirmed" {
  expect broken_by("mia", each(:manager, :admin), alder(), birch()) is none
  expect broken_by("mia", each(:waiting, :viewer, :counsel), alder(), birch()) == manager_rule
  expect broken_by("max", :manager, alder(), Investor { ..birch(), author_id: "max" })
    == manager_rule
  expect broken_by("mia", :manager, alder(), Investor { ..birch(), review: confirmed().review })
    == edit_rule
}

test "only their manager or an admin edits an investor's terms, and in their own name" {
  edited = Investor { ..alder(), terms: terms_of("Alder", 10) }
  expect broken_by("mia", :manager, alder(), edited) is none
  expect broken_by("mia", each(:viewer, :counsel), alder(), edited) == manager_rule
  expect broken_by("ada", :admin, alder(), Investor { ..edited, author_id: "ada" }) is none
  expect broken_by("ada", :admin, alder(), edited) == edit_rule
  expect broken_by("max", :manager, alder(), Investor { ..edited, author_id: "max" })
    == manager_rule
  expect broken_by("ada", :admin, alder(), Investor { ..alder(), author_id: "ada" }) == edit_rule
}

test "only their manager or an admin records a signature, or hands an investor over" {
  changed = each(Investor { ..alder(), stage: :signed }, Investor { ..alder(), manager_id: "max" })
  expect broken_by("mia", :manager, alder(), changed) is none
  expect broken_by("ada", :admin, alder(), changed) is none
  expect broken_by("max", each(:viewer, :manager, :counsel), alder(), changed) == manager_rule
}

test "an edit can't keep the confirmation" {
  new_terms = each(terms_of("Alder", 10), terms_of("Alder", 9, 5), terms_of("Aspen", 9))
  expect broken_by("mia", :manager, confirmed(), Investor { ..confirmed(), terms: new_terms })
    == edit_rule
  expect broken_by("mia", :manager, confirmed(), Investor { ..alder(), terms: new_terms }) is none
}

test "nobody's edit of a name, an amount or a limit can keep a signature, or bring one" {
  (user_id, role) = each(("mia", Role.manager), ("ada", Role.admin))
  was = Investor { ..each(alder(), confirmed(), sent_back()), stage: each(:signed, :in_talks) }
  new_terms = each(terms_of("Alder", 10), terms_of("Alder", 9, 5), terms_of("alder", 9))
  now = Investor { ..alder(), terms: new_terms, author_id: user_id, stage: :signed }
  expect broken_by(user_id, role, was, now) == signature_rule
}

test "nobody is added with a signature" {
  expect broken_by("mia", :manager, alder(), Investor { ..birch(), stage: :signed })
    == signature_rule
}

test "only counsel reviews terms, in their own name, and never confirms their own" {
  reviewed = each(confirmed(), sent_back())
  expect broken_by("carl", :counsel, alder(), reviewed) is none
  expect broken_by("carl", each(:viewer, :manager, :admin), alder(), reviewed) == counsel_rule
  expect broken_by("cleo", :counsel, alder(), reviewed) == counsel_rule

  own = Investor { ..alder(), review: :confirmed(stamp("mia")) }
  expect broken_by("mia", :counsel, alder(), own) == counsel_rule
  expect broken_by("mia", :manager, sent_back(), alder()) == counsel_rule
}

test "every change to an investor is in their history" {
  signed = Investor { ..alder(), stage: :signed }
  expect broken_rule("mia", :manager, alder(), db => db.investors.put("1", signed))
    == "every change to an investor is in their history"
}

test "the history is only added to, in one's own name" {
  new_key: (Text, Text) = ("1", "second")
  expect broken_rule("carl", :counsel, alder(), db => db.history.put(new_key, entry("carl")))
    is none
  expect broken_rule("carl", :counsel, alder(), db => db.history.put(new_key, entry("mia")))
    == growth_rule
  expect broken_rule("vera", :viewer, alder(), db => db.history.put(new_key, entry("vera")))
    == growth_rule
  expect broken_rule("ada", :admin, alder(), db => db.history.put(("1", "first"), entry("ada")))
    == growth_rule
  expect broken_rule("ada", :admin, alder(), db => db.history.remove(("1", "first"))) == growth_rule
}

// One change of each kind to Alder, and who may make it. Changes of one kind differ in a detail.
fn changes() -> List<(Text, Role, Investor)> {
  [
    ("mia", :manager, birch()),
    ("mia", :manager, Investor { ..birch(), terms: terms_of("Birch", 6) }),
    ("mia", :manager, Investor { ..alder(), terms: terms_of("Alder", 10) }),
    ("mia", :manager, Investor { ..alder(), terms: terms_of("Alder", 9, 5) }),
    ("mia", :manager, Investor { ..alder(), stage: :signed }),
    ("mia", :manager, Investor { ..alder(), stage: :withdrawn }),
    ("mia", :manager, Investor { ..alder(), follow_up: FollowUp { contact: "Ines" } }),
    ("mia", :manager, Investor { ..alder(), follow_up: FollowUp { contact: "Jan" } }),
    ("mia", :manager, Investor { ..alder(), manager_id: "max" }),
    ("mia", :manager, alder()),
    ("carl", :counsel, confirmed()),
    ("carl", :counsel, sent_back()),
    ("carl", :counsel, Investor { ..alder(), review: :sent_back(stamp("carl"), "Too low") }),
  ]
}

test "a line of history can't tell of another change" {
  for (user_id, role, now) in changes() {
    for (_, _, other) in changes() {
      broken = broken_by_telling(user_id, role, alder(), now, event_for(alder(), other))
      expect if other == now { broken is none } else { broken == truth_rule }
    }
  }
}

test "a line of history can't have the wrong terms or the wrong manager" {
  (ten, other) = (terms_of("Alder", 10), terms_of("Alder", 8))
  edited = Investor { ..alder(), terms: ten }
  handed = Investor { ..alder(), manager_id: "max" }
  expect broken_by_telling("mia", :manager, alder(), edited, :edited(other, ten)) == truth_rule
  expect broken_by_telling("carl", :counsel, alder(), confirmed(), :confirmed(other)) == truth_rule
  expect broken_by_telling("mia", :manager, alder(), handed, :handed_over("Moe")) == truth_rule
}

test "a line of history can't leave out part of a change" {
  now = each(
    birch(),
    Investor { ..alder(), terms: terms_of("Alder", 10) },
    Investor { ..alder(), manager_id: "max" },
  )
  also_moved = Investor { ..now, stage: each(:signed, :documents_out) }
  signs_new_terms = also_moved.stage is :signed and now.terms != alder().terms
  expect broken_by_telling("mia", :manager, alder(), also_moved, event_for(alder(), now))
    == if signs_new_terms { signature_rule } else { truth_rule }
}

test "a line of history says that an edit took back a signature just if it did" {
  was = Investor { ..alder(), stage: Stage.all[each(0..Stage.all.size)] }
  (raised, reworded) = (terms_of("Alder", 10), Terms { ..was.terms, wording: "Clause 4" })
  for terms in [raised, reworded] {
    takes_it_back = was.stage is :signed and terms == raised
    for stage in Stage.all {
      now = Investor { ..was, terms, stage }
      as_plain = broken_by_telling("mia", :manager, was, now, :edited(was.terms, terms))
      as_unsigned =
        broken_by_telling("mia", :manager, was, now, :edited_and_unsigned(was.terms, terms))
      expect (as_plain is none) == (not takes_it_back and stage == was.stage)
      expect (as_unsigned is none) == (takes_it_back and stage is :documents_out)
    }
  }
}

test "a line of history can't be backdated, doubled, or about nobody" {
  backdated = Entry { ..entry("mia"), at: present - 1s }
  expect broken_rule("mia", :manager, alder(), db => db.history.put(("1", "second"), backdated))
    == truth_rule
  expect broken_rule("mia", :manager, alder(), db => db.history.put(("2", "second"), entry("mia")))
    == truth_rule
  expect broken_rule("mia", :manager, alder(), db => {
    db.history.put(("1", "second"), entry("mia"))
    db.history.put(("1", "third"), entry("mia"))
  }) == truth_rule
}

test "an investor is saved under their own id" {
  expect broken_rule("mia", :manager, alder(), db => {
    db.investors.put("3", birch())
    db.history.put(("3", "second"), Entry { ..entry("mia"), event: :added(birch().terms) })
  }) == "an investor is saved under their own id"
}

test "a signature that an earlier release left standing lasts until the next edit of the amount" {
  (nine, twelve) = (terms_of("Alder", 9), terms_of("Alder", 12))
  saved = Investor { ..confirmed(), terms: twelve, stage: :signed }
  events: List<Event> = [:added(nine), :moved(:signed), :edited(nine, twelve), :confirmed(twelve)]
  var db = State {}
  db.investors.insert("1", saved)
  for i, event in events {
    db.history.insert(("1", "{i}"), Entry { ..entry("mia"), event })
  }

  expect db.usable_total() == 12_000_000
  expect broken_by("mia", :manager, saved, Investor { ..saved, manager_id: "max" }) is none

  var tx = saved_state.fake_tx("mia", present, Role.manager.rank())
  _ = pipeline.edit_terms(edit db, edit tx, "1", Edit.of(twelve, terms_of("Alder", 13)))
  expect db.investors.get("1")?.stage == :documents_out
}

// ## Closings

const admitted_rule =
  "what's admitted is within each investor's terms, and adds up to the admitted total"

const final_rule = "a held closing is never altered, except to annul it once"
const money_rule = "only a closing admits money, and only its annulment takes it back"

fn day(number: Int) -> time.Date { time.date(present).plus_days(number) else panic("a day") }

fn signed(investor: Investor) -> Investor {
  Investor { ..investor, review: confirmed().review, stage: :signed }
}

// Holds the draft as `user_id`, without the mutation's tests.
fn hold_draft(edit db: State, user_id: Str, date: time.Date) {
  var tx = saved_state.fake_tx(user_id, present, Role.admin.rank())
  _ = db.hold(edit tx, date, drafting.rows_at(db.investors.all().values(), db.usable_total()))
}

// Yesterday's closing admitted Alder for all of the fund's €9m. Birch has since signed for €5m.
fn after_a_closing() -> State {
  var db = State {}
  db.investors.insert("1", signed(alder()))
  hold_draft(edit db, "ada", day(-1))
  db.investors.insert("2", signed(birch()))
  db
}

fn broken_after_closing(user_id: Str, role: Role, make_edit: fn(edit State)) -> Text? {
  broken_from(after_a_closing(), user_id, role, make_edit)
}

fn edit_closing(edit db: State, number: Int, make_edit: fn(edit Held)) {
  expect db.closings.update(number, make_edit)
}

test "a held closing is never altered" {
  rule: Text = final_rule
  expect broken_after_closing("ada", :admin, db => db.closings.remove(1)) == rule
  expect broken_after_closing("ada", :admin, db => {
    edit_closing(edit db, 1, held => { held.rows[0].name = "Aspen" })
  }) == rule
}

test "only an admin holds a closing, in their own name" {
  rule: Text = "only an admin holds a closing, in their own name"
  expect broken_after_closing("ada", :admin, db => hold_draft(edit db, "ada", day(0))) is none
  expect broken_after_closing("mia", :manager, db => hold_draft(edit db, "mia", day(0))) == rule
  expect broken_after_closing("ada", :admin, db => {
    hold_draft(edit db, "ada", day(0))
    edit_closing(edit db, 2, held => { held.stamp.by = "abe" })
  }) == rule
}

test "a closing takes the next number" {
  expect broken_after_closing("ada", :admin, db => {
    db.closings.insert(3, db.closings.get(1) else panic("it was held"))
  }) == "a closing takes the next number"
}

const date_rule = "a closing isn't dated before 2000, before the latest that stands, or after today"

test "a closing isn't dated before the latest that stands, or after today" {
  for number in -2..=1 {
    broken = broken_after_closing("ada", :admin, db => hold_draft(edit db, "ada", day(number)))
    expect if number is -1 | 0 { broken is none } else { broken == date_rule }
  }
}

test "no closing is dated before 2000" {
  text = each("0027-01-09", "1999-12-31", "2000-01-01")
  date = time.Date.parse(text) else panic("it's a date")
  broken = broken_rule("ada", :admin, signed(alder()), db => hold_draft(edit db, "ada", date))
  expect if text == "2000-01-01" { broken is none } else { broken == date_rule }
}

test "only a closing admits money, and its line says how much" {
  raised = Investor { ..signed(birch()), admitted: 1 }
  broken_with = [
    Event.admitted(1, 1, 1), :admitted(2, 1, 1), :admitted(2, 2, 1), :noted("Paid"),
  ].map(event => {
    broken_after_closing("ada", :admin, db => {
      db.investors.put("2", raised)
      db.history.put(("2", "second"), Entry { ..entry("ada"), event })
    }) else ""
  })

  expect broken_with == [money_rule, money_rule, truth_rule, truth_rule]
  expect broken_by("mia", :manager, alder(), Investor { ..birch(), admitted: 1 }) == truth_rule
}

// The rule that's broken by saving Alder so, after closing 1, with the event that fits best.
fn broken_by_admitted(now: Investor) -> Text? {
  was = Investor { ..signed(alder()), admitted: 9_000_000 }
  event: Event = if now.terms == was.terms {
    event_for(was, now)
  } else {
    :edited_and_unsigned(was.terms, now.terms)
  }

  broken_after_closing("mia", :admin, db => {
    db.investors.put("1", now)
    db.history.put(("1", "second"), Entry { ..entry("mia"), event })
  })
}

test "an admitted investor stays in the fund, for no less" {
  stage = each(Stage.in_talks, Stage.due_diligence, Stage.documents_out, Stage.withdrawn)
  rule: Text = "an admitted investor stays in the fund, for no less"
  expect broken_by_admitted(Investor { ..signed(alder()), admitted: 9_000_000, stage }) == rule
  expect broken_by_admitted(Investor { ..signed(alder()), admitted: 8_999_999 }) == rule
}

test "what's admitted is within each investor's terms" {
  edited = Investor { ..alder(), admitted: 9_000_000, stage: :documents_out }
  expect broken_by_admitted(Investor { ..edited, terms: terms_of("Alder", 9, 100) }) is none
  expect broken_by_admitted(Investor {
    ..edited,
    terms: each(terms_of("Alder", 8), terms_of("Alder", 9, 99.99)),
  }) == admitted_rule
}

test "the admitted amounts add up to the admitted total" {
  expect broken_after_closing("ada", :admin, db => {
    hold_draft(edit db, "ada", day(0))
    edit_closing(edit db, 2, held => { held.total += 1 })
  }) == admitted_rule
}

test "a closing admits nobody whose terms aren't signed and confirmed" {
  was = each(confirmed(), Investor { ..alder(), stage: :signed })
  expect broken_rule("ada", :admin, was, db => {
    db.investors.put("1", Investor { ..was, admitted: 5 })
    db.history.put(("1", "second"), Entry { ..entry("ada"), event: :admitted(1, 5, 5) })
    db.closings.insert(1, Held { date: day(0), stamp: stamp("ada"), total: 5, rows: [] })
  }) == truth_rule
}

// ## Annulments

const annulment_rule =
  "only an admin annuls a closing, in their own name, and only the latest that stands"

// Annuls the closing as `user_id`, without the mutation's tests.
fn annul_as(edit db: State, user_id: Str, number: Int) {
  var tx = saved_state.fake_tx(user_id, present, Role.admin.rank())
  _ = tx.new_id()  // Each fake starts with the same id, which the closing's line already has.
  db.annul(edit tx, number, "A slip") catch refusal { panic("{refusal.message}") }
}

// Today's closing added Birch's €5m.
fn after_two_closings() -> State {
  var db = after_a_closing()
  hold_draft(edit db, "ada", day(0))
  db
}

test "only an admin annuls a closing, in their own name, and only the latest that stands" {
  both = after_two_closings()
  expect broken_from(both, "ada", :admin, db => annul_as(edit db, "ada", 2)) is none
  expect broken_from(both, "mia", :manager, db => annul_as(edit db, "mia", 2)) == annulment_rule
  expect broken_from(both, "ada", :admin, db => {
    annul_as(edit db, "ada", 2)
    edit_closing(edit db, 2, held => { held.annulment = annulled_by("abe") })
  }) == annulment_rule

  expect broken_from(both, "ada", :admin, db => {
    edit_closing(edit db, 1, held => { held.annulment = annulled_by("ada") })
  }) == annulment_rule
}

fn annulled_by(user_id: Str) -> Annulment { Annulment { stamp: stamp(user_id), reason: "Wrong" } }

test "annulling alters nothing else of a closing, and can't be undone or done again" {
  var db = after_two_closings()
  expect broken_from(db, "ada", :admin, changed => {
    annul_as(edit changed, "ada", 2)
    edit_closing(edit changed, 2, held => { held.rows.clear() })
  }) == final_rule

  annul_as(edit db, "ada", 2)
  expect broken_from(db, "ada", :admin, changed => changed.closings.remove(2)) == final_rule
  expect broken_from(db, "ada", :admin, changed => {
    edit_closing(edit changed, 2, held => { held.annulment = each(none, some(annulled_by("ada"))) })
  }) == final_rule
}

test "an annulment takes the money back, and its line says how much, and of which closing" {
  both = after_two_closings()
  mark = annulled_by("ada")
  expect broken_from(both, "ada", :admin, db => {
    edit_closing(edit db, 2, held => { held.annulment = mark })
  }) == admitted_rule

  broken_with = [
    Event.annulled(2, 5_000_000, 0), :annulled(1, 5_000_000, 0), :annulled(2, 4_000_000, 0),
    :annulled(2, 4_000_000, 1_000_000), :noted("Refunded"),
  ].map(event => {
    broken_from(both, "ada", :admin, db => {
      edit_closing(edit db, 2, held => { held.annulment = mark })
      db.investors.put("2", signed(birch()))
      db.history.put(("2", "second"), Entry { ..entry("ada"), event })
    }) else ""
  })

  expect broken_with == ["", money_rule, truth_rule, truth_rule, truth_rule]
}

test "an annulment leaves nobody over their agreed limit" {
  rule: Text = "an annulment leaves nobody over their agreed limit"
  for limit in [terms.Limit(99.99), 100] {
    var both = after_two_closings()
    agreed_terms = terms_of("Alder", 9, limit)
    events: List<Event> = [
      :confirmed(agreed_terms),
      :moved(:signed),
      :edited_and_unsigned(agreed_terms, alder().terms),
    ]
    for i, event in events {
      both.history.insert(("1", "{i}"), Entry { ..entry("mia"), event })
    }

    // This leaves Alder with all of the fund.
    broken = broken_from(both, "ada", :admin, db => {
      edit_closing(edit db, 2, held => { held.annulment = annulled_by("ada") })
      db.investors.put("2", signed(birch()))
      db.history.put(("2", "second"), Entry { ..entry("ada"), event: :annulled(2, 5_000_000, 0) })
    })

    expect if limit == 100 { broken is none } else { broken == rule }
  }
}

test "an annulment's reason has at most 1,000 characters" {
  size = each(1_000, 1_001)
  broken = broken_from(after_two_closings(), "ada", :admin, db => {
    annul_as(edit db, "ada", 2)
    edit_closing(edit db, 2, held => {
      held.annulment = Annulment { stamp: stamp("ada"), reason: "é".repeat(size) }
    })
  })

  rule: Text = "an annulment's reason has at most 1,000 characters"
  expect if size == 1_000 { broken is none } else { broken == rule }
}

// ## Invitations

// A fake change has no accounts, so nobody in it is an admin, or invited.
test "no invitation outlasts its sender's time as an admin" {
  var before = State {}
  before.senders.insert("bea", "bo")
  expect broken_from(before, "ada", :admin, db => db.names.put("bo", "Bo"))
    == "no invitation outlasts its sender's time as an admin"
  expect broken_from(before, "ada", :admin, db => db.senders.remove("bea")) is none
}

test "only an open invitation has a sender" {
  expect broken_from(State {}, "ada", :admin, db => db.senders.put("bea", "ada"))
    == "an open invitation belongs to whoever last sent it"
}
