// These tests break each rule in `State.rules` on purpose. The mutations never do, so nothing else
// would notice if a rule were weakened or removed.
import ./investor { Stamp }
import ./team { terms_of }

fn alder() -> Investor {
  Investor { id: "1", terms: terms_of("Alder", 9), author_id: "mia", manager_id: "mia" }
}

fn stamp(by: Str) -> Stamp { Stamp { by, at: Moment.epoch() } }

fn entry(author_id: Str) -> Entry {
  Entry { author_id, at: Moment.epoch(), event: :noted("Called"), total_before: 0, total_after: 0 }
}

fn confirmed() -> Investor { Investor { ..alder(), review: :confirmed(stamp("carl")) } }

// Returns the name of the rule that the edit breaks, starting from a State that has one investor.
fn broken_rule(user_id: Str, role: Role, was: Investor, make_edit: fn(edit State)) -> Text? {
  var before = State {}
  before.investors.insert(was.id, copy was)
  before.history.insert((was.id, "first"), entry(was.author_id))
  var after = copy before, tx = saved_state.fake_tx(user_id, Moment.epoch(), role.rank())
  make_edit(edit after)
  saved_state.run_rules(before, after, edit tx)
  tx.broken_rule.map(error => Text(error.text()))
}

fn may_save(user_id: Str, role: Role, was: Investor, now: Investor) -> Bool {
  broken_rule(user_id, role, was, db => {
    db.investors.put(now.id, now)
    db.history.put((now.id, "second"), entry(user_id))
  }) is none
}

test "only an admin can set someone else's name" {
  expect broken_rule("mia", :manager, alder(), db => db.names.put("mia", "Mia")) is none
  expect broken_rule("ada", :admin, alder(), db => db.names.put("mia", "Mia")) is none
  expect broken_rule("carl", :counsel, alder(), db => db.names.put("mia", "Mia")) is not none
}

test "only an admin sets the fund's name and target" {
  renamed = Fund { name: "Kirchberg I" }
  expect broken_rule("ada", :admin, alder(), db => db.set_fund(renamed)) is none
  expect broken_rule("mia", each(:manager, :counsel), alder(), db => db.set_fund(renamed))
    is not none
}

test "no investor is deleted" {
  expect broken_rule("ada", :admin, alder(), db => db.investors.remove("1"))
    == "no investor is deleted"
}

test "only a manager or an admin adds an investor, as their own and unconfirmed" {
  birch = Investor { ..alder(), id: "2", terms: terms_of("Birch", 5) }
  expect may_save("mia", each(:manager, :admin), alder(), birch)
  expect not may_save("mia", each(:waiting, :viewer, :counsel), alder(), birch)
  expect not may_save("max", :manager, alder(), Investor { ..birch, author_id: "max" })
  expect not may_save("mia", :manager, alder(), Investor { ..birch, review: confirmed().review })
}

test "only their manager or an admin edits an investor's terms, and in their own name" {
  edited = Investor { ..alder(), terms: terms_of("Alder", 10) }
  expect may_save("mia", :manager, alder(), edited)
  expect not may_save("mia", each(:viewer, :counsel), alder(), edited)
  expect may_save("ada", :admin, alder(), Investor { ..edited, author_id: "ada" })
  expect not may_save("ada", :admin, alder(), edited)
  expect not may_save("max", :manager, alder(), Investor { ..edited, author_id: "max" })
  expect not may_save("ada", :admin, alder(), Investor { ..alder(), author_id: "ada" })
}

test "only their manager or an admin records a signature, or hands an investor over" {
  changed = each(Investor { ..alder(), stage: :signed }, Investor { ..alder(), manager_id: "max" })
  expect may_save("mia", :manager, alder(), changed) and may_save("ada", :admin, alder(), changed)
  expect not may_save("max", each(:viewer, :manager, :counsel), alder(), changed)
}

test "an edit can't keep the confirmation" {
  new_terms = each(terms_of("Alder", 10), terms_of("Alder", 9, 5), terms_of("Aspen", 9))
  expect not may_save("mia", :manager, confirmed(), Investor { ..confirmed(), terms: new_terms })
  expect may_save("mia", :manager, confirmed(), Investor { ..alder(), terms: new_terms })
}

test "only counsel reviews terms, in their own name, and never confirms their own" {
  sent_back = Investor { ..alder(), review: :sent_back(stamp("carl"), "Unclear") }
  reviewed = each(confirmed(), copy sent_back)
  expect may_save("carl", :counsel, alder(), reviewed)
  expect not may_save("carl", each(:viewer, :manager, :admin), alder(), reviewed)
  expect not may_save("cleo", :counsel, alder(), reviewed)
  expect not may_save("mia", :counsel, alder(), Investor {
    ..alder(),
    review: :confirmed(stamp("mia")),
  })

  expect not may_save("mia", :manager, sent_back, alder())
}

test "every change to an investor is in their history" {
  signed = Investor { ..alder(), stage: :signed }
  expect broken_rule("mia", :manager, alder(), db => db.investors.put("1", signed))
    == "every change to an investor is in their history"
}

test "the history is only added to, in one's own name" {
  new_key: (Text, Text) = ("1", "second")
  expect broken_rule("carl", :counsel, alder(), db => db.history.put(new_key, entry("carl")))
    is none
  expect broken_rule("carl", :counsel, alder(), db => db.history.put(new_key, entry("mia")))
    is not none
  expect broken_rule("vera", :viewer, alder(), db => db.history.put(new_key, entry("vera")))
    is not none
  expect broken_rule("ada", :admin, alder(), db => db.history.put(("1", "first"), entry("ada")))
    is not none
  expect broken_rule("ada", :admin, alder(), db => db.history.remove(("1", "first"))) is not none
}
