// These tests break each rule in `State.rules` on purpose. The mutations never do, so nothing else
// would notice if a rule were weakened or removed.
import ./team { terms_of }

fn alder() -> Investor {
  Investor { id: "1", terms: terms_of("Alder", 9), manager_id: "mia" }
}

// Returns the name of the rule that the edit breaks, starting from a State that has Mia's investor.
fn broken_rule(user_id: Str, role: Role, make_edit: fn(edit State)) -> Text? {
  var before = State {}
  before.investors.insert("1", alder())
  var after = copy before, tx = saved_state.fake_tx(user_id, Moment.epoch(), role.rank())
  make_edit(edit after)
  saved_state.run_rules(before, after, edit tx)
  tx.broken_rule.map(error => Text(error.text()))
}

test "only an admin can set someone else's name" {
  expect broken_rule("mia", :manager, db => db.names.put("mia", "Mia")) is none
  expect broken_rule("ada", :admin, db => db.names.put("mia", "Mia")) is none
  expect broken_rule("carl", :counsel, db => db.names.put("mia", "Mia")) is not none
}

test "only a manager or an admin adds an investor, as their own" {
  birch = Investor { ..alder(), id: "2", terms: terms_of("Birch", 5) }
  expect broken_rule("mia", each(:manager, :admin), db => db.save(birch)) is none
  expect broken_rule("mia", each(:waiting, :viewer, :counsel), db => db.save(birch)) is not none
  expect broken_rule("max", :manager, db => db.save(birch)) is not none
}
