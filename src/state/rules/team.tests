// Each test breaks a rule on purpose, with the helpers in state.tests.

test "only an admin can set someone else's name" {
  expect broken_rule("mia", :manager, alder(), db => db.names.put("mia", "Mia")) is none
  expect broken_rule("ada", :admin, alder(), db => db.names.put("mia", "Mia")) is none
  expect broken_rule("carl", :counsel, alder(), db => db.names.put("mia", "Mia")) is not none
}

test "only an open invitation has a sender" {
  expect broken_from(State {}, "ada", :admin, db => db.senders.put("bea", "ada"))
    == "an open invitation belongs to whoever last sent it"
}

// A fake change has no accounts, so nobody in it is an admin, or invited.
test "no invitation outlasts its sender's time as an admin" {
  var before = State {}
  before.senders.insert("bea", "bo")
  expect broken_from(before, "ada", :admin, db => db.names.put("bo", "Bo"))
    == "no invitation outlasts its sender's time as an admin"
  expect broken_from(before, "ada", :admin, db => db.senders.remove("bea")) is none
}
