// Each test breaks a rule on purpose, with the helpers in state.tests.
import calls { Edit }
import /src/pipeline
import /src/team { terms_of }

test "no investor is deleted" {
  expect broken_rule("ada", :admin, alder(), db => db.investors.remove("1"))
    == "no investor is deleted"
}

test "only a manager or an admin adds an investor, as their own and unconfirmed" {
  expect broken_by("mia", each(:manager, :admin), alder(), birch()) is none
  expect broken_by("mia", each(:waiting, :viewer, :counsel), alder(), birch()) == manager_rule
  expect broken_by("max", :manager, alder(), Investor { ..birch(), author_id: "max" })
    == manager_rule
  expect broken_by("mia", :manager, alder(), Investor { ..birch(), review: confirmed().review })
    == edit_rule
}

test "only their manager or an admin edits an investor's terms, and in their own name" {
  edited = Investor { ..alder(), terms: terms_of("Alder", 10) }
  expect broken_by("mia", :manager, alder(), edited) is none
  expect broken_by("mia", each(:viewer, :counsel), alder(), edited) == manager_rule
  expect broken_by("ada", :admin, alder(), Investor { ..edited, author_id: "ada" }) is none
  expect broken_by("ada", :admin, alder(), edited) == edit_rule
  expect broken_by("max", :manager, alder(), Investor { ..edited, author_id: "max" })
    == manager_rule
  expect broken_by("ada", :admin, alder(), Investor { ..alder(), author_id: "ada" }) == edit_rule
}

test "only their manager or an admin records a signature, or hands an investor over" {
  changed = each(Investor { ..alder(), stage: :signed }, Investor { ..alder(), manager_id: "max" })
  expect broken_by("mia", :manager, alder(), changed) is none
  expect broken_by("ada", :admin, alder(), changed) is none
  expect broken_by("max", each(:viewer, :manager, :counsel), alder(), changed) == manager_rule
}

test "an edit can't keep the confirmation" {
  new_terms = each(terms_of("Alder", 10), terms_of("Alder", 9, 5), terms_of("Aspen", 9))
  expect broken_by("mia", :manager, confirmed(), Investor { ..confirmed(), terms: new_terms })
    == edit_rule
  expect broken_by("mia", :manager, confirmed(), Investor { ..alder(), terms: new_terms }) is none
}

test "nobody's edit of a name, an amount or a limit can keep a signature, or bring one" {
  (user_id, role) = each(("mia", Role.manager), ("ada", Role.admin))
  was = Investor { ..each(alder(), confirmed(), sent_back()), stage: each(:signed, :in_talks) }
  new_terms = each(terms_of("Alder", 10), terms_of("Alder", 9, 5), terms_of("alder", 9))
  now = Investor { ..alder(), terms: new_terms, author_id: user_id, stage: :signed }
  expect broken_by(user_id, role, was, now) == signature_rule
}

test "nobody is added with a signature" {
  expect broken_by("mia", :manager, alder(), Investor { ..birch(), stage: :signed })
    == signature_rule
}

test "a signature that an earlier release left standing lasts until the next edit of the amount" {
  (nine, twelve) = (terms_of("Alder", 9), terms_of("Alder", 12))
  saved = Investor { ..confirmed(), terms: twelve, stage: :signed }
  events: List<Event> = [:added(nine), :moved(:signed), :edited(nine, twelve), :confirmed(twelve)]
  var db = State {}
  db.investors.insert("1", saved)
  for i, event in events {
    db.history.insert(("1", "{i}"), Entry { ..entry("mia"), event })
  }

  expect db.usable_total() == 12_000_000
  expect broken_by("mia", :manager, saved, Investor { ..saved, manager_id: "max" }) is none

  var tx = saved_state.fake_tx("mia", present, Role.manager.rank())
  _ = pipeline.edit_terms(edit db, edit tx, "1", Edit.of(twelve, terms_of("Alder", 13)))
  expect db.investors.get("1")?.stage == :documents_out
}

test "only counsel reviews terms, in their own name, and never confirms their own" {
  reviewed = each(confirmed(), sent_back())
  expect broken_by("carl", :counsel, alder(), reviewed) is none
  expect broken_by("carl", each(:viewer, :manager, :admin), alder(), reviewed) == counsel_rule
  expect broken_by("cleo", :counsel, alder(), reviewed) == counsel_rule

  own = Investor { ..alder(), review: :confirmed(stamp("mia")) }
  expect broken_by("mia", :counsel, alder(), own) == counsel_rule
  expect broken_by("mia", :manager, sent_back(), alder()) == counsel_rule
}

test "an investor is saved under their own id" {
  expect broken_rule("mia", :manager, alder(), db => {
    db.investors.put("3", birch())
    db.history.put(("3", "second"), Entry { ..entry("mia"), event: :added(birch().terms) })
  }) == "an investor is saved under their own id"
}
