// Each test breaks a rule on purpose, with the helpers in state.tests.
import /share/stage { Stage }
import /src/team { terms_of }

test "every change to an investor is in their history" {
  signed = Investor { ..alder(), stage: :signed }
  expect broken_rule("mia", :manager, alder(), db => db.investors.put("1", signed))
    == "every change to an investor is in their history"
}

test "the history is only added to, in one's own name" {
  new_key: (Text, Text) = ("1", "second")
  expect broken_rule("carl", :counsel, alder(), db => db.history.put(new_key, entry("carl")))
    is none
  expect broken_rule("carl", :counsel, alder(), db => db.history.put(new_key, entry("mia")))
    == growth_rule
  expect broken_rule("vera", :viewer, alder(), db => db.history.put(new_key, entry("vera")))
    == growth_rule
  expect broken_rule("ada", :admin, alder(), db => db.history.put(("1", "first"), entry("ada")))
    == growth_rule
  expect broken_rule("ada", :admin, alder(), db => db.history.remove(("1", "first"))) == growth_rule
}

// One change of each kind to Alder, and who may make it. Changes of one kind differ in a detail.
fn changes() -> List<(Text, Role, Investor)> {
  [
    ("mia", :manager, birch()),
    ("mia", :manager, Investor { ..birch(), terms: terms_of("Birch", 6) }),
    ("mia", :manager, Investor { ..alder(), terms: terms_of("Alder", 10) }),
    ("mia", :manager, Investor { ..alder(), terms: terms_of("Alder", 9, 5) }),
    ("mia", :manager, Investor { ..alder(), stage: :signed }),
    ("mia", :manager, Investor { ..alder(), stage: :withdrawn }),
    ("mia", :manager, Investor { ..alder(), follow_up: FollowUp { contact: "Ines" } }),
    ("mia", :manager, Investor { ..alder(), follow_up: FollowUp { contact: "Jan" } }),
    ("mia", :manager, Investor { ..alder(), manager_id: "max" }),
    ("mia", :manager, alder()),
    ("carl", :counsel, confirmed()),
    ("carl", :counsel, sent_back()),
    ("carl", :counsel, Investor { ..alder(), review: :sent_back(stamp("carl"), "Too low") }),
  ]
}

test "a line of history can't tell of another change" {
  for (user_id, role, now) in changes() {
    for (_, _, other) in changes() {
      broken = broken_by_telling(user_id, role, alder(), now, event_for(alder(), other))
      expect if other == now { broken is none } else { broken == truth_rule }
    }
  }
}

test "a line of history can't have the wrong terms or the wrong manager" {
  (ten, other) = (terms_of("Alder", 10), terms_of("Alder", 8))
  edited = Investor { ..alder(), terms: ten }
  handed = Investor { ..alder(), manager_id: "max" }
  expect broken_by_telling("mia", :manager, alder(), edited, :edited(other, ten)) == truth_rule
  expect broken_by_telling("carl", :counsel, alder(), confirmed(), :confirmed(other)) == truth_rule
  expect broken_by_telling("mia", :manager, alder(), handed, :handed_over("Moe")) == truth_rule
}

test "a line of history can't leave out part of a change" {
  now = each(
    birch(),
    Investor { ..alder(), terms: terms_of("Alder", 10) },
    Investor { ..alder(), manager_id: "max" },
  )
  also_moved = Investor { ..now, stage: each(:signed, :documents_out) }
  signs_new_terms = also_moved.stage is :signed and now.terms != alder().terms
  expect broken_by_telling("mia", :manager, alder(), also_moved, event_for(alder(), now))
    == if signs_new_terms { signature_rule } else { truth_rule }
}

test "a line of history says that an edit took back a signature just if it did" {
  was = Investor { ..alder(), stage: Stage.all[each(0..Stage.all.size)] }
  (raised, reworded) = (terms_of("Alder", 10), Terms { ..was.terms, wording: "Clause 4" })
  for terms in [raised, reworded] {
    takes_it_back = was.stage is :signed and terms == raised
    for stage in Stage.all {
      now = Investor { ..was, terms, stage }
      as_plain = broken_by_telling("mia", :manager, was, now, :edited(was.terms, terms))
      as_unsigned =
        broken_by_telling("mia", :manager, was, now, :edited_and_unsigned(was.terms, terms))
      expect (as_plain is none) == (not takes_it_back and stage == was.stage)
      expect (as_unsigned is none) == (takes_it_back and stage is :documents_out)
    }
  }
}

test "a line of history can't be backdated, doubled, or about nobody" {
  backdated = Entry { ..entry("mia"), at: present - 1s }
  expect broken_rule("mia", :manager, alder(), db => db.history.put(("1", "second"), backdated))
    == truth_rule
  expect broken_rule("mia", :manager, alder(), db => db.history.put(("2", "second"), entry("mia")))
    == truth_rule
  expect broken_rule("mia", :manager, alder(), db => {
    db.history.put(("1", "second"), entry("mia"))
    db.history.put(("1", "third"), entry("mia"))
  }) == truth_rule
}
