// Each test breaks a rule on purpose, with the helpers in state.tests.
import /share/stage { Stage }
import /src/team { terms_of }

const admitted_rule =
  "what's admitted is within each investor's terms, and adds up to the admitted total"

const money_rule = "only a closing admits money, and only its annulment takes it back"

// The rule that's broken by saving Alder so, after closing 1, with the event that fits best.
fn broken_by_admitted(now: Investor) -> Text? {
  was = Investor { ..signed(alder()), admitted: 9_000_000 }
  event: Event = if now.terms == was.terms {
    event_for(was, now)
  } else {
    :edited_and_unsigned(was.terms, now.terms)
  }

  broken_after_closing("mia", :admin, db => {
    db.investors.put("1", now)
    db.history.put(("1", "second"), Entry { ..entry("mia"), event })
  })
}

test "an admitted investor stays in the fund, for no less" {
  stage = each(Stage.in_talks, Stage.due_diligence, Stage.documents_out, Stage.withdrawn)
  rule: Text = "an admitted investor stays in the fund, for no less"
  expect broken_by_admitted(Investor { ..signed(alder()), admitted: 9_000_000, stage }) == rule
  expect broken_by_admitted(Investor { ..signed(alder()), admitted: 8_999_999 }) == rule
}

test "only a closing admits money, and its line says how much" {
  raised = Investor { ..signed(birch()), admitted: 1 }
  broken_with = [
    Event.admitted(1, 1, 1), :admitted(2, 1, 1), :admitted(2, 2, 1), :noted("Paid"),
  ].map(event => {
    broken_after_closing("ada", :admin, db => {
      db.investors.put("2", raised)
      db.history.put(("2", "second"), Entry { ..entry("ada"), event })
    }) else ""
  })

  expect broken_with == [money_rule, money_rule, truth_rule, truth_rule]
  expect broken_by("mia", :manager, alder(), Investor { ..birch(), admitted: 1 }) == truth_rule
}

test "a closing admits nobody whose terms aren't signed and confirmed" {
  was = each(confirmed(), Investor { ..alder(), stage: :signed })
  expect broken_rule("ada", :admin, was, db => {
    db.investors.put("1", Investor { ..was, admitted: 5 })
    db.history.put(("1", "second"), Entry { ..entry("ada"), event: :admitted(1, 5, 5) })
    db.closings.insert(1, Held { date: day(0), stamp: stamp("ada"), total: 5, rows: [] })
  }) == truth_rule
}

test "an annulment takes the money back, and its line says how much, and of which closing" {
  both = after_two_closings()
  mark = annulled_by("ada")
  expect broken_from(both, "ada", :admin, db => {
    edit_closing(edit db, 2, held => { held.annulment = mark })
  }) == admitted_rule

  broken_with = [
    Event.annulled(2, 5_000_000, 0), :annulled(1, 5_000_000, 0), :annulled(2, 4_000_000, 0),
    :annulled(2, 4_000_000, 1_000_000), :noted("Refunded"),
  ].map(event => {
    broken_from(both, "ada", :admin, db => {
      edit_closing(edit db, 2, held => { held.annulment = mark })
      db.investors.put("2", signed(birch()))
      db.history.put(("2", "second"), Entry { ..entry("ada"), event })
    }) else ""
  })

  expect broken_with == ["", money_rule, truth_rule, truth_rule, truth_rule]
}

test "what's admitted is within each investor's terms" {
  edited = Investor { ..alder(), admitted: 9_000_000, stage: :documents_out }
  expect broken_by_admitted(Investor { ..edited, terms: terms_of("Alder", 9, 100) }) is none
  expect broken_by_admitted(Investor {
    ..edited,
    terms: each(terms_of("Alder", 8), terms_of("Alder", 9, 99.99)),
  }) == admitted_rule
}

test "the admitted amounts add up to the admitted total" {
  expect broken_after_closing("ada", :admin, db => {
    hold_draft(edit db, "ada", day(0))
    edit_closing(edit db, 2, held => { held.total += 1 })
  }) == admitted_rule
}
