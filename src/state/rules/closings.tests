// Each test breaks a rule on purpose, with the helpers in state.tests.
import /src/team { terms_of }

// ## Holding

const final_rule = "a held closing is never altered, except to annul it once"

test "a held closing is never altered" {
  rule: Text = final_rule
  expect broken_after_closing("ada", :admin, db => db.closings.remove(1)) == rule
  expect broken_after_closing("ada", :admin, db => {
    edit_closing(edit db, 1, held => { held.rows[0].name = "Aspen" })
  }) == rule
}

test "only an admin holds a closing, in their own name" {
  rule: Text = "only an admin holds a closing, in their own name"
  expect broken_after_closing("ada", :admin, db => hold_draft(edit db, "ada", day(0))) is none
  expect broken_after_closing("mia", :manager, db => hold_draft(edit db, "mia", day(0))) == rule
  expect broken_after_closing("ada", :admin, db => {
    hold_draft(edit db, "ada", day(0))
    edit_closing(edit db, 2, held => { held.stamp.by = "abe" })
  }) == rule
}

test "a closing takes the next number" {
  expect broken_after_closing("ada", :admin, db => {
    db.closings.insert(3, db.closings.get(1) else panic("it was held"))
  }) == "a closing takes the next number"
}

const date_rule = "a closing isn't dated before 2000, before the latest that stands, or after today"

test "a closing isn't dated before the latest that stands, or after today" {
  for number in -2..=1 {
    broken = broken_after_closing("ada", :admin, db => hold_draft(edit db, "ada", day(number)))
    expect if number is -1 | 0 { broken is none } else { broken == date_rule }
  }
}

test "no closing is dated before 2000" {
  text = each("0027-01-09", "1999-12-31", "2000-01-01")
  date = time.Date.parse(text) else panic("it's a date")
  broken = broken_rule("ada", :admin, signed(alder()), db => hold_draft(edit db, "ada", date))
  expect if text == "2000-01-01" { broken is none } else { broken == date_rule }
}

// ## Annulling

const annulment_rule =
  "only an admin annuls a closing, in their own name, and only the latest that stands"

test "only an admin annuls a closing, in their own name, and only the latest that stands" {
  both = after_two_closings()
  expect broken_from(both, "ada", :admin, db => annul_as(edit db, "ada", 2)) is none
  expect broken_from(both, "mia", :manager, db => annul_as(edit db, "mia", 2)) == annulment_rule
  expect broken_from(both, "ada", :admin, db => {
    annul_as(edit db, "ada", 2)
    edit_closing(edit db, 2, held => { held.annulment = annulled_by("abe") })
  }) == annulment_rule

  expect broken_from(both, "ada", :admin, db => {
    edit_closing(edit db, 1, held => { held.annulment = annulled_by("ada") })
  }) == annulment_rule
}

test "annulling alters nothing else of a closing, and can't be undone or done again" {
  var db = after_two_closings()
  expect broken_from(db, "ada", :admin, changed => {
    annul_as(edit changed, "ada", 2)
    edit_closing(edit changed, 2, held => { held.rows.clear() })
  }) == final_rule

  annul_as(edit db, "ada", 2)
  expect broken_from(db, "ada", :admin, changed => changed.closings.remove(2)) == final_rule
  expect broken_from(db, "ada", :admin, changed => {
    edit_closing(edit changed, 2, held => { held.annulment = each(none, some(annulled_by("ada"))) })
  }) == final_rule
}

test "an annulment's reason has at most 1,000 characters" {
  size = each(1_000, 1_001)
  broken = broken_from(after_two_closings(), "ada", :admin, db => {
    annul_as(edit db, "ada", 2)
    edit_closing(edit db, 2, held => {
      held.annulment = Annulment { stamp: stamp("ada"), reason: "é".repeat(size) }
    })
  })

  rule: Text = "an annulment's reason has at most 1,000 characters"
  expect if size == 1_000 { broken is none } else { broken == rule }
}

test "an annulment leaves nobody over their agreed limit" {
  rule: Text = "an annulment leaves nobody over their agreed limit"
  for limit in [terms.Limit(99.99), 100] {
    var both = after_two_closings()
    agreed_terms = terms_of("Alder", 9, limit)
    events: List<Event> = [
      :confirmed(agreed_terms),
      :moved(:signed),
      :edited_and_unsigned(agreed_terms, alder().terms),
    ]
    for i, event in events {
      both.history.insert(("1", "{i}"), Entry { ..entry("mia"), event })
    }

    // This leaves Alder with all of the fund.
    broken = broken_from(both, "ada", :admin, db => {
      edit_closing(edit db, 2, held => { held.annulment = annulled_by("ada") })
      db.investors.put("2", signed(birch()))
      db.history.put(("2", "second"), Entry { ..entry("ada"), event: :annulled(2, 5_000_000, 0) })
    })

    expect if limit == 100 { broken is none } else { broken == rule }
  }
}
