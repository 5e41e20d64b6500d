// What can and can't be changed about an investor who has been admitted. The cases start from
// `set_up_fund`, whose first closing admits Alder, Birch and Cedar for €55m, €25m and €20m.
import calls { Edit }
import test_tabs { css }
import server/scenarios { TestClient }
import ../share/amount { Amount }
import ../share/stage { Stage }
import ../share/terms { Percent, Terms, percent }
import ./account { signed_in }
import ./admitted { check_terms }
import ./dossier
import ./history
import ./main { play }
import ./pipeline
import ./team {
  admitted_total, change_terms, confirm_terms, counsel, draft_of, hold_closing, manager, move_to,
  set_up_fund, terms_of, usable_total,
}

fn promising(name: Str, amount: Int, limit: terms.Limit?) -> Terms {
  Terms { name, amount: Amount { euros: amount }, limit }
}

// What the one investor who holds up the next closing needs.
fn needed(client: TestClient) -> Text {
  :held_up([holdup]) = draft_of(client) else panic("one investor should hold it up")
  "{holdup.name}: {holdup.needs.name}"
}

test "nobody withdraws an admitted investor, or edits their terms to below what's admitted"
    with scenarios {
  is_admin = each(false, true)
  play(() => {
    (mia, ada) = (manager(), signed_in("admin"))
    ids = set_up_fund(mia, counsel())
    hold_closing(ada)
    move_to(mia, ids["Damson"], :signed)
    by = if is_admin { ada } else { mia }
    before = (by.send(Server.pipeline.list()), by.send(Server.history.of_fund(none)))
    for stage in Stage.all.filter(it => it is not :signed) {
      expect move_to(by, ids["Birch"], stage) fails e
        and e.message
          == "Birch has been admitted, so they can't be withdrawn, or moved to any stage but Signed."
    }

    for (edited, ending) in [
      (promising("Birch", 24_999_999, 25), "so the lowest amount allowed is €25,000,000."),
      (terms_of("Birch", 90, 24.99), "so the lowest limit allowed is 25%."),
      (
        terms_of("Birch", 1, 1),
        "amount allowed is €25,000,000 and the lowest limit allowed is 25%.",
      ),
      (
        terms_of("Alder", 55, 50),
        "€55,000,000 of €100,000,000, so the lowest limit allowed is 55%.",
      ),
    ] {
      expect change_terms(by, ids[edited.name], edited) fails e and e.message.ends_with(ending)
    }

    expect (by.send(Server.pipeline.list()), by.send(Server.history.of_fund(none))) == before
    move_to(by, ids["Damson"], :withdrawn)
    change_terms(by, ids["Birch"], terms_of("Birch", 25, 25))
  })
}

test "an investor whose terms are edited stays admitted, and holds up the next closing"
    with scenarios {
  play(() => {
    (mia, carl, ada) = (manager(), counsel(), signed_in("admin"))
    ids = set_up_fund(mia, carl)
    alder = ids["Alder"]
    hold_closing(ada)
    move_to(mia, ids["Damson"], :signed)
    hold_closing(ada)
    expect change_terms(mia, alder, terms_of("Alder", 55, 45.83)) fails e
      and e.message.ends_with("the lowest limit allowed is 45.84%.")
    change_terms(mia, alder, terms_of("Alder", 55, 45.84))
    expect mia.send(Server.dossier.open(alder)).progress.stage == :documents_out
    expect move_to(mia, alder, each(:withdrawn, :in_talks)) fails e
      and e.message.contains("admitted")
    expect (usable_total(mia), needed(mia)) == (20_000_000, "Alder: both")
    confirm_terms(carl, alder)
    expect needed(mia) == "Alder: signature"
    move_to(mia, alder, :signed)
    expect usable_total(mia) == 120_000_000
    expect draft_of(mia) is :rows(rows) and rows.size == 4 and rows.all(row => row.added() == 0)
  })
}

test "the limit that a refusal gives is the lowest that's allowed" (
  own: amount.Euros,
  others: u32,
) {
  (admitted, total) = (Int(own), own + others)
  var lowest = 1
  while admitted * 10_000 > lowest * total { lowest += 1 }
  check_terms(promising("Alder", admitted, Percent.units(lowest)), admitted, total)
  if lowest == 1 { return }
  expect check_terms(
    promising("Alder", admitted, Percent.units(lowest - 1)),
    admitted,
    total,
  ) fails e and e.message.ends_with(" is {percent(Percent.units(lowest))}.")
}

test "both forms warn of holding up the next closing, but only for someone who is admitted"
    with scenarios, test_tabs {
  play(() => {
    (mia, carl) = (manager(), counsel())
    ids = set_up_fund(mia, carl)
    hold_closing(signed_in("admin"))
    move_to(mia, ids["Damson"], :signed)
    for name in ["Birch", "Damson"] {
      for (client, button) in [
        (copy mia, Text("Edit terms")),
        (copy carl, "Send back the terms of {name}"),
      ] {
        tab = client.open_tab("/investors/{ids[name]}")
        tab.click(button)
        expect tab.has_text(css("dialog"), "holds up the next closing") == (name == "Birch")
        tab.close()
      }
    }

    change_terms(mia, ids["Cedar"], Terms { ..terms_of("Cedar", 30, 20), wording: "Clause 4" })
    queue = carl.open_tab("/review")
    queue.click("Send back the terms of Cedar")
    expect queue.texts(css("dialog .alert"))
      == ["They stay admitted, and this holds up the next closing until they count again."]
  })
}

test "the form gives the lowest amount and limit at their fields" with scenarios, test_tabs {
  play(() => {
    mia = manager()
    birch = copy set_up_fund(mia, counsel())["Birch"]
    hold_closing(signed_in("admin"))
    tab = mia.open_tab("/investors/{birch}")
    tab.click("Edit terms")
    for (field, low, lowest) in [
      ("Amount promised (€)", "24,999,999", "€25,000,000"),
      ("Limit (% of the fund)", "24.99", "25%"),
    ] {
      tab.type(field, low)
      tab.click("Save for counsel")
      expect tab.has_text(css(".field-error"), "allowed is {lowest}.") and tab.is_focused(field)
      tab.type(field, lowest.replace("%", ""))
    }

    tab.click("Save for counsel")
    expect mia.send(Server.dossier.open(birch)).progress.terms == terms_of("Birch", 25, 25)
  })
}

test "going back to the terms that were signed clears an investor who won't sign new ones"
    with scenarios {
  play(() => {
    (mia, carl, ada) = (manager(), counsel(), signed_in("admin"))
    ids = set_up_fund(mia, carl)
    hold_closing(ada)
    move_to(mia, ids["Damson"], :signed)
    change_terms(mia, ids["Birch"], terms_of("Birch", 95, 30))
    expect needed(mia) == "Birch: both"
    change_terms(mia, ids["Birch"], terms_of("Birch", 90, 25))
    confirm_terms(carl, ids["Birch"])
    move_to(mia, ids["Birch"], :signed)
    hold_closing(ada)
    expect admitted_total(ada) == 120_000_000
  })
}
