// The cases start from `set_up_fund`, whose first closing admits Alder, Birch and Cedar for €55m,
// €25m and €20m.
import calls { Edit, Seen }
import tasks
import test_tabs { css, wait }
import server/scenarios { TestClient, kill, start }
import ../share/amount { Amount }
import ./account { signed_in }
import ./dossier
import ./history
import ./main { play }
import ./pipeline
import ./register
import ./team {
  add_signed, admitted_total, change_terms, confirm_terms, counsel, draft_of, hold_closing,
  lines_of, manager, march, move_to, next_closing, set_up_fund, terms_of, usable_total,
}

fn promising(name: Str, amount: Int, limit: terms.Limit?) -> Terms {
  Terms { name, amount: Amount { euros: amount }, limit }
}

// What the one investor who holds up the next closing needs.
fn needed(client: TestClient) -> Text {
  :held_up([holdup]) = draft_of(client) else panic("one investor should hold it up")
  "{holdup.name}: {holdup.needs.name}"
}

test "nobody withdraws an admitted investor, or edits their terms to below what's admitted"
    with scenarios {
  is_admin = each(false, true)
  play(() => {
    (mia, ada) = (manager(), signed_in("admin"))
    ids = set_up_fund(mia, counsel())
    hold_closing(ada)
    move_to(mia, ids["Damson"], :signed)
    by = if is_admin { ada } else { mia }
    before = (by.send(Server.pipeline.list()), by.send(Server.history.of_fund(none)))
    for stage in Stage.all.filter(it => it is not :signed) {
      expect move_to(by, ids["Birch"], stage) fails e
        and e.message
          == "Birch has been admitted, so they can't be withdrawn, or moved to any stage but Signed."
    }

    for (edited, ending) in [
      (promising("Birch", 24_999_999, 25), "so the lowest amount allowed is €25,000,000."),
      (terms_of("Birch", 90, 24.99), "so the lowest limit allowed is 25%."),
      (
        terms_of("Birch", 1, 1),
        "amount allowed is €25,000,000 and the lowest limit allowed is 25%.",
      ),
      (
        terms_of("Alder", 55, 50),
        "€55,000,000 of €100,000,000, so the lowest limit allowed is 55%.",
      ),
    ] {
      expect change_terms(by, ids[edited.name], edited) fails e and e.message.ends_with(ending)
    }

    expect (by.send(Server.pipeline.list()), by.send(Server.history.of_fund(none))) == before
    move_to(by, ids["Damson"], :withdrawn)
    change_terms(by, ids["Birch"], terms_of("Birch", 25, 25))
  })
}

test "an investor whose terms are edited stays admitted, and holds up the next closing"
    with scenarios {
  play(() => {
    (mia, carl, ada) = (manager(), counsel(), signed_in("admin"))
    ids = set_up_fund(mia, carl)
    alder = ids["Alder"]
    hold_closing(ada)
    move_to(mia, ids["Damson"], :signed)
    hold_closing(ada)
    expect change_terms(mia, alder, terms_of("Alder", 55, 45.83)) fails e
      and e.message.ends_with("the lowest limit allowed is 45.84%.")
    change_terms(mia, alder, terms_of("Alder", 55, 45.84))
    expect mia.send(Server.dossier.open(alder)).progress.stage == :documents_out
    expect move_to(mia, alder, each(:withdrawn, :in_talks)) fails e
      and e.message.contains("admitted")
    expect (usable_total(mia), needed(mia)) == (20_000_000, "Alder: both")
    confirm_terms(carl, alder)
    expect needed(mia) == "Alder: signature"
    move_to(mia, alder, :signed)
    expect usable_total(mia) == 120_000_000
    expect draft_of(mia) is :rows(rows) and rows.size == 4 and rows.all(row => row.added() == 0)
  })
}

test "an investor whose limit leaves them nothing isn't admitted" with scenarios {
  play(() => {
    (ada, carl) = (signed_in("admin"), counsel())
    _ = add_signed(ada, carl, promising("Oak", 5_000, none))
    pine = add_signed(ada, carl, terms_of("Pine", 1, 0.01))
    hold_closing(ada)
    expect ada.send(Server.register.read()).held[0].rows.map(row => (copy row.name, Int(row.after)))
      == [("Oak", 5_000)]
    move_to(ada, pine, :withdrawn)
    expect draft_of(ada) is :rows([_])
  })
}

test "of a closing and a withdrawal or a cut that race, just one goes through" with scenarios {
  is_withdrawal = each(false, true)
  play(() => {
    (mia, ada) = (manager(), signed_in("admin"))
    birch = copy set_up_fund(mia, counsel())["Birch"]
    (draft, progress) = (next_closing(ada), copy mia.send(Server.dossier.open(birch)).progress)
    cut = Edit.of(progress.terms, terms_of("Birch", 24, 25))
    (was_held, was_changed) = simulate(
      only: [],
      () => tasks.all(
        () => ada.send(Server.register.hold(Seen.of(draft), march(1))) succeeds,
        () => if is_withdrawal {
          mia.send(Server.pipeline.move(Seen.of(progress), :withdrawn)) succeeds
        } else {
          mia.send(Server.pipeline.edit_terms(birch, cut)) succeeds
        },
      ),
    )

    expect was_held != was_changed
    expect (mia.send(Server.dossier.open(birch)).progress == progress) == was_held
    expect ada.send(Server.register.read()).held.size == if was_held { 1 } else { 0 }
  })
}

test "the limit that a refusal gives is the lowest that's allowed" (
  own: amount.Euros,
  others: u32,
) {
  (admitted, total) = (Int(own), own + others)
  var lowest = 1
  while admitted * 10_000 > lowest * total { lowest += 1 }
  check_terms(promising("Alder", admitted, Percent.units(lowest)), admitted, total)
  if lowest == 1 { return }
  expect check_terms(
    promising("Alder", admitted, Percent.units(lowest - 1)),
    admitted,
    total,
  ) fails e and e.message.ends_with(" is {percent(Percent.units(lowest))}.")
}

test "an investor's screen has what each closing added, and offers no way out"
    with scenarios, test_tabs {
  play(() => {
    (mia, ada) = (manager(), signed_in("admin"))
    ids = set_up_fund(mia, counsel())
    tab = mia.open_tab("/investors/{ids["Birch"]}")
    expect tab.count(css(".admitted")) == 0 and not tab.is_disabled("Withdrawn")
    hold_closing(ada)
    move_to(mia, ids["Damson"], :signed)
    hold_closing(ada)
    kill()
    start([])
    tab.reload()
    expect tab.texts(css(".admitted dt")) == ["From closing 1", "From closing 2", "Admitted in all"]
    expect tab.texts(css(".admitted dd")) == ["+ €25,000,000", "+ €5,000,000", "€30,000,000"]
    expect tab.texts(css(".told"))[0]
      == "Admin held closing 2, which added €5,000,000. They're now admitted for €30,000,000."
    expect Stage.all.all(stage => tab.is_disabled(stage.label))

    tab.visit("/investors/{ids["Alder"]}")
    expect tab.texts(css(".admitted dd")) == ["+ €55,000,000", "€55,000,000"]
    change_terms(mia, ids["Alder"], terms_of("Alder", 56))
    wait(5s)
    expect tab.texts(css(".admitted dd")) == ["+ €55,000,000", "€55,000,000"]
    expect Stage.all.filter(stage => not tab.is_disabled(stage.label)) == [:signed]
  })
}

test "both forms warn of holding up the next closing, but only for someone who is admitted"
    with scenarios, test_tabs {
  play(() => {
    (mia, carl) = (manager(), counsel())
    ids = set_up_fund(mia, carl)
    hold_closing(signed_in("admin"))
    move_to(mia, ids["Damson"], :signed)
    for name in ["Birch", "Damson"] {
      for (client, button) in [
        (copy mia, Text("Edit terms")),
        (copy carl, "Send back the terms of {name}"),
      ] {
        tab = client.open_tab("/investors/{ids[name]}")
        tab.click(button)
        expect tab.has_text(css("dialog"), "holds up the next closing") == (name == "Birch")
        tab.close()
      }
    }

    change_terms(mia, ids["Cedar"], Terms { ..terms_of("Cedar", 30, 20), wording: "Clause 4" })
    queue = carl.open_tab("/review")
    queue.click("Send back the terms of Cedar")
    expect queue.texts(css("dialog .alert"))
      == ["They stay admitted, and this holds up the next closing until they count again."]
  })
}

test "the form gives the lowest amount and limit at their fields" with scenarios, test_tabs {
  play(() => {
    mia = manager()
    birch = copy set_up_fund(mia, counsel())["Birch"]
    hold_closing(signed_in("admin"))
    tab = mia.open_tab("/investors/{birch}")
    tab.click("Edit terms")
    for (field, low, lowest) in [
      ("Amount promised (€)", "24,999,999", "€25,000,000"),
      ("Limit (% of the fund)", "24.99", "25%"),
    ] {
      tab.type(field, low)
      tab.click("Save for counsel")
      expect tab.has_text(css(".field-error"), "allowed is {lowest}.") and tab.is_focused(field)
      tab.type(field, lowest.replace("%", ""))
    }

    tab.click("Save for counsel")
    expect mia.send(Server.dossier.open(birch)).progress.terms == terms_of("Birch", 25, 25)
  })
}

test "the overview has the admitted total, and what comes next" with scenarios, test_tabs {
  play(() => {
    (mia, carl, ada) = (manager(), counsel(), signed_in("admin"))
    ids = set_up_fund(mia, carl)
    tab = mia.open_tab("/")
    expect tab.texts(css(".headline .total")) == ["€100,000,000"]
    hold_closing(ada)
    move_to(mia, ids["Damson"], :signed)
    wait(5s)
    expect tab.texts(css(".headline .total")) == ["€120,000,000", "€100,000,000"]
    expect tab.is_visible("The next closing would add €20,000,000")

    hold_closing(ada)
    change_terms(mia, ids["Alder"], terms_of("Alder", 55, 45.84))
    wait(5s)
    expect tab.texts(css(".headline .total")) == ["€20,000,000", "€120,000,000"]
    expect tab.texts(css(".holdups li")) == ["Alder needs counsel's confirmation and a signature."]
    confirm_terms(carl, ids["Alder"])
    change_terms(mia, ids["Cedar"], Terms { ..terms_of("Cedar", 30, 20), wording: "Clause 4" })
    wait(5s)
    expect tab.texts(css(".holdups li"))
      == ["Alder needs a signature.", "Cedar needs counsel's confirmation."]
    expect not tab.has_text(css(".headline"), "would add")
  })
}

test "the list and its spreadsheet have each admitted amount beside the usable one"
    with scenarios, test_tabs {
  play(() => {
    mia = manager()
    ids = set_up_fund(mia, counsel())
    hold_closing(signed_in("admin"))
    move_to(mia, ids["Damson"], :signed)
    tab = mia.open_tab("/investors?sort=name")
    expect tab.texts(css("tbody td:nth-child(4)"))[..4]
      == ["€55,000,000", "€30,000,000", "€24,000,000", "€11,000,000"]
    expect tab.texts(css("tbody td:nth-child(5)"))[..4]
      == ["€55,000,000", "€25,000,000", "€20,000,000", "–"]
    lines = lines_of(mia, "/investors.csv")
    expect lines[0].ends_with(",Usable (EUR),Admitted (EUR)")
    expect lines[2] == "Birch,mia,Signed,Yes,90000000,25.00,30000000,25000000"
    expect lines[4] == "Damson,mia,Signed,Yes,11000000,,11000000,0"
  })
}

test "going back to the terms that were signed clears an investor who won't sign new ones"
    with scenarios {
  play(() => {
    (mia, carl, ada) = (manager(), counsel(), signed_in("admin"))
    ids = set_up_fund(mia, carl)
    hold_closing(ada)
    move_to(mia, ids["Damson"], :signed)
    change_terms(mia, ids["Birch"], terms_of("Birch", 95, 30))
    expect needed(mia) == "Birch: both"
    change_terms(mia, ids["Birch"], terms_of("Birch", 90, 25))
    confirm_terms(carl, ids["Birch"])
    move_to(mia, ids["Birch"], :signed)
    hold_closing(ada)
    expect admitted_total(ada) == 120_000_000
  })
}
