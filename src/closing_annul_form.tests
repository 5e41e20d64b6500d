// Annulling a closing, by the form on the Closings screen. The cases start from
// `set_up_two_closings`.
import test_tabs { BrowserTab, css, wait }
import server/scenarios
import ./account { signed_in }
import ./main { play }
import ./people { invited }
import ./team {
  admitted_total, annul_closing, change_terms, counsel, hold_closing, manager, move_to, rows_on,
  set_up_two_closings, terms_of,
}

fn submit(tab: BrowserTab, reason: Str) {
  tab.type("Reason", reason)
  tab.click("Annul it")
}

test "an admin annuls one closing and then the other, and both stay on the screen"
    with scenarios, test_tabs {
  play(() => {
    (mia, ada) = (manager(), signed_in("admin"))
    _ = set_up_two_closings(mia, counsel(), ada)
    (tab, overview_tab) = (ada.open_tab("/closings"), mia.open_tab("/"))
    rows = rows_on(tab, ".held")
    expect rows.size == 7 and not tab.is_visible("Annul closing 1")
    tab.click("Annul closing 2")
    expect tab.is_visible("This takes back €20,000,000, and leaves €100,000,000 admitted.")
    submit(tab, "Damson never signed")
    expect tab.texts(css("section h2")) == ["Draft of closing 3", "Closing 2 Annulled", "Closing 1"]
    expect tab.texts(css(".annulled .verdict > *"))
      == ["Annulled by Admin on Mar 1, 2027, 9:00 AM", "Damson never signed"]
    expect rows_on(tab, ".annulled") == rows[..4]
    expect not tab.is_visible("Annul it") and not tab.is_visible("Annul closing 2")
    wait(5s)
    expect overview_tab.texts(css(".headline .total")) == ["€120,000,000", "€100,000,000"]
    expect overview_tab.is_visible("The next closing would add €20,000,000")

    tab.click("Annul closing 1")
    expect tab.value("Reason") == ""
    submit(tab, "Held too early")
    expect tab.texts(css("section h2"))
      == ["Draft of closing 3", "Closing 2 Annulled", "Closing 1 Annulled"]
    expect tab.texts(css(".annulled blockquote")) == ["Damson never signed", "Held too early"]
    expect rows_on(tab, ".held") == rows and not tab.is_visible("Annul closing 1")
    expect tab.texts(css(".draft .stats dd"))
      == ["€0", "€120,000,000", "4 newcomers, 0 top-ups", "€120,000,000"]
    wait(5s)
    expect overview_tab.texts(css(".headline .total")) == ["€120,000,000"]

    tab.click("Hold this closing")
    tab.click("Hold it")
    expect tab.texts(css("section h2"))[..2] == ["Draft of closing 4", "Closing 3"]
  })
}

test "nobody but an admin is offered it, and a blank reason is refused" with scenarios, test_tabs {
  play(() => {
    (mia, carl, ada) = (manager(), counsel(), signed_in("admin"))
    _ = set_up_two_closings(mia, carl, ada)
    for client in [mia, carl, invited("vera", :viewer).0] {
      other_tab = client.open_tab("/closings")
      expect other_tab.is_visible("Closing 2") and not other_tab.screen().contains("Annul")
      other_tab.close()
    }

    tab = ada.open_tab("/closings")
    tab.click("Annul closing 2")
    submit(tab, " \u{a0} ")
    expect tab.is_visible("Give a reason.")

    // The server doesn't rely on the page for that.
    sender = ada.with_header("idempotency-key", "a-key-of-the-usual-length")
    refusal = sender.post("/_calls/register/annul", `{"number": 2, "reason": " "}`)
    expect refusal.status() == 400 and refusal.contains("Give a reason.")
    expect admitted_total(ada) == 120_000_000
  })
}

test "a reason of over 1,000 characters is refused, and stays in the form"
    with scenarios, test_tabs {
  play(() => {
    (mia, ada) = (manager(), signed_in("admin"))
    _ = set_up_two_closings(mia, counsel(), ada)
    (longest, too_long) = ("é".repeat(1_000), "x".repeat(1_001))
    sender = ada.with_header("idempotency-key", "a-key-of-the-usual-length")
    refusal = sender.post("/_calls/register/annul", "\{\"number\": 2, \"reason\": \"{too_long}\"}")
    expect refusal.status() == 400 and refusal.contains("Give a reason of up to 1,000 characters.")

    tab = ada.open_tab("/closings")
    tab.click("Annul closing 2")
    submit(tab, too_long)
    expect tab.is_visible("Give a reason of up to 1,000 characters.")
    expect tab.value("Reason") == too_long and admitted_total(ada) == 120_000_000
    submit(tab, longest)
    expect tab.texts(css(".annulled blockquote")) == [longest]
    expect admitted_total(ada) == 100_000_000
  })
}

test "an open form annuls only the closing that it was opened for" with scenarios, test_tabs {
  is_overtaken = each(false, true)
  play(() => {
    (mia, ada, abe) = (manager(), signed_in("admin"), invited("abe", :admin).0)
    ids = set_up_two_closings(mia, counsel(), ada)
    tab = ada.open_tab("/closings")
    tab.click("Annul closing 2")
    if is_overtaken {
      move_to(mia, ids["Elm"], :signed)
      hold_closing(abe)
    } else {
      annul_closing(abe, 2)
    }

    wait(5s)
    submit(tab, "A slip")
    if is_overtaken {
      expect tab.is_visible("Closing 2 can't be annulled while a later one, closing 3, stands.")
      expect tab.count(css(".annulled")) == 0 and admitted_total(mia) == 160_000_000
    } else {
      expect tab.is_visible("Closing 2 has already been annulled.")
      expect tab.count(css(".annulled")) == 1 and admitted_total(mia) == 100_000_000
    }
  })
}

test "the form says whose limit is in the way, and a lost reply annuls one closing"
    with scenarios, test_tabs {
  play(() => {
    (mia, ada) = (manager(), signed_in("admin"))
    alder = copy set_up_two_closings(mia, counsel(), ada)["Alder"]
    change_terms(mia, alder, terms_of("Alder", 55, 45.84))
    tab = ada.open_tab("/closings")
    tab.click("Annul closing 2")
    submit(tab, "A slip")
    expect tab.has_text(
      css("dialog .form-error"),
      "Alder would have €55,000,000 of €100,000,000, so their limit has to be at least 55%. A higher limit has to be confirmed and signed.",
    )

    change_terms(mia, alder, terms_of("Alder", 55, 55))
    tab.set_network(:lost_reply(1))
    tab.click("Annul it")
    wait(1m)
    expect admitted_total(mia) == 100_000_000 and not tab.is_visible("Annul it")
  })
}
