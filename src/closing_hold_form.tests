// Holding a closing, by the form on the Closings screen.
import test_tabs { css, wait }
import time
import server/scenarios { TestClient }
import ./account { signed_in }
import ./history
import ./main { play }
import ./register
import ./team {
  annul_closing, change_terms, counsel, hold_closing, manager, move_to, rows_on, send_terms_back,
  set_up_fund, set_up_two_closings, terms_of,
}

fn dates_held(client: TestClient) -> List<Text> {
  client.send(Server.register.read()).held.map(it => "{it.date}")
}

test "an admin is warned, mends the date, and holds two closings" with scenarios, test_tabs {
  play(() => {
    (mia, ada) = (manager(), signed_in("admin"))
    ids = set_up_fund(mia, counsel())
    expect not mia.open_tab("/closings").is_visible("Hold this closing")
    tab = ada.open_tab("/closings")
    tab.click("Hold this closing")
    expect tab.texts(css("dialog form > p")) == [
      "A closing is final unless an admin annuls it, which stays on record. It can't be changed, and those it admits can't be withdrawn while it stands.",
      "It adds €100,000,000, for an admitted total of €100,000,000.",
    ]
    tab.type("Date of the closing", "2027-03-02")
    tab.click("Hold it")
    expect tab.is_visible("A closing can't be dated in the future.")
    tab.type("Date of the closing", "2027-02-28")
    tab.click("Hold it")
    expect not tab.is_visible("Hold it")

    tab.click("Hold this closing")
    tab.click("Hold it")
    expect tab.is_visible("This closing would add nothing.")
    tab.click("Cancel")

    move_to(mia, ids["Damson"], :signed)
    tab.reload()
    rows: List<Text> = [
      "Damson Newcomer | €11,000,000 | No limit | €0 | €11,000,000 | €11,000,000",
      "Birch Top-up | €90,000,000 | 25% | €25,000,000 | €5,000,000 | €30,000,000",
      "Cedar Top-up | €30,000,000 | 20% | €20,000,000 | €4,000,000 | €24,000,000",
      "Alder Unchanged | €55,000,000 | No limit | €55,000,000 | €0 | €55,000,000",
    ]
    expect rows_on(tab, ".draft") == rows
    expect tab.texts(css(".draft .stats dd"))
      == ["€100,000,000", "€20,000,000", "1 newcomer, 2 top-ups", "€120,000,000"]
    tab.click("Hold this closing")
    tab.click("Hold it")
    expect tab.texts(css("section h2")) == ["Draft of closing 3", "Closing 2", "Closing 1"]
    expect tab.texts(css(".held hgroup p"))
      == ["Mar 1, 2027, held by Admin", "Feb 28, 2027, held by Admin"]
    expect rows_on(tab, ".held")[..4] == rows
    expect rows_on(tab, ".held")[4..].map(row => Text(row.cut(' ').0))
      == ["Alder", "Birch", "Cedar"]
  })
}

test "a date before 2000 is refused, even when no closing stands" with scenarios, test_tabs {
  play(() => {
    (mia, ada) = (manager(), signed_in("admin"))
    _ = set_up_two_closings(mia, counsel(), ada)
    annul_closing(ada, 2)
    annul_closing(ada, 1)
    tab = ada.open_tab("/closings")
    tab.click("Hold this closing")
    for date in ["0027-01-09", "1927-01-09", "1999-12-31"] {
      too_early: Text = "A closing can't be dated before 1 January 2000."
      day = time.Date.parse(date) else panic("it's a date")
      expect hold_closing(ada, day) fails e and e.message == too_early

      // The form itself stops a year that's too short.
      tab.type("Date of the closing", date)
      tab.click("Hold it")
      expect tab.is_visible(if day.year == 27 { "Enter the year in full." } else { too_early })
    }

    tab.type("Date of the closing", "2000-01-01")
    tab.click("Hold it")
    expect dates_held(ada) == ["2000-01-01", "2027-03-01", "2027-02-27"]
  })
}

test "the date is today's in Luxembourg, on a screen that has been open since yesterday"
    with scenarios, test_tabs {
  play(() => {
    ada = signed_in("admin")
    _ = set_up_fund(ada, counsel())
    tab = ada.open_tab("/closings")
    wait(14h + 30m)  // It's half past midnight there, and still the 1st in UTC.
    tab.click("Hold this closing")
    expect tab.value("Date of the closing") == "2027-03-02"
    tab.click("Hold it")
    expect dates_held(ada) == ["2027-03-02"]
  })
}

test "a draft that changes under the admin isn't held at that press" with scenarios, test_tabs {
  is_asking = each(false, true)
  play(() => {
    (mia, ada) = (manager(), signed_in("admin"))
    ids = set_up_fund(mia, counsel())
    tab = ada.open_tab("/closings")
    if is_asking { tab.click("Hold this closing") }
    move_to(mia, ids["Elm"], :signed)
    wait(5s)
    if not is_asking { tab.click("Hold this closing") }
    tab.click("Hold it")
    expect dates_held(ada).is_empty() and tab.has_text(css("dialog .form-error"), "changed")
    expect tab.is_visible("It adds €137,500,000, for an admitted total of €137,500,000.")
    tab.click("Hold it")
    expect dates_held(ada) == ["2027-03-01"]
  })
}

test "a change that leaves the rows alone doesn't stop the admin, and a lost reply holds it once"
    with scenarios, test_tabs {
  play(() => {
    (mia, ada) = (manager(), signed_in("admin"))
    ids = set_up_fund(mia, counsel())
    tab = ada.open_tab("/closings")
    tab.click("Hold this closing")
    mia.send(Server.history.add_note(ids["Birch"], "Called"))
    change_terms(mia, ids["Fir"], terms_of("Fir", 23))
    wait(5s)
    tab.set_network(:lost_reply(1))
    tab.click("Hold it")
    wait(1m)
    expect dates_held(ada) == ["2027-03-01"] and not tab.is_visible("Hold it")
  })
}

test "terms that are sent back take the draft away from under the admin" with scenarios, test_tabs {
  play(() => {
    (mia, carl, ada) = (manager(), counsel(), signed_in("admin"))
    ids = set_up_fund(mia, carl)
    hold_closing(ada)
    move_to(mia, ids["Damson"], :signed)
    tab = ada.open_tab("/closings")
    tab.click("Hold this closing")
    send_terms_back(carl, ids["Cedar"], "Wrong entity")
    wait(5s)
    tab.click("Hold it")
    expect dates_held(ada).size == 1 and tab.count(css("dialog .form-error")) == 1
    tab.click("Cancel")
    expect tab.texts(css(".holdups li")) == ["Cedar needs counsel's confirmation."]
    expect rows_on(tab, ".draft").is_empty() and not tab.is_visible("Hold this closing")
  })
}
