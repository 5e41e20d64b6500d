import calls { Edit, Seen }
import test_tabs { browser_only, css, wait }
import server/scenarios { TestClient, kill, start }
import ../share/stage { Stage }
import ./account { signed_in }
import ./main { play }
import ./people { invited }
import ./team {
  annul_closing, change_terms, counsel, hold_closing, manager, move_to, set_up_fund,
  set_up_two_closings, submission_of, terms_of, width,
}
import ./history

// Tries every change on the investor, and expects just those that the dossier offers to work.
fn offers(client: TestClient, id: Str) -> (Bool, Bool, Bool) {
  shown = client.send(Server.dossier.open(id))
  (terms, assignment) = (shown.matter.submission.terms, shown.assignment)
  plan = Edit.of(shown.follow_up, shown.follow_up)
  hand_over = Server.pipeline.hand_over(Seen.of(assignment), assignment.manager_id)
  move = Server.pipeline.move(Seen.of(shown.progress), shown.progress.stage)
  expect shown.may_note != (client.send(Server.history.add_note(id, "Called")) fails _)
  expect shown.may_change != (client.send(Server.pipeline.plan(id, plan)) fails _)
  expect shown.may_change != (client.send(hand_over) fails _)
  expect shown.may_change != (client.send(move) fails _)
  expect shown.may_change
    != (client.send(Server.pipeline.edit_terms(id, Edit.of(terms, terms))) fails _)
  expect shown.matter.may_confirm
    != (client.send(Server.review.confirm(Seen.of(shown.matter.submission))) fails _)

  seen = Seen.of(client.send(Server.dossier.open(id)).matter.submission)
  expect shown.matter.may_send_back
    != (client.send(Server.review.send_back(seen, "Unclear")) fails _)
  (shown.may_change, shown.matter.may_confirm, shown.matter.may_send_back)
}

test "each person is offered just what the server allows them" with scenarios {
  play(() => {
    (mia, carl) = (manager("mia"), counsel())
    id = mia.send(Server.pipeline.add(terms_of("Alder", 9)))
    expect offers(mia, id) == (true, false, false)
    expect offers(signed_in("admin"), id) == (true, false, false)
    expect offers(manager("max"), id) == (false, false, false)
    expect offers(invited("vera", :viewer).0, id) == (false, false, false)
    expect offers(carl, id) == (false, true, true)
    move_to(mia, id, :withdrawn)
    expect offers(carl, id) == (false, false, false)
  })
}

test "an investor's screen shows what they'd release, and for whom" with scenarios, test_tabs {
  play(() => {
    mia = manager()
    ids = set_up_fund(mia, counsel())
    tab = mia.open_tab("/investors/{ids["Elm"]}")
    expect tab.is_visible("If they sign") and tab.is_visible("Their limit trims €59,375,000")
    expect tab.texts(css(".sum > :not(.part) dd"))
      == ["€100,000,000", "+ €20,625,000", "+ €16,875,000", "€137,500,000"]
    expect tab.texts(css(".part > *")) == ["Birch", "€9,375,000", "Cedar", "€7,500,000"]
    expect ["others", "usable", "released"].map(kind => width(tab, ".bar .{kind}"))
      == ["72.7%", "15%", "12.3%"]

    tab.visit("/investors/{ids["Cedar"]}")
    expect tab.is_visible("What they add today")
    expect tab.texts(css(".sum > :not(.part) dd"))
      == ["€73,333,333", "+ €20,000,000", "+ €6,666,667", "€100,000,000"]

    tab.visit("/investors/{ids["Fir"]}")
    expect tab.is_visible("Once counsel confirms these terms")
    tab.visit("/investors/{ids["Gorse"]}")
    expect tab.is_visible("Once counsel confirms, and they sign")
    tab.visit("/investors/{ids["Hazel"]}")
    expect tab.count(css(".sum")) == 0
    tab.visit("/investors/nobody")
    expect tab.is_visible("There's no such investor.")
  })
}

test "a manager is told what an edit will cost, and counsel what it changed"
    with scenarios, test_tabs {
  play(() => {
    (mia, carl) = (manager(), counsel())
    id = copy set_up_fund(mia, carl)["Cedar"]
    (hers, his) = (mia.open_tab("/investors/{id}"), carl.open_tab("/investors/{id}"))
    expect not hers.is_visible("Send back") and not his.is_visible("Edit terms")
    hers.click("Edit terms")
    expect hers.has_text(css("dialog .alert"), "The usable total will be €26,666,667 lower")
    hers.type("Limit (% of the fund)", "")
    hers.click("Save for counsel")
    expect hers.is_visible("Unconfirmed") and not hers.is_visible("Confirm terms")

    his.reload()
    expect his.texts(css(".terms dd")) == ["€30,000,000", "No limit", "Last confirmed as 20%"]
    his.click("Send back the terms of Cedar")
    his.type("What has to change?", "The side letter still says 20%.")
    his.click("Send to the manager")
    wait(5s)
    expect hers.is_visible("Sent back")
      and hers.texts(css(".verdict blockquote")) == ["The side letter still says 20%."]
  })
}

test "Confirm stops once if the terms changed while counsel was reading" with scenarios, test_tabs {
  play(() => {
    mia = manager()
    id = mia.send(Server.pipeline.add(terms_of("Alder", 9)))
    tab = counsel().open_tab("/investors/{id}")
    tab.click("Confirm the terms of Alder")
    change_terms(mia, id, terms_of("Alder", 90))
    wait(5s)
    tab.click("Yes, confirm")
    expect tab.has_text(css("body"), "has changed since")
      and submission_of(mia, id).verdict is :waiting
    tab.click("Confirm the terms of Alder")
    expect tab.is_visible("They promise €90,000,000 with no limit.")
    tab.click("Yes, confirm")
    expect tab.is_visible("by carl on Mar 1, 2027")
      and submission_of(mia, id).verdict is :confirmed(_)
  })
}

test "a manager follows an investor to signature, and hands them over" with scenarios, test_tabs {
  play(() => {
    (mia, _) = (manager("mia"), manager("max"))
    id = mia.send(Server.pipeline.add(terms_of("Alder", 9, 10)))
    tab = mia.open_tab("/investors/{id}")
    tab.click("Plan follow-up")
    tab.type("Next step", "Send the booklet")
    tab.type("Due", "2027-02-26")
    tab.click("Save")
    expect tab.has_text(css(".facts"), "Send the booklet")
      and tab.is_visible("Overdue: Feb 26, 2027")

    tab.click("Investors")
    expect tab.has_text(css("tbody"), "Send the booklet")
      and tab.is_visible("Overdue: Feb 26, 2027")
    tab.click("Alder")
    tab.click("Documents out")
    expect tab.texts(css(".steps .passed")) == ["In talks", "Due diligence"]
    tab.click("They've signed")
    expect tab.is_visible("They promise €9,000,000 with a limit of 10%.")
    tab.click("Record the signature")
    tab.click("Withdrawn")
    tab.click("Cancel")
    expect tab.texts(css(".steps [aria-current]")) == ["Signed"]

    tab.click("Hand over")
    tab.type("New manager", "max")
    tab.click("Hand them over")
    expect tab.has_text(css(".facts"), "max") and tab.is_disabled("Withdrawn")
    expect not tab.is_visible("Edit terms") and not tab.is_visible("Plan follow-up")
  })
}

test "an edit isn't said to lower the total if the investor doesn't count"
    with scenarios, test_tabs {
  play(() => {
    mia = manager()
    ids = set_up_fund(mia, counsel())
    tab = mia.open_tab("/investors/{ids["Elm"]}")
    tab.click("Edit terms")
    expect tab.texts(css("dialog .alert")) == ["Any change removes counsel's confirmation."]
  })
}

test "a click beside the form doesn't throw away the wording that was typed"
    with scenarios, test_tabs {
  browser_only()
  play(() => {
    mia = manager()
    tab = mia.open_tab("/investors/{mia.send(Server.pipeline.add(terms_of("Alder", 9)))}")
    tab.click("Edit terms")
    tab.type("Wording, for counsel", "A long clause")
    tab.point_at(css("dialog"), -50.0, 20.0)
    tab.pointer_down()
    tab.pointer_up()
    expect tab.count(css("dialog")) == 1 and tab.value("Wording, for counsel") == "A long clause"
    expect tab.attribute(css("dialog"), "role") == "dialog"

    tab.press("escape")
    expect tab.count(css("dialog")) == 0
  })
}

test "an investor's screen has what each closing added, and offers no way out"
    with scenarios, test_tabs {
  play(() => {
    (mia, ada) = (manager(), signed_in("admin"))
    ids = set_up_fund(mia, counsel())
    tab = mia.open_tab("/investors/{ids["Birch"]}")
    expect tab.count(css(".admitted")) == 0 and not tab.is_disabled("Withdrawn")
    hold_closing(ada)
    move_to(mia, ids["Damson"], :signed)
    hold_closing(ada)
    kill()
    start([])
    tab.reload()
    expect tab.texts(css(".admitted dt")) == ["From closing 1", "From closing 2", "Admitted in all"]
    expect tab.texts(css(".admitted dd")) == ["+ €25,000,000", "+ €5,000,000", "€30,000,000"]
    expect tab.texts(css(".told"))[0]
      == "Admin held closing 2, which added €5,000,000. They're now admitted for €30,000,000."
    expect Stage.all.all(stage => tab.is_disabled(stage.label))

    tab.visit("/investors/{ids["Alder"]}")
    expect tab.texts(css(".admitted dd")) == ["+ €55,000,000", "€55,000,000"]
    change_terms(mia, ids["Alder"], terms_of("Alder", 56))
    wait(5s)
    expect tab.texts(css(".admitted dd")) == ["+ €55,000,000", "€55,000,000"]
    expect Stage.all.filter(stage => not tab.is_disabled(stage.label)) == [:signed]
  })
}

test "an investor's screen lists only the closings that stand" with scenarios, test_tabs {
  play(() => {
    (mia, ada) = (manager(), signed_in("admin"))
    ids = set_up_two_closings(mia, counsel(), ada)
    annul_closing(ada, 2)
    tab = mia.open_tab("/investors/{ids["Damson"]}")
    expect tab.count(css(".admitted")) == 0
    tab.click("Withdrawn")
    tab.click("Take it back")

    tab.visit("/investors/{ids["Birch"]}")
    expect tab.texts(css(".admitted .sum div > *"))
      == ["From closing 1", "+ €25,000,000", "Admitted in all", "€25,000,000"]
    expect tab.texts(css(".told"))[0]
      == "Admin annulled closing 2, which took back €5,000,000. They're now admitted for €25,000,000."

    move_to(mia, ids["Elm"], :signed)
    hold_closing(ada)
    wait(5s)
    expect tab.texts(css(".admitted dt")) == ["From closing 1", "From closing 3", "Admitted in all"]
    expect tab.texts(css(".admitted dd")) == ["+ €25,000,000", "+ €9,375,000", "€34,375,000"]
  })
}
