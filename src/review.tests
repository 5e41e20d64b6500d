import calls { Edit }
import tasks
import test_tabs { css, wait }
import server/scenarios
import ./account { signed_in }
import ./main { play }
import ./people { invited }
import ./team {
  change_terms, confirm_terms, counsel, manager, set_up_fund, submission_of, terms_of,
}
import ./pipeline

test "any edit of the terms removes the confirmation, even once it's undone" with scenarios {
  play(() => {
    (mia, carl, original) = (manager(), counsel(), terms_of("Alder", 9, 10))
    id = mia.send(Server.pipeline.add(original))
    for edited in [
      terms_of("Alder", 8, 10),
      terms_of("Alder", 9),
      terms_of("Aspen", 9, 10),
      Terms { ..original, wording: "Side letter, clause 4" },
    ] {
      confirm_terms(carl, id)
      expect submission_of(mia, id).verdict is :confirmed(decision) and decision.by == "carl"
      change_terms(mia, id, edited)
      expect submission_of(mia, id).verdict is :waiting
      change_terms(mia, id, original)
      expect submission_of(mia, id).verdict is :waiting
    }
  })
}

test "saving the terms unchanged keeps the confirmation" with scenarios {
  play(() => {
    mia = manager()
    id = mia.send(Server.pipeline.add(terms_of("Alder", 9)))
    confirm_terms(counsel(), id)
    change_terms(mia, id, terms_of("Alder", 9))
    expect submission_of(mia, id).verdict is :confirmed(_)
  })
}

test "counsel can't decide on terms that have changed since they saw them" with scenarios {
  play(() => {
    (mia, carl) = (manager(), counsel())
    id = mia.send(Server.pipeline.add(terms_of("Alder", 9)))
    seen = Seen.of(submission_of(carl, id))
    change_terms(mia, id, terms_of("Alder", 90))
    expect carl.send(Server.review.confirm(seen)) fails e and e.message == has_changed
    expect carl.send(Server.review.send_back(seen, "No")) fails e and e.message == has_changed
    expect submission_of(mia, id).verdict is :waiting
  })
}

test "counsel can't confirm over a colleague's objection without seeing it" with scenarios {
  play(() => {
    (carl, cleo) = (counsel("carl"), counsel("cleo"))
    id = manager().send(Server.pipeline.add(terms_of("Alder", 9)))
    seen = Seen.of(submission_of(carl, id))
    cleo.send(Server.review.send_back(seen, "The side letter says 8m."))
    expect carl.send(Server.review.confirm(seen)) fails e and e.message == has_changed
    confirm_terms(carl, id)
  })
}

test "a manager who becomes counsel can't confirm their own terms" with scenarios {
  play(() => {
    (mia, mia_id) = invited("mia", :manager)
    id = mia.send(Server.pipeline.add(terms_of("Alder", 9)))
    signed_in("admin").send(Server.people.set_role(mia_id, :counsel))
    expect mia.send(Server.review.confirm(Seen.of(submission_of(mia, id)))) fails e
      and e.message == "You wrote these terms, so someone else has to confirm them."
  })
}

test "an edit from a form that's out of date doesn't undo another" with scenarios {
  play(() => {
    mia = manager()
    id = mia.send(Server.pipeline.add(terms_of("Alder", 9)))
    change_terms(signed_in("admin"), id, terms_of("Alder", 9, 10))
    stale = Edit.of(terms_of("Alder", 9), terms_of("Alder", 12))
    expect mia.send(Server.pipeline.edit_terms(id, stale)) fails _
    expect submission_of(mia, id).terms == terms_of("Alder", 9, 10)
  })
}

test "however a confirmation races an edit, the edited terms aren't confirmed" with scenarios {
  simulate(only: [], () => play(() => {
    (mia, carl) = (manager(), counsel())
    id = mia.send(Server.pipeline.add(terms_of("Alder", 9)))
    seen = Seen.of(submission_of(carl, id))
    change = Edit.of(terms_of("Alder", 9), terms_of("Alder", 90))
    _ = tasks.all(
      () => carl.send(Server.review.confirm(seen)) catch e { expect e.message == has_changed },
      () => mia.send(Server.pipeline.edit_terms(id, change)),
    )

    expect submission_of(mia, id)
      == Submission { id, terms: terms_of("Alder", 90), verdict: :waiting }
  }))
}

test "counsel is shown which words changed since they confirmed" with scenarios, test_tabs {
  play(() => {
    (mia, carl) = (manager(), counsel())
    first = Terms { ..terms_of("Alder", 9, 10), wording: "At most 10% at the final closing." }
    id = mia.send(Server.pipeline.add(first))
    confirm_terms(carl, id)
    change_terms(mia, id, Terms { ..first, wording: "At most 10% at the second closing." })
    change_terms(mia, id, Terms { ..first, wording: "At most 10% at the first closing." })
    tab = carl.open_tab("/review")
    expect tab.texts(css(".terms del")) == ["final"] and tab.texts(css(".terms ins")) == ["first"]
  })
}

test "counsel works through the queue, and a manager sees what's sent back"
    with scenarios, test_tabs {
  play(() => {
    (mia, carl) = (manager(), counsel())
    _ = set_up_fund(mia, carl)
    (his, hers) = (carl.open_tab("/review"), mia.open_tab("/review"))
    expect his.texts(css(".waiting h3")) == ["Fir", "Gorse"] and his.texts(css(".to-do")) == ["2"]
    expect his.texts(css(".stake > :last-child")) == [
      "Confirming adds €40,000,000 to the total.",
      "Once signed, they'd add €57,333,333 to the total.",
    ]
    expect hers.count(css(".pending button")) == 0 and hers.count(css(".to-do")) == 0

    his.click("Confirm the terms of Fir")
    his.click("Yes, confirm")
    his.click("Send back the terms of Gorse")
    his.type("What has to change?", "Which entity is investing?")
    his.click("Send to the manager")
    expect his.is_visible("No terms are waiting for counsel.") and his.count(css(".to-do")) == 0

    wait(5s)
    expect hers.texts(css(".sent-back h3")) == ["Gorse"] and hers.texts(css(".to-do")) == ["1"]
    hers.click("Overview")
    expect hers.texts(css(".total")) == ["€140,000,000"]
  })
}
