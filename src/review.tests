import calls { Edit }
import tasks
import test_tabs { css, wait }
import server/saved_state
import server/scenarios
import ./account { signed_in }
import ./main { play }
import ./people { invited }
import ./team {
  change_terms, confirm_terms, counsel, manager, send_terms_back, set_up_fund, submission_of,
  terms_of,
}
import ./history
import ./pipeline

test "any edit of the terms removes the confirmation, even once it's undone" with scenarios {
  play(() => {
    (mia, carl, original) = (manager(), counsel(), terms_of("Alder", 9, 10))
    id = mia.send(Server.pipeline.add(original))
    for edited in [
      terms_of("Alder", 8, 10),
      terms_of("Alder", 9),
      terms_of("Aspen", 9, 10),
      Terms { ..original, wording: "Side letter, clause 4" },
    ] {
      confirm_terms(carl, id)
      expect submission_of(mia, id).verdict is :confirmed(decision) and decision.by == "carl"
      change_terms(mia, id, edited)
      expect submission_of(mia, id).verdict is :waiting
      change_terms(mia, id, original)
      expect submission_of(mia, id).verdict is :waiting
    }
  })
}

test "saving the terms unchanged keeps the confirmation" with scenarios {
  play(() => {
    mia = manager()
    id = mia.send(Server.pipeline.add(terms_of("Alder", 9)))
    confirm_terms(counsel(), id)
    change_terms(mia, id, terms_of("Alder", 9))
    expect submission_of(mia, id).verdict is :confirmed(_)
  })
}

test "counsel can't decide on terms that have changed since they saw them" with scenarios {
  play(() => {
    (mia, carl) = (manager(), counsel())
    id = mia.send(Server.pipeline.add(terms_of("Alder", 9)))
    seen = Seen.of(submission_of(carl, id))
    change_terms(mia, id, terms_of("Alder", 90))
    expect carl.send(Server.review.confirm(seen)) fails e and e.message == has_changed
    expect carl.send(Server.review.send_back(seen, "No")) fails e and e.message == has_changed
    expect submission_of(mia, id).verdict is :waiting
  })
}

test "counsel can't confirm over a colleague's objection without seeing it" with scenarios {
  play(() => {
    (carl, cleo) = (counsel("carl"), counsel("cleo"))
    id = manager().send(Server.pipeline.add(terms_of("Alder", 9)))
    seen = Seen.of(submission_of(carl, id))
    cleo.send(Server.review.send_back(seen, "The side letter says 8m."))
    expect carl.send(Server.review.confirm(seen)) fails e and e.message == has_changed
    confirm_terms(carl, id)
  })
}

test "a confirmation that arrives late doesn't outlive an edit that was undone"
    with scenarios, test_tabs {
  play(() => {
    (mia, carl, cleo) = (manager(), counsel("carl"), counsel("cleo"))
    id = mia.send(Server.pipeline.add(terms_of("Alder", 9)))
    tab = carl.open_tab("/review")
    tab.click("Confirm the terms of Alder")
    tab.set_network(:late_request(20s))
    tab.click("Yes, confirm")
    send_terms_back(cleo, id, "The letter says 8m.")
    change_terms(mia, id, terms_of("Alder", 8))
    change_terms(mia, id, terms_of("Alder", 9))
    wait(40s)
    expect submission_of(mia, id).verdict is :waiting
  })
}

test "a manager who becomes counsel can't confirm their own terms" with scenarios {
  play(() => {
    (mia, mia_id) = invited("mia", :manager)
    id = mia.send(Server.pipeline.add(terms_of("Alder", 9)))
    signed_in("admin").send(Server.people.set_role(mia_id, :counsel))
    expect mia.send(Server.review.confirm(Seen.of(submission_of(mia, id)))) fails e
      and e.message == "You wrote these terms, so someone else has to confirm them."
  })
}

test "an edit from a form that's out of date doesn't undo another" with scenarios {
  play(() => {
    mia = manager()
    id = mia.send(Server.pipeline.add(terms_of("Alder", 9)))
    change_terms(signed_in("admin"), id, terms_of("Alder", 9, 10))
    stale = Edit.of(terms_of("Alder", 9), terms_of("Alder", 12))
    expect mia.send(Server.pipeline.edit_terms(id, stale)) fails _
    expect submission_of(mia, id).terms == terms_of("Alder", 9, 10)
  })
}

test "however a confirmation races an edit, the edited terms aren't confirmed" with scenarios {
  simulate(only: [], () => play(() => {
    (mia, carl) = (manager(), counsel())
    id = mia.send(Server.pipeline.add(terms_of("Alder", 9)))
    seen = Seen.of(submission_of(carl, id))
    change = Edit.of(terms_of("Alder", 9), terms_of("Alder", 90))
    _ = tasks.all(
      () => carl.send(Server.review.confirm(seen)) catch e { expect e.message == has_changed },
      () => mia.send(Server.pipeline.edit_terms(id, change)),
    )

    saved = submission_of(mia, id)
    expect (saved.id, saved.terms, saved.verdict) == (id, terms_of("Alder", 90), :waiting)
  }))
}

test "whatever fails during that race, what's saved and its history agree" with scenarios {
  set_time_limit(2m)
  play(() => {
    (ada, carl) = (signed_in("admin"), counsel())
    (first, second) = (terms_of("Alder", 9), terms_of("Alder", 90))
    id = ada.send(Server.pipeline.add(first))
    seen = Seen.of(submission_of(carl, id))
    (confirm_was_answered, edit_was_answered) = simulate(
      () => tasks.all(
        () => carl.send(Server.review.confirm(seen)) succeeds,
        () => ada.send(Server.pipeline.edit_terms(id, Edit.of(first, second))) succeeds,
      )
    )

    // A call that got no answer may or may not have been saved.
    events = ada.send(Server.history.of_investor(id)).map(it => it.event)
    is_confirmed = events.has(:confirmed(first))
    is_edited = events.has(:edited(first, second))
    expect events.size == 1 + Int(is_confirmed) + Int(is_edited)
    expect (is_confirmed or not confirm_was_answered) and (is_edited or not edit_was_answered)

    saved = submission_of(carl, id)
    expect saved.terms == if is_edited { second } else { first }
    expect (saved.verdict is :confirmed(_)) == (is_confirmed and not is_edited)
  })
}

table Step        | user_id: Str | role: Role {
  carl_looks      | "carl"       | :counsel
  carl_confirms   | "carl"       | :counsel
  cleo_sends_back | "cleo"       | :counsel
  mia_writes_9m   | "mia"        | :manager
  mia_writes_90m  | "mia"        | :manager
}

fn Step.tx_at(self, second: Int) -> Tx {
  saved_state.fake_tx(@user_id, Moment.epoch() + 1s * second, @role.rank())
}

// With no server to start, this can try every order, where a simulation only tries some.
test "in every order of five steps, counsel confirms just what they last looked at" {
  var db = state.empty(), tx = Step.mia_writes_9m.tx_at(0)
  id = pipeline.add(edit db, edit tx, terms_of("Alder", 9))
  reader = state.actor(tx)
  var on_screen = matter(db, reader, db.investor_to(reader, :read, id)).submission
  var is_current = true
  order = each(0..5 * 5 * 5 * 5 * 5)
  for place in 0..5 {
    step = Step.all[order / 5.pow(place) % 5]
    tx = step.tx_at(place + 1)
    was = db.investor_to(reader, :read, id)
    shown = matter(db, reader, was).submission
    match step {
      :carl_looks => (on_screen, is_current) = (shown, true)
      :carl_confirms => {
        is_taken = confirm(edit db, edit tx, Seen.of(on_screen)) succeeds
        expect is_taken == (is_current and was.review is not :confirmed(_))
        review = if is_taken {
          Review.confirmed(Stamp { by: "carl", at: tx.now })
        } else {
          copy was.review
        }

        expect db.investor_to(reader, :read, id) == Investor { ..was, review }
      }
      :cleo_sends_back => send_back(edit db, edit tx, Seen.of(shown), "Unclear")
      :mia_writes_9m | :mia_writes_90m => {
        terms = terms_of("Alder", if step is :mia_writes_9m { 9 } else { 90 })
        _ = pipeline.edit_terms(edit db, edit tx, id, Edit.of(was.terms, terms))
        expect terms == was.terms or db.investor_to(reader, :read, id).review is :waiting
      }
    }

    if db.investor_to(reader, :read, id) != was { is_current = false }
  }
}

test "counsel is shown which words changed since they confirmed" with scenarios, test_tabs {
  play(() => {
    (mia, carl) = (manager(), counsel())
    first = Terms { ..terms_of("Alder", 9, 10), wording: "At most 10% at the final closing." }
    id = mia.send(Server.pipeline.add(first))
    confirm_terms(carl, id)
    change_terms(mia, id, Terms { ..first, wording: "At most 10% at the second closing." })
    change_terms(mia, id, Terms { ..first, wording: "At most 10% at the first closing." })
    tab = carl.open_tab("/review")
    expect tab.texts(css(".terms del")) == ["final"] and tab.texts(css(".terms ins")) == ["first"]
  })
}

test "counsel works through the queue, and a manager sees what's sent back"
    with scenarios, test_tabs {
  play(() => {
    (mia, carl) = (manager(), counsel())
    _ = set_up_fund(mia, carl)
    (his, hers) = (carl.open_tab("/review"), mia.open_tab("/review"))
    expect his.texts(css(".waiting h3")) == ["Fir", "Gorse"] and his.texts(css(".to-do")) == ["2"]
    expect his.texts(css(".stake > :last-child")) == [
      "Confirming adds €40,000,000 to the total.",
      "Once signed, they'd add €57,333,333 to the total.",
    ]
    expect hers.count(css(".pending button")) == 0 and hers.count(css(".to-do")) == 0

    his.click("Confirm the terms of Fir")
    his.click("Yes, confirm")
    his.click("Send back the terms of Gorse")
    his.type("What has to change?", "Which entity is investing?")
    his.click("Send to the manager")
    expect his.is_visible("No terms are waiting for counsel.") and his.count(css(".to-do")) == 0

    wait(5s)
    expect hers.texts(css(".sent-back h3")) == ["Gorse"] and hers.texts(css(".to-do")) == ["1"]
    hers.click("Overview")
    expect hers.texts(css(".total")) == ["€140,000,000"]
  })
}
