import calls { Edit }
import server/scenarios
import ./account { signed_in }
import ./main { play }
import ./people { invited }
import ./team { change_terms, confirm_terms, counsel, manager, submission_of, terms_of }
import ./pipeline

test "any edit of the terms removes the confirmation, even once it's undone" with scenarios {
  play(() => {
    (mia, carl, original) = (manager(), counsel(), terms_of("Alder", 9, 10))
    id = mia.send(Server.pipeline.add(original))
    for edited in [
      terms_of("Alder", 8, 10),
      terms_of("Alder", 9),
      terms_of("Aspen", 9, 10),
      Terms { ..original, wording: "Side letter, clause 4" },
    ] {
      confirm_terms(carl, id)
      expect submission_of(mia, id).verdict is :confirmed(decision) and decision.by == "carl"
      change_terms(mia, id, edited)
      expect submission_of(mia, id).verdict is :waiting
      change_terms(mia, id, original)
      expect submission_of(mia, id).verdict is :waiting
    }
  })
}

test "saving the terms unchanged keeps the confirmation" with scenarios {
  play(() => {
    mia = manager()
    id = mia.send(Server.pipeline.add(terms_of("Alder", 9)))
    confirm_terms(counsel(), id)
    change_terms(mia, id, terms_of("Alder", 9))
    expect submission_of(mia, id).verdict is :confirmed(_)
  })
}

test "counsel can't decide on terms that have changed since they saw them" with scenarios {
  play(() => {
    (mia, carl) = (manager(), counsel())
    id = mia.send(Server.pipeline.add(terms_of("Alder", 9)))
    seen = Seen.of(submission_of(carl, id))
    change_terms(mia, id, terms_of("Alder", 90))
    expect carl.send(Server.review.confirm(seen)) fails e and e.message == has_changed
    expect carl.send(Server.review.send_back(seen, "No")) fails e and e.message == has_changed
    expect submission_of(mia, id).verdict is :waiting
  })
}

test "counsel can't confirm over a colleague's objection without seeing it" with scenarios {
  play(() => {
    (carl, cleo) = (counsel("carl"), counsel("cleo"))
    id = manager().send(Server.pipeline.add(terms_of("Alder", 9)))
    seen = Seen.of(submission_of(carl, id))
    cleo.send(Server.review.send_back(seen, "The side letter says 8m."))
    expect carl.send(Server.review.confirm(seen)) fails e and e.message == has_changed
    confirm_terms(carl, id)
  })
}

test "a manager who becomes counsel can't confirm their own terms" with scenarios {
  play(() => {
    (mia, mia_id) = invited("mia", :manager)
    id = mia.send(Server.pipeline.add(terms_of("Alder", 9)))
    signed_in("admin").send(Server.people.set_role(mia_id, :counsel))
    expect confirm_terms(mia, id) fails _
    expect mia.send(Server.review.confirm(Seen.of(submission_of(mia, id)))) fails e
      and e.message == "You wrote these terms, so someone else has to confirm them."
  })
}

test "an edit from a form that's out of date doesn't undo another" with scenarios {
  play(() => {
    mia = manager()
    id = mia.send(Server.pipeline.add(terms_of("Alder", 9)))
    change_terms(signed_in("admin"), id, terms_of("Alder", 9, 10))
    stale = Edit.of(terms_of("Alder", 9), terms_of("Alder", 12))
    expect mia.send(Server.pipeline.edit_terms(id, stale)) fails _
    expect submission_of(mia, id).terms == terms_of("Alder", 9, 10)
  })
}
