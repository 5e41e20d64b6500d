import calls { Edit, Seen }
import server/scenarios { TestClient }
import ./account { signed_in }
import ./main { play }
import ./people { invited }
import ./team { counsel, manager, move_to, terms_of }
import ./history

// Tries every change on the investor, and expects just those that the dossier offers to work.
fn offers(client: TestClient, id: Str) -> (Bool, Bool, Bool) {
  shown = client.send(Server.dossier.open(id))
  (terms, assignment) = (shown.submission.terms, shown.assignment)
  plan = Edit.of(shown.follow_up, shown.follow_up)
  hand_over = Server.pipeline.hand_over(Seen.of(assignment), assignment.manager_id)
  move = Server.pipeline.move(Seen.of(shown.progress), shown.progress.stage)
  expect shown.may_note != (client.send(Server.history.add_note(id, "Called")) fails _)
  expect shown.may_change != (client.send(Server.pipeline.plan(id, plan)) fails _)
  expect shown.may_change != (client.send(hand_over) fails _)
  expect shown.may_change != (client.send(move) fails _)
  expect shown.may_change
    != (client.send(Server.pipeline.edit_terms(id, Edit.of(terms, terms))) fails _)
  expect shown.may_confirm
    != (client.send(Server.review.confirm(Seen.of(shown.submission))) fails _)

  seen = Seen.of(client.send(Server.dossier.open(id)).submission)
  expect shown.may_send_back != (client.send(Server.review.send_back(seen, "Unclear")) fails _)
  (shown.may_change, shown.may_confirm, shown.may_send_back)
}

test "each person is offered just what the server allows them" with scenarios {
  play(() => {
    (mia, carl) = (manager("mia"), counsel())
    id = mia.send(Server.pipeline.add(terms_of("Alder", 9)))
    expect offers(mia, id) == (true, false, false)
    expect offers(signed_in("admin"), id) == (true, false, false)
    expect offers(manager("max"), id) == (false, false, false)
    expect offers(invited("vera", :viewer).0, id) == (false, false, false)
    expect offers(carl, id) == (false, true, true)
    move_to(mia, id, :withdrawn)
    expect offers(carl, id) == (false, false, false)
  })
}
