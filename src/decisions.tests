// A decision may reach the server long after its page was drawn.
import calls { Edit, Seen }
import server/scenarios { TestClient }
import ../share/follow_up { FollowUp }
import ./account { signed_in }
import ./dossier { Dossier }
import ./history
import ./main { play }
import ./people { id_of, invited }
import ./pipeline
import ./review
import ./team { add_signed, annul_closing, counsel, hold_closing, terms_of }

type Deed =
  | write_9m
  | write_90m
  | confirm
  | send_back
  | sign
  | take_signature_back
  | hand_to_max
  | hand_to_ada
  | plan
  | note

data Office { ada: TestClient, carl: TestClient, ada_id: Text, max_id: Text }

fn Office.new() -> Office {
  ada = signed_in("admin")
  (ada_id, max_id) = (id_of(ada, "admin"), invited("max", :manager).1)
  Office { ada, carl: counsel(), ada_id, max_id }
}

fn Office.open(self, id: Str) -> Dossier { @ada.send(Server.dossier.open(id)) }

// Sends the deed as a page that showed `file` would.
fn Office.send(self, deed: Deed, file: Dossier) {
  (id, terms) = (file.progress.id, file.progress.terms)
  match deed {
    :write_9m | :write_90m => {
      written = terms_of(terms.name, if deed is :write_9m { 9 } else { 90 })
      _ = @ada.send(Server.pipeline.edit_terms(id, Edit.of(terms, written)))
    }
    :confirm => @carl.send(Server.review.confirm(Seen.of(file.matter.submission)))
    :send_back => @carl.send(Server.review.send_back(Seen.of(file.matter.submission), "Unclear"))
    :sign => @ada.send(Server.pipeline.move(Seen.of(file.progress), :signed))
    :take_signature_back => @ada.send(Server.pipeline.move(Seen.of(file.progress), :in_talks))
    :hand_to_max => @ada.send(Server.pipeline.hand_over(Seen.of(file.assignment), @max_id))
    :hand_to_ada => @ada.send(Server.pipeline.hand_over(Seen.of(file.assignment), @ada_id))
    :plan =>
      _ = @ada.send(Server.pipeline.plan(id, Edit.of(file.follow_up, FollowUp { contact: "Ines" })))
    :note => @ada.send(Server.history.add_note(id, "Called"))
  }
}

// Whether the two agree on all that someone goes by when they make this decision.
fn rests_on_the_same(decision: Deed, was: Dossier, now: Dossier) -> Bool {
  has_same_terms = was.progress.terms == now.progress.terms
  match decision {
    :confirm | :send_back =>
      has_same_terms and was.matter.submission.verdict == now.matter.submission.verdict
    :sign => has_same_terms and was.progress.stage == now.progress.stage
    :hand_to_max => was.manager == now.manager
    else => panic("that isn't tried as a decision")
  }
}

test "a decision is accepted just if what it rests on has stayed the same all along"
    with scenarios {
  set_time_limit(2m)
  decision = each(Deed.confirm, Deed.send_back, Deed.sign, Deed.hand_to_max)
  starts_signed = each(false, true)
  play(() => {
    office = Office()
    for first in Deed.all {
      for second in Deed.all {
        id = office.ada.send(Server.pipeline.add(terms_of("{first.name} {second.name}", 9)))
        if starts_signed { office.send(:sign, office.open(id)) }
        on_screen = office.open(id)
        var is_unchanged = true
        for deed in [first, second] {
          _ = office.send(deed, office.open(id)) catch refusal {
            expect (first, second, refusal.kind) is (:confirm, :confirm, :forbidden)
          }

          is_unchanged = is_unchanged and rests_on_the_same(decision, on_screen, office.open(id))
        }

        before = office.open(id)
        is_accepted = office.send(decision, on_screen) succeeds
        expect (first, second, is_accepted) == (first, second, is_unchanged)
        expect is_accepted or office.open(id) == before
      }
    }
  })
}

test "a closing stops no late decision but one that would move an investor it admitted"
    with scenarios {
  decision = each(Deed.send_back, Deed.hand_to_max, Deed.write_90m, Deed.take_signature_back)
  play(() => {
    office = Office()
    on_screen = office.open(add_signed(office.ada, office.carl, terms_of("Alder", 9)))
    hold_closing(office.ada)
    expect (office.send(decision, on_screen) succeeds) == (decision is not :take_signature_back)
  })
}

test "an annulment stops no late decision" with scenarios {
  decision = each(Deed.send_back, Deed.hand_to_max, Deed.write_90m, Deed.take_signature_back)
  play(() => {
    office = Office()
    id = add_signed(office.ada, office.carl, terms_of("Alder", 9))
    hold_closing(office.ada)
    on_screen = office.open(id)
    annul_closing(office.ada, 1)
    expect office.send(decision, on_screen) succeeds
  })
}
