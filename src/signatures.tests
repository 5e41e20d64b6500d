// A signature is for one name, amount and limit.
import calls { Seen }
import server/scenarios { TestClient }
import ../share/amount { Amount }
import ../share/stage { Stage }
import ../share/terms { Terms }
import ./dossier
import ./main { play }
import ./overview
import ./review
import ./team {
  add_signed, change_terms, confirm_terms, counsel, manager, move_to, submission_of, terms_of,
}

fn alder() -> Terms { terms_of("Alder", 30, 25) }

// A fund of €80m, of which Alder has €20m. Returns Alder's id.
fn set_up(mia: TestClient, carl: TestClient) -> Text {
  _ = add_signed(mia, carl, terms_of("Oak", 60))
  add_signed(mia, carl, alder())
}

fn total(client: TestClient) -> Int { client.send(Server.overview.read()).today.closing.total }

fn stage_of(client: TestClient, id: Str) -> Stage {
  client.send(Server.dossier.open(id)).progress.stage
}

test "money that nobody signed for doesn't count" with scenarios {
  play(() => {
    (mia, carl) = (manager(), counsel())
    id = add_signed(mia, carl, terms_of("Alder", 9))
    change_terms(mia, id, terms_of("Birch", 900))
    confirm_terms(carl, id)
    expect total(mia) == 0
    move_to(mia, id, :signed)
    expect total(mia) == 900_000_000
  })
}

test "the least change of name, amount or limit takes back the signature, even once it's undone"
    with scenarios {
  was_sent_back = each(false, true)
  play(() => {
    (mia, carl) = (manager(), counsel())
    id = set_up(mia, carl)
    for edited in [
      Terms { ..alder(), name: "Alder Life" },
      Terms { ..alder(), name: "alder" },
      Terms { ..alder(), amount: Amount { euros: 30_000_001 } },
      Terms { ..alder(), limit: none },
      Terms { ..alder(), limit: 24.99 },
    ] {
      if was_sent_back {
        carl.send(Server.review.send_back(Seen.of(submission_of(carl, id)), "Unclear"))
      }

      change_terms(mia, id, edited)
      expect stage_of(mia, id) == :documents_out
      change_terms(mia, id, alder())
      confirm_terms(carl, id)
      expect (stage_of(mia, id), total(mia)) == (:documents_out, 60_000_000)
      move_to(mia, id, :signed)
      expect total(mia) == 80_000_000
    }
  })
}
