// An objection stays in front of counsel until a confirmation or a newer objection follows it.
import calls { Seen }
import test_tabs { css, wait }
import server/scenarios { TestClient, kill, move_clock, start }
import ./main { play }
import ./pipeline
import ./review
import ./team { change_terms, confirm_terms, counsel, manager, submission_of, terms_of }

fn send_back(client: TestClient, id: Str, reason: review.Reason) {
  client.send(Server.review.send_back(Seen.of(submission_of(client, id)), reason))
}

test "an objection stays on the card through edits, until counsel decides again"
    with scenarios, test_tabs {
  play(() => {
    (mia, carl, cleo) = (manager(), counsel("carl"), counsel("cleo"))
    id = mia.send(Server.pipeline.add(terms_of("Fir", 9)))
    send_back(cleo, id, "The letter says 8m.")
    move_clock(24h)
    change_terms(mia, id, terms_of("Fir", 8))
    change_terms(mia, id, terms_of("Fir", 9))
    kill()
    start([])

    (queue, screen) = (carl.open_tab("/review"), carl.open_tab("/investors/{id}"))
    expect queue.texts(css(".waiting h3")) == ["Fir"] and queue.texts(css(".to-do")) == ["1"]
    expect mia.send(Server.review.to_do()) == 0
    for tab in [queue, screen] {
      expect tab.texts(css(".verdict > *")) == [
        "Unconfirmed",
        "Written by mia. These terms don't count yet.",
        "Sent back before the last edit",
        "by cleo on Mar 1, 2027",
        "The letter says 8m.",
      ]
    }

    send_back(carl, id, "Which letter?")
    wait(5s)
    for tab in [queue, screen] {
      expect tab.texts(css(".verdict > *"))
        == ["Sent back", "by carl on Mar 2, 2027", "Which letter?"]
    }

    confirm_terms(carl, id)
    wait(5s)
    expect screen.texts(css(".verdict > *")) == ["Confirmed", "by carl on Mar 2, 2027"]
    change_terms(mia, id, terms_of("Fir", 8))
    wait(5s)
    for tab in [queue, screen] {
      expect tab.texts(css(".verdict > *"))
        == ["Unconfirmed", "Written by mia. These terms don't count yet."]
    }
  })
}
