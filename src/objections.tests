// An objection stays in front of counsel until a confirmation or a newer objection follows it.
import test_tabs { css, wait }
import server/scenarios { kill, move_clock, start }
import ../share/terms { Terms }
import ./history
import ./main { play }
import ./pipeline
import ./review
import ./team {
  change_terms, confirm_terms, counsel, manager, move_to, send_terms_back, submission_of, terms_of,
}

test "an objection stays on the card through edits, until counsel decides again"
    with scenarios, test_tabs {
  play(() => {
    (mia, carl, cleo) = (manager(), counsel("carl"), counsel("cleo"))
    id = mia.send(Server.pipeline.add(terms_of("Fir", 9)))
    send_terms_back(cleo, id, "The letter says 8m.")
    move_clock(24h)
    change_terms(mia, id, terms_of("Fir", 8))
    change_terms(mia, id, terms_of("Fir", 9))
    kill()
    start([])

    (queue, screen) = (carl.open_tab("/review"), carl.open_tab("/investors/{id}"))
    expect queue.texts(css(".waiting h3")) == ["Fir"] and queue.texts(css(".to-do")) == ["1"]
    expect mia.send(Server.review.to_do()) == 0
    for tab in [queue, screen] {
      expect tab.texts(css(".verdict > *")) == [
        "Unconfirmed",
        "Written by mia. These terms don't count yet.",
        "Sent back before the last edit",
        "by cleo on Mar 1, 2027",
        "The letter says 8m.",
      ]
    }

    send_terms_back(carl, id, "Which letter?")
    wait(5s)
    for tab in [queue, screen] {
      expect tab.texts(css(".verdict > *"))
        == ["Sent back", "by carl on Mar 2, 2027", "Which letter?"]
    }

    confirm_terms(carl, id)
    wait(5s)
    expect screen.texts(css(".verdict > *")) == ["Confirmed", "by carl on Mar 2, 2027"]
    change_terms(mia, id, terms_of("Fir", 8))
    wait(5s)
    for tab in [queue, screen] {
      expect tab.texts(css(".verdict > *"))
        == ["Unconfirmed", "Written by mia. These terms don't count yet."]
    }
  })
}

type Deed = object | confirm | reword | sign_and_raise | note_and_withdraw_for_a_while

test "after any four deeds, the card has the latest objection unless a confirmation followed it"
    with scenarios, test_tabs {
  set_time_limit(5m)
  first_two = each(0..5 * 5)
  play(() => {
    (mia, carl, cleo) = (manager(), counsel("carl"), counsel("cleo"))
    tab = carl.open_tab("/review")
    for last_two in 0..5 * 5 {
      order = last_two * 25 + first_two
      id = mia.send(Server.pipeline.add(terms_of("Fir {order}", 9)))
      var on_card = List<Text>(), is_edited_since = false
      for place in 0..4 {
        saved = submission_of(mia, id)
        match Deed.all[order / 5.pow(place) % 5] {
          :object => {
            send_terms_back(cleo, id, "Objection {place}")
            (on_card, is_edited_since) = (["Objection {place}"], false)
          }
          :confirm => {
            if saved.verdict is not :confirmed(_) { confirm_terms(carl, id) }
            on_card.clear()
          }
          :reword => {
            change_terms(mia, id, Terms { ..saved.terms, wording: "Clause {place}" })
            is_edited_since = true
          }
          :sign_and_raise => {
            move_to(mia, id, :signed)
            change_terms(mia, id, terms_of(saved.terms.name, 10 + place))
            is_edited_since = true
          }
          :note_and_withdraw_for_a_while => {
            mia.send(Server.history.add_note(id, "Called"))
            move_to(mia, id, :withdrawn)
            move_to(mia, id, :in_talks)
          }
        }
      }

      tab.visit("/investors/{id}")
      expect (order, tab.texts(css(".verdict blockquote"))) == (order, on_card)
      expect (order, tab.is_visible("Sent back before the last edit"))
        == (order, is_edited_since and not on_card.is_empty())
    }
  })
}
