import calls { Edit, Seen }
import test_tabs { BrowserTab, css, wait }
import time
import server/scenarios { TestClient }
import ../share/amount { Amount }
import ../share/follow_up { FollowUp }
import ../share/stage { Stage }
import ../share/terms { Terms }
import ./account { signed_in }
import ./dossier
import ./main { play }
import ./people { invited }
import ./pipeline
import ./team {
  add_signed, assignment_of, change_terms, confirm_terms, counsel, hold_closing, manager, move_to,
  send_terms_back, terms_of,
}

test "the history says who did what, and what it did to the total" with scenarios {
  play(() => {
    (mia, carl) = (manager(), counsel())
    _ = add_signed(mia, carl, terms_of("Alder", 60))
    id = add_signed(mia, carl, terms_of("Birch", 40, 25))
    carl.send(Server.history.add_note(id, "They may go to 30%."))
    change_terms(mia, id, terms_of("Birch", 40, 30))

    told = mia.send(Server.history.of_investor(id)).map(it => {
      (it.by, it.event, it.total_before / 1_000_000, it.total_after / 1_000_000)
    })

    expect told == [
      ("mia", :edited_and_unsigned(terms_of("Birch", 40, 25), terms_of("Birch", 40, 30)), 80, 60),
      ("carl", :noted("They may go to 30%."), 80, 80),
      ("mia", :moved(:signed), 60, 80),
      ("carl", :confirmed(terms_of("Birch", 40, 25)), 60, 60),
      ("mia", :added(terms_of("Birch", 40, 25)), 60, 60),
    ]
  })
}

test "the fund's history is in order of time, and its pages join up" with scenarios, test_tabs {
  play(() => {
    mia = manager()
    ids = ["Alder", "Birch"].map(name => mia.send(Server.pipeline.add(terms_of(name, 9))))
    for number in 1..=41 {
      mia.send(Server.history.add_note(ids[number % 2], "{number}"))
    }

    first = mia.send(Server.history.of_fund(none))
    expect first.happenings.map(it => it.event) == List.filled_by(40, i => Event.noted("{41 - i}"))
    second = mia.send(Server.history.of_fund(first.next))
    expect second.happenings.map(it => it.investor) == ["Birch", "Birch", "Alder"]
    expect second.next is none

    tab = mia.open_tab("/activity")
    tab.click("Older")
    expect tab.texts(css(".timeline a")) == ["Birch", "Birch", "Alder"]
  })
}

test "the page tells the history in words, and takes a note" with scenarios, test_tabs {
  play(() => {
    (mia, carl) = (manager(), counsel())
    id = add_signed(mia, carl, terms_of("Alder", 60))
    change_terms(mia, id, terms_of("Alder", 50, 25))
    tab = carl.open_tab("/investors/{id}")
    tab.type("Note", "Waiting for the side letter.")
    tab.click("Add note")
    expect tab.value("Note") == ""
    expect tab.texts(css(".timeline blockquote")) == ["Waiting for the side letter."]

    watching = invited("vera", :viewer).0.open_tab("/activity")
    expect watching.texts(css(".told")) == [
      "carl wrote a note.",
      "mia changed the amount from €60,000,000 to €50,000,000 and the limit from no limit to 25%, which took back their signature.",
      "mia recorded their signature.",
      "carl confirmed €60,000,000 with no limit.",
      "mia recorded a promise of €60,000,000 with no limit.",
    ]
    expect watching.texts(css(".change > *"))
      == ["− €60,000,000", "to €0 usable", "+ €60,000,000", "to €60,000,000 usable"]
    watching.visit("/investors/{id}")
    expect watching.count(css(".told")) == 5 and not watching.is_visible("Add note")
  })
}

test "the page's history has the wording that was replaced, and a new contact"
    with scenarios, test_tabs {
  play(() => {
    mia = manager()
    first = Terms { ..terms_of("Alder", 9), wording: "At the final closing." }
    id = mia.send(Server.pipeline.add(first))
    change_terms(mia, id, Terms { ..first, wording: "At the first closing." })
    (call, call_ines) =
      (FollowUp { next_step: "Call" }, FollowUp { next_step: "Call", contact: "Ines" })
    _ = mia.send(Server.pipeline.plan(id, Edit.of(FollowUp {}, call)))
    _ = mia.send(Server.pipeline.plan(id, Edit.of(call, call_ines)))

    tab = mia.open_tab("/activity")
    expect tab.texts(css(".told"))[..2]
      == ["mia planned “Call”, with Ines as the contact.", "mia planned “Call”."]
    expect tab.texts(css(".timeline del")) == ["final"]
      and tab.texts(css(".timeline ins")) == ["first"]
    expect tab.texts(css(".timeline li:last-child blockquote")) == ["At the final closing."]
  })
}

// A new field won't compile until it's listed here.
fn parts_of(terms: Terms) -> List<Text> {
  Terms { name, amount, limit, wording } = terms
  [name, "€{amount}", if limit is some(share) { "{share.units / 100}%" } else { "" }, wording]
}

// What a reader has to be able to find in the event's line. The name is the heading over it.
fn to_be_told(event: Event) -> List<Text> {
  match event {
    :added(terms) | :confirmed(terms) => parts_of(terms)
    :edited(was, now) => (parts_of(was) + parts_of(now)).filter(part => {
      parts_of(was).has(part) != parts_of(now).has(part)
    })
    :edited_and_unsigned(was, now) => to_be_told(:edited(was, now)) + ["took back their signature"]
    :planned(plan) => {
      FollowUp { contact, next_step, due } = plan
      [contact, next_step, if due is some(day) { "Apr {day.day}, 2027" } else { "" }]
    }
    :moved(:signed) => ["signature"]
    :moved(stage) => [stage.label]
    :sent_back(said) | :noted(said) | :handed_over(said) => [said]
    :admitted(number, added, now) => [
      "closing {number}",
      "added €{added.with_commas()}",
      "for €{now.with_commas()}",
    ]
    :annulled(number, taken_back, now) => [
      "annulled closing {number}",
      "took back €{taken_back.with_commas()}",
      "for €{now.with_commas()}",
    ]
  }
}

test "the page leaves out no part of any change" with scenarios, test_tabs {
  play(() => {
    (ada, carl, (_, max_id)) = (signed_in("admin"), counsel(), invited("max", :manager))
    first = Terms { ..terms_of("Alder", 9, 10), wording: "Unconditional" }
    id = ada.send(Server.pipeline.add(first))
    tab = ada.open_tab("/activity")
    expect_newest_is_told(ada, tab)

    // Each bit says whether one part changes, so this tries every set of them.
    for bits in 1..16 {
      edited = Terms {
        name: if bits & 1 == 0 { "Alder" } else { "Aspen" },
        amount: Amount { euros: if bits & 2 == 0 { 9_000_000 } else { 8_000_000 } },
        limit: if bits & 4 == 0 { 10 } else { 25 },
        wording: if bits & 8 == 0 { "Unconditional" } else { "Revocable" },
      }

      for stage in [Stage.signed, :in_talks] {
        for terms in [edited, first] {
          move_to(ada, id, stage)
          change_terms(ada, id, terms)
          expect_newest_is_told(ada, tab)
        }
      }
    }

    for bits in reverse 0..8 {
      plan = FollowUp {
        contact: if bits & 1 == 0 { "" } else { "Ines" },
        next_step: if bits & 2 == 0 { "" } else { "Call" },
        due: if bits & 4 == 0 { none } else { time.Date.parse("2027-04-12") },
      }

      saved = ada.send(Server.dossier.open(id)).follow_up
      _ = ada.send(Server.pipeline.plan(id, Edit.of(saved, plan)))
      expect_newest_is_told(ada, tab)
    }

    for stage in Stage.all.reversed() {
      move_to(ada, id, stage)
      expect_newest_is_told(ada, tab)
    }

    confirm_terms(carl, id)
    expect_newest_is_told(ada, tab)
    send_terms_back(carl, id, "Unclear")
    expect_newest_is_told(ada, tab)
    ada.send(Server.pipeline.hand_over(Seen.of(assignment_of(ada, id)), max_id))
    expect_newest_is_told(ada, tab)
    for millions in [9, 13] {
      change_terms(ada, id, terms_of("Alder", millions))
      confirm_terms(carl, id)
      move_to(ada, id, :signed)
      hold_closing(ada)
      expect_newest_is_told(ada, tab)
    }

    team.annul_closing(ada, 2)
    expect_newest_is_told(ada, tab)
    expect tab.texts(css(".timeline > li:first-child blockquote")) == ["Damson never signed"]
  })
}

fn expect_newest_is_told(reader: TestClient, tab: BrowserTab) {
  wait(5s)
  newest = copy reader.send(Server.history.of_fund(none)).happenings[0].event
  line = tab.texts(css(".timeline > li:first-child")).join("")
  expect to_be_told(newest).filter(part => not line.contains(part)) == []
}
