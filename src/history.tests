import calls { Edit }
import test_tabs { css }
import server/scenarios
import ../share/follow_up { FollowUp }
import ../share/terms { Terms }
import ./main { play }
import ./people { invited }
import ./team { add_signed, change_terms, counsel, manager, terms_of }
import ./pipeline

test "the history says who did what, and what it did to the total" with scenarios {
  play(() => {
    (mia, carl) = (manager(), counsel())
    _ = add_signed(mia, carl, terms_of("Alder", 60))
    id = add_signed(mia, carl, terms_of("Birch", 40, 25))
    carl.send(Server.history.add_note(id, "They may go to 30%."))
    change_terms(mia, id, terms_of("Birch", 40, 30))

    told = mia.send(Server.history.of_investor(id)).map(it => {
      (it.by, it.event, it.total_before / 1_000_000, it.total_after / 1_000_000)
    })

    expect told == [
      ("mia", :edited(terms_of("Birch", 40, 25), terms_of("Birch", 40, 30)), 80, 60),
      ("carl", :noted("They may go to 30%."), 80, 80),
      ("mia", :moved(:signed), 60, 80),
      ("carl", :confirmed(terms_of("Birch", 40, 25)), 60, 60),
      ("mia", :added(terms_of("Birch", 40, 25)), 60, 60),
    ]
  })
}

test "the fund's history is in order of time, and its pages join up" with scenarios, test_tabs {
  play(() => {
    mia = manager()
    ids = ["Alder", "Birch"].map(name => mia.send(Server.pipeline.add(terms_of(name, 9))))
    for number in 1..=41 {
      mia.send(Server.history.add_note(ids[number % 2], "{number}"))
    }

    first = mia.send(Server.history.of_fund(none))
    expect first.happenings.map(it => it.event) == List.filled_by(40, i => Event.noted("{41 - i}"))
    second = mia.send(Server.history.of_fund(first.next))
    expect second.happenings.map(it => it.investor) == ["Birch", "Birch", "Alder"]
    expect second.next is none

    tab = mia.open_tab("/activity")
    tab.click("Older")
    expect tab.texts(css(".timeline a")) == ["Birch", "Birch", "Alder"]
  })
}

test "the page tells the history in words, and takes a note" with scenarios, test_tabs {
  play(() => {
    (mia, carl) = (manager(), counsel())
    id = add_signed(mia, carl, terms_of("Alder", 60))
    change_terms(mia, id, terms_of("Alder", 50, 25))
    tab = carl.open_tab("/investors/{id}")
    tab.type("Note", "Waiting for the side letter.")
    tab.click("Add note")
    expect tab.value("Note") == ""
    expect tab.texts(css(".timeline blockquote")) == ["Waiting for the side letter."]

    watching = invited("vera", :viewer).0.open_tab("/activity")
    expect watching.texts(css(".told")) == [
      "carl wrote a note.",
      "mia changed the amount from €60,000,000 to €50,000,000 and the limit from no limit to 25%.",
      "mia recorded their signature.",
      "carl confirmed €60,000,000 with no limit.",
      "mia recorded a promise of €60,000,000 with no limit.",
    ]
    expect watching.texts(css(".change > *"))
      == ["− €60,000,000", "to €0 usable", "+ €60,000,000", "to €60,000,000 usable"]
    watching.visit("/investors/{id}")
    expect watching.count(css(".told")) == 5 and not watching.is_visible("Add note")
  })
}

test "the page's history has the wording that was replaced, and a new contact"
    with scenarios, test_tabs {
  play(() => {
    mia = manager()
    first = Terms { ..terms_of("Alder", 9), wording: "At the final closing." }
    id = mia.send(Server.pipeline.add(first))
    change_terms(mia, id, Terms { ..first, wording: "At the first closing." })
    (call, call_ines) =
      (FollowUp { next_step: "Call" }, FollowUp { next_step: "Call", contact: "Ines" })
    _ = mia.send(Server.pipeline.plan(id, Edit.of(FollowUp {}, call)))
    _ = mia.send(Server.pipeline.plan(id, Edit.of(call, call_ines)))

    tab = mia.open_tab("/activity")
    expect tab.texts(css(".told"))[..2]
      == ["mia planned “Call”, with Ines as the contact.", "mia planned “Call”."]
    expect tab.texts(css(".timeline del")) == ["final"]
      and tab.texts(css(".timeline ins")) == ["first"]
    expect tab.texts(css(".timeline li:last-child blockquote")) == ["At the final closing."]
  })
}
