import tasks
import test_tabs { css }
import time
import server/scenarios { anonymous, kill, move_clock, start, wait }
import ./account { joined, signed_in }
import ./main { play }
import ./people { id_of, invited, send_invitation }
import ./team {
  add_signed, assignment_of, change_terms, confirm_terms, counsel, hold_closing, lines_of, manager,
  move_to, set_up_fund, submission_of, terms_of,
}
import ./dossier
import ./history

test "the list shows where each investor stands, and can be narrowed" with scenarios, test_tabs {
  play(() => {
    (mia, carl) = (manager(), counsel())
    tab = carl.open_tab("/investors")
    expect tab.is_visible("No promises have been recorded yet.")
      and not tab.is_visible("Record a promise")
    _ = set_up_fund(mia, carl)
    wait(5s)
    column = [1, 2, 3, 4, 5, 6, 7].map(n => tab.texts(css("tbody td:nth-child({n})")))
    expect tab.texts(css("tbody a"))
      == ["Birch", "Elm", "Alder", "Hazel", "Gorse", "Cedar", "Fir", "Damson"]
    expect column[1][..3] == ["€90,000,000", "€80,000,000", "€55,000,000"]
    expect column[2][..3] == ["25%", "15%", "No limit"]
    expect column[3] == ["€25,000,000", "–", "€55,000,000", "–", "–", "€20,000,000", "–", "–"]
    expect column[4].all(admitted => admitted == "–")
    expect column[5][..5] == ["Signed", "Due diligence", "Signed", "Withdrawn", "In talks"]
    expect column[6][..5] == ["Confirmed", "Confirmed", "Confirmed", "–", "Unconfirmed"]
    expect tab.texts(css(".stages dd:first-of-type"))
      == ["€33,000,000", "€80,000,000", "€11,000,000", "€197,000,000"]

    tab.visit("/investors?search=ced")
    expect tab.texts(css("tbody a")) == ["Cedar"]
  })
}

test "a manager records a promise, after mending their mistakes" with scenarios, test_tabs {
  play(() => {
    mia = manager()
    _ = mia.send(Server.pipeline.add(terms_of("Alder", 9)))
    tab = mia.open_tab("/investors")
    tab.click("Record a promise")
    tab.type("Investor's legal name", "alder")
    tab.type("Amount promised (€)", "25.000")
    tab.type("Limit (% of the fund)", "120")
    tab.click("Save for counsel")
    expect tab.texts(css(".field-error")) == [
      "This must be whole euros, such as 25,000,000 or 25m, up to 100bn.",
      "Enter a percentage from 0.01 to 100.",
    ]

    tab.type("Amount promised (€)", "25m")
    expect tab.is_visible("That's €25,000,000.")

    // A decimal comma mustn't be taken for a separator, which would make this 25%.
    tab.type("Limit (% of the fund)", "2,5")
    tab.click("Save for counsel")
    expect tab.has_text(css(".field-error"), "Enter a plain number such as 1.50")
    tab.type("Limit (% of the fund)", "24.9")
    tab.click("Save for counsel")
    expect tab.is_visible("Alder is already on the list.")

    tab.type("Investor's legal name", "Birch")
    tab.set_network(:lost_reply(1))
    tab.click("Save for counsel")
    wait(10s)
    expect mia.send(Server.pipeline.list()).investors.map(it => it.terms)
      == [terms_of("Alder", 9), terms_of("Birch", 25, 24.9)]
  })
}

test "an investor is added once, even if that's sent again after a restart" with scenarios {
  play(() => {
    mia = manager()
    same_call = mia.with_header("idempotency-key", "k1")
    id = same_call.send(Server.pipeline.add(terms_of("Alder", 9)))
    kill()
    start([])
    expect same_call.send(Server.pipeline.add(terms_of("Alder", 9))) == id
    expect mia.send(Server.pipeline.list()).investors.size == 1
  })
}

test "no investor is listed twice" with scenarios {
  play(() => {
    _ = manager("mia").send(Server.pipeline.add(terms_of("Alder Life", 9)))
    expect manager("max").send(Server.pipeline.add(terms_of(" ALDER  life", 5))) fails e
      and e.message == "Alder Life is already on the list."
  })
}

test "punctuation, accents and full-width letters don't list an investor twice" with scenarios {
  play(() => {
    (mia, oak) = (manager(), terms_of("Oak", 60))
    oak_id = mia.send(Server.pipeline.add(oak))
    for (listed, twin) in [
      ("L'Aune", "L’Aune"),
      ("Alder S.A.", "Alder SA"),
      ("Société Générale", "SOCIETE GENERALE"),
      ("Café SA", "Ｃａｆé SA"),
    ] {
      id = mia.send(Server.pipeline.add(terms_of(listed, 30, 25)))
      again = terms_of(twin, 30, 25)
      expect mia.send(Server.pipeline.add(again)) fails e
        and (e.message, e.field) == ("{listed} is already on the list.", "name")
      expect mia.send(Server.pipeline.edit_terms(oak_id, Edit.of(oak, again))) fails e
        and (e.message, e.field) == ("{listed} is already on the list.", "name")

      // The investor who has the name may spell it either way.
      change_terms(mia, id, again)
      expect submission_of(mia, id).terms.name == twin
    }
  })
}

test "names with other letters or digits are listed side by side" with scenarios {
  play(() => {
    mia = manager()
    names: List<Text> = ["Fir I", "Fir II", "Fir 1", "北京基金", "南京基金", "Alder", "Alder S.A."]
    for name in names { _ = mia.send(Server.pipeline.add(terms_of(name, 9))) }
    expect mia.send(Server.pipeline.list()).investors.map(it => it.terms.name) == names
  })
}

test "a control character in a pasted name doesn't list an investor twice" with scenarios {
  play(() => {
    mia = manager()
    _ = mia.send(Server.pipeline.add(terms_of("Alder Life", 9, 25)))
    for name in ["Alder Li\u{2}fe", "Al\u{1f}der Life", "Alder Life\u{fffc}", "Alder\u{2800}Life"] {
      expect mia.send(Server.pipeline.add(terms_of(name, 9, 25))) fails e
        and e.message == "Alder Life is already on the list."
    }
  })
}

test "a name has to have a letter or a digit" with scenarios {
  stage = each(Stage.in_talks, Stage.signed)
  play(() => {
    (mia, alder) = (manager(), terms_of("Alder", 9))
    id = mia.send(Server.pipeline.add(alder))
    move_to(mia, id, stage)
    for name in ["\u{200b}", " \u{2}\u{ad} ", "???"] {
      expect mia.send(Server.pipeline.add(terms_of(name, 9))) fails e
        and (e.message, e.field) == ("Enter a name.", "name")
      expect mia.send(Server.pipeline.edit_terms(id, Edit.of(alder, terms_of(name, 9)))) fails e
        and (e.message, e.field) == ("Enter a name.", "name")
    }
  })
}

test "an investor can't be renamed to a name that's on the list" with scenarios {
  play(() => {
    (mia, max) = (manager("mia"), manager("max"))
    alder_id = max.send(Server.pipeline.add(terms_of("Alder Life", 9)))
    id = add_signed(mia, counsel(), terms_of("Birch", 5))

    // Someone who has withdrawn keeps their name, since they can be brought back.
    for stage in [Stage.in_talks, :withdrawn] {
      move_to(max, alder_id, stage)
      for name in ["Alder Life", " ALDER  life", "Alder\u{202f}Life"] {
        change = Edit.of(terms_of("Birch", 5), terms_of(name, 5))
        expect mia.send(Server.pipeline.edit_terms(id, change)) fails e
          and (e.message, e.field) == ("Alder Life is already on the list.", "name")
      }
    }

    birch = submission_of(mia, id)
    expect birch.terms == terms_of("Birch", 5) and birch.verdict is :confirmed(_)
    expect mia.send(Server.history.of_investor(id)).size == 3
  })
}

test "an investor's own name can be respelled, and one that's given up is free" with scenarios {
  play(() => {
    mia = manager()
    id = mia.send(Server.pipeline.add(terms_of("alder life", 9)))
    change_terms(mia, id, terms_of("Alder Life", 9))
    change_terms(mia, id, terms_of("Aspen", 9))
    _ = mia.send(Server.pipeline.add(terms_of("Alder Life", 5)))
    expect mia.send(Server.pipeline.add(terms_of("aspen", 5))) fails e
      and e.message == "Aspen is already on the list."
    expect mia.send(Server.pipeline.list()).investors.map(it => it.terms.name)
      == ["Aspen", "Alder Life"]
  })
}

test "of three who reach for one name at once, just one gets it" with scenarios {
  play(() => {
    ada = signed_in("admin")
    ids = ["Alder", "Birch"].map(name => ada.send(Server.pipeline.add(terms_of(name, 9))))
    cedar = terms_of("Cedar", 9)
    (first, second, third) = simulate(
      only: [],
      () => tasks.all(
        () => ada.send(
          Server.pipeline.edit_terms(ids[0], Edit.of(terms_of("Alder", 9), cedar))
        ) succeeds,
        () => ada.send(
          Server.pipeline.edit_terms(ids[1], Edit.of(terms_of("Birch", 9), cedar))
        ) succeeds,
        () => ada.send(Server.pipeline.add(cedar)) succeeds,
      ),
    )

    names = ada.send(Server.pipeline.list()).investors.map(it => it.terms.name)
    expect match (first, second, third) {
      (true, false, false) => names == ["Cedar", "Birch"]
      (false, true, false) => names == ["Alder", "Cedar"]
      (false, false, true) => names == ["Alder", "Birch", "Cedar"]
      else => false
    }
  })
}

test "only the team sees the list, and only managers and admins add to it" with scenarios {
  play(() => {
    expect anonymous().send(Server.pipeline.list()) fails e and e.kind is :signed_out
    expect joined("stranger").send(Server.pipeline.list()) fails e and e.kind is :forbidden
    for client in [invited("vera", :viewer).0, counsel()] {
      expect not client.send(Server.pipeline.list()).may_add
      expect client.send(Server.pipeline.add(terms_of("Alder", 9))) fails e and e.kind is :forbidden
    }
  })
}

test "following an investor to signature keeps counsel's confirmation" with scenarios {
  play(() => {
    (mia, (_, max_id)) = (manager(), invited("max", :manager))
    id = mia.send(Server.pipeline.add(terms_of("Alder", 9)))
    confirm_terms(counsel(), id)
    move_to(mia, id, :signed)
    _ = mia.send(Server.pipeline.plan(id, Edit.of(FollowUp {}, FollowUp { contact: "Ines" })))
    mia.send(Server.pipeline.hand_over(Seen.of(assignment_of(mia, id)), max_id))

    saved = mia.send(Server.dossier.open(id))
    expect saved.matter.submission.verdict is :confirmed(_) and saved.progress.stage is :signed
    expect saved.follow_up.contact == "Ines" and saved.manager == "max" and not saved.may_change
  })
}

test "a signature isn't recorded on terms that the manager hasn't seen" with scenarios {
  play(() => {
    mia = manager()
    id = mia.send(Server.pipeline.add(terms_of("Alder", 9)))
    seen = Seen.of(mia.send(Server.dossier.open(id)).progress)
    change_terms(signed_in("admin"), id, terms_of("Alder", 90))
    expect mia.send(Server.pipeline.move(seen, :signed)) fails e
      and e.message.contains("changed since you saw it")
  })
}

test "a signature that arrives late doesn't undo its taking back" with scenarios, test_tabs {
  play(() => {
    (mia, ada) = (manager(), signed_in("admin"))
    id = mia.send(Server.pipeline.add(terms_of("Alder", 9)))
    confirm_terms(counsel(), id)
    tab = mia.open_tab("/investors/{id}")
    tab.click("They've signed")
    tab.set_network(:late_request(20s))
    tab.click("Record the signature")
    move_to(ada, id, :signed)
    move_to(ada, id, :in_talks)
    wait(40s)
    expect ada.send(Server.dossier.open(id)).progress.stage is :in_talks
  })
}

test "an investor can only be handed to someone who can look after them" with scenarios {
  play(() => {
    (mia, (_, carl_id), (_, left_id)) =
      (manager(), invited("carl", :counsel), invited("left", :manager))
    signed_in("admin").send(Server.people.set_disabled(left_id, true))
    expect mia.send(Server.pipeline.managers()).map(it => it.name) == ["Admin", "mia"]
    id = mia.send(Server.pipeline.add(terms_of("Alder", 9)))
    seen = Seen.of(assignment_of(mia, id))
    for other_id in [carl_id, left_id, "nobody"] {
      expect mia.send(Server.pipeline.hand_over(seen, other_id)) fails e and e.kind is :invalid
    }
  })
}

test "a manager who has left keeps their investors until an admin hands them to a colleague"
    with scenarios, test_tabs {
  play(() => {
    (ada, (mia, mia_id), max) = (signed_in("admin"), invited("mia", :manager), manager("max"))
    fir = mia.send(Server.pipeline.add(terms_of("Fir", 22)))
    ada.send(Server.people.set_disabled(mia_id, true))
    _ = send_invitation(ada, "ned", :manager)
    tab = ada.open_tab("/investors/{fir}")
    expect tab.texts(css(".facts dd")).last() == "mia"
    expect move_to(max, fir, :due_diligence) fails e and e.kind is :forbidden

    tab.click("Hand over")
    expect tab.texts(css("dialog option")) == ["Choose…", "Admin", "max"]
    to_ned = Server.pipeline.hand_over(Seen.of(assignment_of(ada, fir)), id_of(ada, "ned"))
    expect ada.send(to_ned) fails e and e.message == "Choose a relationship manager or an admin."

    tab.type("New manager", "max")
    tab.click("Hand them over")
    move_to(max, fir, :due_diligence)
    expect max.send(Server.dossier.open(fir)).progress.stage is :due_diligence
  })
}

test "a follow-up is overdue once its day has ended in Luxembourg" with scenarios {
  play(() => {
    mia = manager()
    id = mia.send(Server.pipeline.add(terms_of("Alder", 9)))
    call_today = FollowUp { next_step: "Call", due: time.Date.parse("2027-03-01") }
    _ = mia.send(Server.pipeline.plan(id, Edit.of(FollowUp {}, call_today)))

    // A scene starts just after 10:00 there.
    move_clock(13h)
    expect not mia.send(Server.pipeline.list()).investors[0].is_overdue
    move_clock(1h)
    expect mia.send(Server.pipeline.list()).investors[0].is_overdue
    move_to(mia, id, :withdrawn)
    expect not mia.send(Server.pipeline.list()).investors[0].is_overdue
  })
}

test "the list and its spreadsheet have each admitted amount beside the usable one"
    with scenarios, test_tabs {
  play(() => {
    mia = manager()
    ids = set_up_fund(mia, counsel())
    hold_closing(signed_in("admin"))
    move_to(mia, ids["Damson"], :signed)
    tab = mia.open_tab("/investors?sort=name")
    expect tab.texts(css("tbody td:nth-child(4)"))[..4]
      == ["€55,000,000", "€30,000,000", "€24,000,000", "€11,000,000"]
    expect tab.texts(css("tbody td:nth-child(5)"))[..4]
      == ["€55,000,000", "€25,000,000", "€20,000,000", "–"]
    lines = lines_of(mia, "/investors.csv")
    expect lines[0].ends_with(",Usable (EUR),Admitted (EUR)")
    expect lines[2] == "Birch,mia,Signed,Yes,90000000,25.00,30000000,25000000"
    expect lines[4] == "Damson,mia,Signed,Yes,11000000,,11000000,0"
  })
}
