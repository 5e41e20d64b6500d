// A signature is for one name, amount and limit.
import calls { Edit, Seen }
import tasks
import test_tabs { css, wait }
import server/scenarios { TestClient }
import ../share/amount { Amount }
import ../share/stage { Stage }
import ../share/terms { Terms }
import ./account { signed_in }
import ./dossier
import ./history
import ./main { play }
import ./overview
import ./pipeline
import ./review
import ./team {
  add_signed, change_terms, confirm_terms, counsel, drafted, manager, move_to, send_terms_back,
  set_up_fund, submission_of, terms_of, usable_total,
}

fn alder() -> Terms { terms_of("Alder", 30, 25) }

// A fund of €80m, of which Alder has €20m. Returns Alder's id.
fn set_up(mia: TestClient, carl: TestClient) -> Text {
  _ = add_signed(mia, carl, terms_of("Oak", 60))
  add_signed(mia, carl, alder())
}

fn stage_of(client: TestClient, id: Str) -> Stage {
  client.send(Server.dossier.open(id)).progress.stage
}

test "money that nobody signed for doesn't count" with scenarios {
  play(() => {
    (mia, carl) = (manager(), counsel())
    id = add_signed(mia, carl, terms_of("Alder", 9))
    change_terms(mia, id, terms_of("Birch", 900))
    confirm_terms(carl, id)
    expect usable_total(mia) == 0
    move_to(mia, id, :signed)
    expect usable_total(mia) == 900_000_000
  })
}

test "the least change of name, amount or limit takes back the signature, even once it's undone"
    with scenarios {
  was_sent_back = each(false, true)
  play(() => {
    (mia, carl) = (manager(), counsel())
    id = set_up(mia, carl)
    for edited in [
      Terms { ..alder(), name: "Alder Life" },
      Terms { ..alder(), name: "alder" },
      Terms { ..alder(), amount: Amount { euros: 30_000_001 } },
      Terms { ..alder(), limit: none },
      Terms { ..alder(), limit: 24.99 },
    ] {
      if was_sent_back { send_terms_back(carl, id, "Unclear") }

      change_terms(mia, id, edited)
      expect stage_of(mia, id) == :documents_out
      change_terms(mia, id, alder())
      confirm_terms(carl, id)
      expect (stage_of(mia, id), usable_total(mia)) == (:documents_out, 60_000_000)
      move_to(mia, id, :signed)
      expect usable_total(mia) == 80_000_000
    }
  })
}

const signature_warning =
  "Changing the name, amount or limit takes back their signature, and moves them to Documents out."

test "a manager is warned, edits signed terms, and records the new signature"
    with scenarios, test_tabs {
  play(() => {
    (mia, carl) = (manager(), counsel())
    id = set_up(mia, carl)
    tab = mia.open_tab("/investors/{id}")
    tab.click("Edit terms")
    expect tab.texts(css("dialog .alert")) == [
      signature_warning,
      "Any change removes counsel's confirmation. The usable total will be €20,000,000 lower until"
        + " counsel confirms the new terms and, if the signature is taken back, a new one is recorded.",
    ]
    tab.type("Amount promised (€)", "50m")
    tab.type("Limit (% of the fund)", "50")
    tab.click("Save for counsel")
    expect tab.texts(css(".steps [aria-current]")) == ["Documents out"]
    expect tab.is_visible("Unconfirmed") and usable_total(mia) == 60_000_000
    expect tab.texts(css(".told"))[..2] == [
      "mia changed the amount from €30,000,000 to €50,000,000 and the limit from 25% to 50%,"
        + " which took back their signature.",
      "mia recorded their signature.",
    ]
    expect tab.texts(css(".change > *"))[..2] == ["− €20,000,000", "to €60,000,000 usable"]

    confirm_terms(carl, id)
    expect usable_total(mia) == 60_000_000
    expect mia.send(Server.overview.read()).candidates.map(it => (it.preview.total, it.preview.own))
      == [(110_000_000, 50_000_000)]
    wait(5s)
    tab.click("They've signed")
    tab.click("Record the signature")
    expect usable_total(mia) == 110_000_000
  })
}

test "the form warns of the signature whatever counsel has said, and only if there is one"
    with scenarios, test_tabs {
  play(() => {
    (mia, carl) = (manager(), counsel())
    id = mia.send(Server.pipeline.add(alder()))
    tab = mia.open_tab("/investors/{id}")
    tab.click("Edit terms")
    expect tab.count(css("dialog .alert")) == 0

    // They don't count, so nothing is said of the total.
    move_to(mia, id, :signed)
    wait(5s)
    expect tab.texts(css("dialog .alert")) == [signature_warning]
    send_terms_back(carl, id, "Unclear")
    wait(5s)
    expect tab.texts(css("dialog .alert")) == [signature_warning]
  })
}

test "a signature outlasts a save that changes nothing, and new wording" with scenarios, test_tabs {
  play(() => {
    (mia, carl) = (manager(), counsel())
    id = set_up(mia, carl)
    tab = mia.open_tab("/investors/{id}")
    tab.click("Edit terms")
    tab.type("Amount promised (€)", "30m")
    tab.click("Save for counsel")
    expect (stage_of(mia, id), usable_total(mia), tab.count(css(".told")))
      == (:signed, 80_000_000, 3)

    tab.click("Edit terms")
    tab.type("Wording, for counsel", "Clause 4")
    tab.click("Save for counsel")
    expect (stage_of(mia, id), usable_total(mia)) == (:signed, 60_000_000)
    expect tab.texts(css(".told"))[0] == "mia changed the wording."
    confirm_terms(carl, id)
    expect usable_total(mia) == 80_000_000
  })
}

test "a limit that's only in the wording keeps the signature, and trims nothing" with scenarios {
  play(() => {
    (mia, carl) = (manager(), counsel())
    id = copy set_up_fund(mia, carl)["Alder"]
    wording: Text = "Only if Alder holds no more than 10%."
    change_terms(mia, id, Terms { ..terms_of("Alder", 55), wording })
    expect (stage_of(mia, id), usable_total(mia)) == (:signed, 0)
    confirm_terms(carl, id)
    expect usable_total(mia) == 100_000_000
    expect drafted(mia) == ["Alder 0 + 55 = 55", "Birch 0 + 25 = 25", "Cedar 0 + 20 = 20"]
  })
}

test "an edit moves nobody who isn't signed" with scenarios {
  play(() => {
    mia = manager()
    id = set_up(mia, counsel())
    for i, stage in [Stage.withdrawn, :in_talks, :due_diligence, :documents_out] {
      move_to(mia, id, stage)
      change_terms(mia, id, terms_of("Alder", 31 + i, 25))
      expect stage_of(mia, id) == stage
      expect mia.send(Server.history.of_investor(id))[0].event is :edited(_, _)
    }
  })
}

test "however a signature races an edit, the edited terms aren't signed" with scenarios {
  play(() => {
    (mia, ada) = (manager(), signed_in("admin"))
    id = mia.send(Server.pipeline.add(alder()))
    seen = Seen.of(mia.send(Server.dossier.open(id)).progress)
    raised = terms_of("Alder", 900, 25)
    (was_recorded, _) = simulate(
      only: [],
      () => tasks.all(
        () => mia.send(Server.pipeline.move(seen, :signed)) succeeds,
        () => ada.send(Server.pipeline.edit_terms(id, Edit.of(alder(), raised))),
      ),
    )

    expect submission_of(mia, id).terms == raised
    expect stage_of(mia, id) == if was_recorded { :documents_out } else { :in_talks }
  })
}

test "a late signature or confirmation is refused, though the terms are back as they were seen"
    with scenarios {
  play(() => {
    (mia, carl) = (manager(), counsel())
    id = mia.send(Server.pipeline.add(alder()))
    move_to(mia, id, :documents_out)
    on_screen = mia.send(Server.dossier.open(id))
    for terms in [terms_of("Alder", 900), alder()] {
      move_to(mia, id, :signed)
      change_terms(mia, id, terms)
    }

    expect mia.send(Server.pipeline.move(Seen.of(on_screen.progress), :signed)) fails e
      and e.message.contains("changed since you saw it")
    expect carl.send(Server.review.confirm(Seen.of(on_screen.matter.submission))) fails e
      and e.message.contains("changed after you opened them")
  })
}
