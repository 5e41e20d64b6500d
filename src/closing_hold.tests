// Holding a closing, by calls to the server. The cases start from `set_up_fund`, where Alder, Birch
// and Cedar have €55m, €25m and €20m usable.
import calls { Edit, Seen }
import tasks
import server/scenarios { TestClient, kill, start }
import ../share/admission { Admission }
import ./account { signed_in }
import ./dossier
import ./history
import ./main { play }
import ./people { invited }
import ./pipeline
import ./register { HeldClosing }
import ./team {
  add_signed, change_terms, confirm_terms, counsel, drafted, hold_closing, manager, march, move_to,
  next_closing, send_terms_back, set_up_fund, sums, terms_of,
}

fn held(client: TestClient) -> List<HeldClosing> { copy client.send(Server.register.read()).held }

// The lines of history that closings wrote, oldest first.
fn admissions(client: TestClient) -> List<history.Happening> {
  lines = client.send(Server.history.of_fund(none)).happenings
  lines.filter(it => it.event is :admitted(_, _, _)).reversed()
}

test "only an admin holds a closing, never in the future, and only if it adds something"
    with scenarios {
  play(() => {
    (mia, carl, ada) = (manager(), counsel(), signed_in("admin"))
    _ = set_up_fund(mia, carl)
    for client in [copy mia, carl, invited("vera", :viewer).0] {
      expect hold_closing(client) fails e and e.message == "Only an admin can hold a closing."
    }

    expect hold_closing(ada, march(2)) fails e
      and e.message == "A closing can't be dated in the future."
    expect held(mia).is_empty() and admissions(mia).is_empty()

    hold_closing(ada, march(0))
    expect held(mia).map(it => (it.number, it.date, copy it.by)) == [(1, march(0), "Admin")]
    expect sums(held(mia)[0].rows)
      == ["Alder 0 + 55 = 55", "Birch 0 + 25 = 25", "Cedar 0 + 20 = 20"]
    expect admissions(mia).map(it => (copy it.investor, copy it.event)) == [
      ("Alder", :admitted(1, 55_000_000, 55_000_000)),
      ("Birch", :admitted(1, 25_000_000, 25_000_000)),
      ("Cedar", :admitted(1, 20_000_000, 20_000_000)),
    ]
    expect admissions(mia)
      .all(it => (it.by, it.total_before, it.total_after) == ("Admin", 100_000_000, 100_000_000))

    expect hold_closing(ada) fails e and e.message == "This closing would add nothing."
    expect (held(mia).size, admissions(mia).size) == (1, 3)
  })
}

test "a second closing tops up those who were trimmed, and outlasts a restart" with scenarios {
  play(() => {
    (mia, ada) = (manager(), signed_in("admin"))
    ids = set_up_fund(mia, counsel())
    hold_closing(ada)
    move_to(mia, ids["Damson"], :signed)
    rows: List<Text> = [
      "Damson 0 + 11 = 11", "Birch 25 + 5 = 30", "Cedar 20 + 4 = 24", "Alder 55 + 0 = 55",
    ]
    expect drafted(mia) == rows
    expect hold_closing(ada, march(0)) fails e
      and e.message == "A closing can't be dated before the last one, on 2027-03-01."
    hold_closing(ada)
    expect held(mia).map(it => it.number) == [2, 1] and sums(held(mia)[0].rows) == rows
    expect admissions(mia)[3..].map(it => (copy it.investor, copy it.event)) == [
      ("Birch", :admitted(2, 5_000_000, 30_000_000)),
      ("Cedar", :admitted(2, 4_000_000, 24_000_000)),
      ("Damson", :admitted(2, 11_000_000, 11_000_000)),
    ]

    before = (mia.send(Server.register.read()), admissions(mia))
    kill()
    start([])
    expect (mia.send(Server.register.read()), admissions(mia)) == before
  })
}

test "a draft that has changed is refused, and of two admins who hold one at once, one succeeds"
    with scenarios {
  play(() => {
    (mia, ada, abe) = (manager(), signed_in("admin"), invited("abe", :admin).0)
    ids = set_up_fund(mia, counsel())
    hold_closing(ada)
    move_to(mia, ids["Damson"], :signed)
    stale = Seen.of(next_closing(ada))
    move_to(mia, ids["Elm"], :signed)
    expect ada.send(Server.register.hold(stale, march(1))) fails e
      and e.message == "The draft changed after you opened it. Read it again."
    rows: List<Text> = [
      "Elm 0 + 24 = 24", "Birch 25 + 15 = 40", "Damson 0 + 11 = 11", "Cedar 20 + 10 = 30",
      "Alder 55 + 0 = 55",
    ]
    expect drafted(ada) == rows

    seen = Seen.of(next_closing(ada))
    mia.send(Server.history.add_note(ids["Birch"], "Called"))
    change_terms(mia, ids["Fir"], terms_of("Fir", 23))
    (by_ada, by_abe) = simulate(
      only: [],
      () => tasks.all(
        () => ada.send(Server.register.hold(seen, march(1))) succeeds,
        () => abe.send(Server.register.hold(seen, march(1))) succeeds,
      ),
    )

    expect by_ada != by_abe
    expect held(mia).size == 2 and sums(held(mia)[0].rows) == rows and admissions(mia).size == 7
    expect held(mia)[0].by == if by_ada { "Admin" } else { "abe" }
  })
}

test "a closing waits for an admitted investor's terms, and an earlier one keeps the old ones"
    with scenarios {
  play(() => {
    (mia, carl, ada) = (manager(), counsel(), signed_in("admin"))
    ids = set_up_fund(mia, carl)
    cedar = ids["Cedar"]
    hold_closing(ada)
    first = copy held(mia)[0]
    move_to(mia, ids["Damson"], :signed)
    stale = Seen.of(next_closing(ada))
    send_terms_back(carl, cedar, "Wrong entity")
    for seen in [stale, Seen.of(next_closing(ada))] {
      expect ada.send(Server.register.hold(seen, march(1))) fails e
        and e.message == "There's no draft to hold. Cedar needs counsel's confirmation."
    }

    change_terms(mia, cedar, terms_of("Cedar Life", 40, 20))
    confirm_terms(carl, cedar)
    move_to(mia, cedar, :signed)
    hold_closing(ada)
    expect held(mia)[0].rows[2] == Admission {
      id: cedar,
      name: "Cedar Life",
      promised: 40_000_000,
      limit: 20,
      before: 20_000_000,
      after: 24_000_000,
    }

    expect held(mia)[1] == first
    expect first.rows[2] == Admission {
      id: cedar,
      name: "Cedar",
      promised: 30_000_000,
      limit: 20,
      before: 0,
      after: 20_000_000,
    }
  })
}

test "a fund with nothing usable can't hold a closing" with scenarios {
  play(() => {
    (ada, carl) = (signed_in("admin"), counsel())
    expect hold_closing(ada) fails e and e.message == "This closing would add nothing."
    _ = add_signed(ada, carl, terms_of("Birch", 90, 25))
    _ = add_signed(ada, carl, terms_of("Cedar", 30, 20))
    expect drafted(ada).is_empty()
    expect hold_closing(ada) fails e and e.message == "This closing would add nothing."
  })
}

test "of a closing and a withdrawal or a cut that race, just one goes through" with scenarios {
  is_withdrawal = each(false, true)
  play(() => {
    (mia, ada) = (manager(), signed_in("admin"))
    birch = copy set_up_fund(mia, counsel())["Birch"]
    (draft, progress) = (next_closing(ada), copy mia.send(Server.dossier.open(birch)).progress)
    cut = Edit.of(progress.terms, terms_of("Birch", 24, 25))
    (was_held, was_changed) = simulate(
      only: [],
      () => tasks.all(
        () => ada.send(Server.register.hold(Seen.of(draft), march(1))) succeeds,
        () => if is_withdrawal {
          mia.send(Server.pipeline.move(Seen.of(progress), :withdrawn)) succeeds
        } else {
          mia.send(Server.pipeline.edit_terms(birch, cut)) succeeds
        },
      ),
    )

    expect was_held != was_changed
    expect (mia.send(Server.dossier.open(birch)).progress == progress) == was_held
    expect ada.send(Server.register.read()).held.size == if was_held { 1 } else { 0 }
  })
}
