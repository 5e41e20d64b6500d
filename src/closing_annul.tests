// Annulling a closing, by calls to the server. The cases start from `set_up_two_closings`, and
// closing_annul_limits.tests has those in which a limit is in the way.
import calls { Seen }
import tasks
import server/scenarios { TestClient, kill, start }
import ./account { signed_in }
import ./dossier
import ./history { Happening }
import ./main { play }
import ./overview { AdmittedSoFar }
import ./people { invited }
import ./pipeline
import ./register
import ./team {
  admitted_total, annul_closing, counsel, draft_of, drafted, hold_closing, lines_of, manager, march,
  move_to, next_closing, send_terms_back, set_up_two_closings, usable_total,
}

// What Alder, Birch, Cedar, Damson and Elm are admitted for.
pub fn amounts(client: TestClient) -> List<Int> {
  client.send(Server.pipeline.list()).investors[..5].map(it => it.admitted)
}

pub const after_first: List<Int> = [55_000_000, 25_000_000, 20_000_000, 0, 0]

// What the overview says is admitted, and what it says comes next.
fn admitted_so_far(client: TestClient) -> AdmittedSoFar? {
  copy client.send(Server.overview.read()).admitted
}

fn standing(client: TestClient) -> List<Int> {
  client.send(Server.register.read()).held.filter(it => it.annulled is none).map(it => it.number)
}

// The newest comes first.
fn lines(client: TestClient) -> List<Happening> {
  copy client.send(Server.history.of_fund(none)).happenings
}

pub fn everything(client: TestClient) -> (pipeline.Pipeline, register.Register, List<Happening>) {
  (client.send(Server.pipeline.list()), client.send(Server.register.read()), lines(client))
}

test "an annulment takes back what the closing added, and outlasts a restart" with scenarios {
  play(() => {
    (mia, ada) = (manager(), signed_in("admin"))
    _ = set_up_two_closings(mia, counsel(), ada)
    (listed, book, earlier) = everything(mia)
    annul_closing(ada, 2)
    for is_restarted in [false, true] {
      if is_restarted {
        kill()
        start([])
      }

      expect amounts(mia) == after_first
      expect lines_of(mia, "/investors.csv")[1..5]
          .map(line => line.cut_last(',').1?.to_int() else -1)
        == after_first[..4]
      expect usable_total(mia) == 120_000_000
      expect admitted_so_far(mia) == AdmittedSoFar { total: 100_000_000, next: :adds(20_000_000) }
      for i, now in mia.send(Server.pipeline.list()).investors {
        expect now == pipeline.Listed { ..listed.investors[i], admitted: now.admitted }
      }

      told = lines(mia)
      expect told[3..] == earlier
      expect told[..3].map(it => (copy it.investor, copy it.event)) == [
        ("Damson", :annulled(2, 11_000_000, 0)),
        ("Cedar", :annulled(2, 4_000_000, 20_000_000)),
        ("Birch", :annulled(2, 5_000_000, 25_000_000)),
      ]
      for line in told[..3] {
        expect line.by == "Admin" and line.annulment_reason == "Damson never signed"
        expect (line.total_before, line.total_after) == (120_000_000, 120_000_000)
      }

      annulled = register.Annulled { by: "Admin", at: told[0].at, reason: "Damson never signed" }
      expect mia.send(Server.register.read()).held
        == [register.HeldClosing { ..book.held[0], annulled }, book.held[1]]
    }
  })
}

test "the next closing follows the one that stands, under a new number" with scenarios {
  play(() => {
    (mia, ada) = (manager(), signed_in("admin"))
    ids = set_up_two_closings(mia, counsel(), ada)
    annul_closing(ada, 2)
    expect move_to(mia, ids["Birch"], :withdrawn) fails e and e.message.contains("admitted")
    move_to(mia, ids["Damson"], :withdrawn)
    move_to(mia, ids["Elm"], :signed)
    expect drafted(mia) == [
      "Elm 0 + 20.625 = 20.625",
      "Birch 25 + 9.375 = 34.375",
      "Cedar 20 + 7.5 = 27.5",
      "Alder 55 + 0 = 55",
    ]
    expect hold_closing(ada, march(-2)) fails e
      and e.message == "A closing can't be dated before the last one, on 2027-02-27."
    hold_closing(ada, march(0))
    expect standing(mia) == [3, 1] and admitted_total(mia) == 137_500_000

    annul_closing(ada, 3)
    expect standing(mia) == [1] and amounts(mia) == after_first
    expect admitted_total(mia) == 100_000_000
  })
}

test "only an admin annuls, only the latest closing, and of two at once, one succeeds"
    with scenarios {
  play(() => {
    (mia, carl, ada, abe) = (manager(), counsel(), signed_in("admin"), invited("abe", :admin).0)
    _ = set_up_two_closings(mia, carl, ada)
    before = everything(mia)
    for client in [copy mia, carl, invited("vera", :viewer).0] {
      expect annul_closing(client, 2) fails e and e.message == "Only an admin can annul a closing."
    }

    expect annul_closing(ada, 1) fails e
      and e.message == "Closing 1 can't be annulled while a later one, closing 2, stands."
    for number in [-1, 0, 3] {
      expect annul_closing(ada, number) fails e and e.message == "There's no such closing."
    }

    expect everything(mia) == before
    (by_ada, by_abe) = simulate(
      only: [],
      () => tasks.all(() => annul_closing(ada, 2) succeeds, () => annul_closing(abe, 2) succeeds),
    )

    expect by_ada != by_abe
    expect annul_closing(ada, 2) fails e and e.message == "Closing 2 has already been annulled."
    expect standing(mia) == [1] and admitted_total(mia) == 100_000_000
    expect lines(mia)[3..] == before.2 and lines(mia)[0].by == if by_ada { "Admin" } else { "abe" }
  })
}

test "of an annulment and the next closing that race, just one goes through" with scenarios {
  play(() => {
    (mia, ada, abe) = (manager(), signed_in("admin"), invited("abe", :admin).0)
    move_to(mia, set_up_two_closings(mia, counsel(), ada)["Elm"], :signed)
    seen = Seen.of(next_closing(abe))
    (was_annulled, was_held) = simulate(
      only: [],
      () => tasks.all(
        () => annul_closing(ada, 2) succeeds,
        () => abe.send(Server.register.hold(seen, march(1))) succeeds,
      ),
    )

    expect was_annulled != was_held
    expect amounts(mia).sum() == if was_held { 160_000_000 } else { 100_000_000 }
  })
}

test "once every closing is annulled, nobody is admitted" with scenarios {
  play(() => {
    (mia, ada) = (manager(), signed_in("admin"))
    _ = set_up_two_closings(mia, counsel(), ada)
    annul_closing(ada, 2)
    annul_closing(ada, 1)
    expect amounts(mia) == [0, 0, 0, 0, 0]
    expect usable_total(mia) == 120_000_000 and admitted_total(mia) is none
    expect drafted(mia) == [
      "Alder 0 + 55 = 55",
      "Birch 0 + 30 = 30",
      "Cedar 0 + 24 = 24",
      "Damson 0 + 11 = 11",
    ]
    hold_closing(ada, march(-9))
    expect standing(mia) == [3]
  })
}

test "an investor who is back at nothing no longer holds up the next closing" with scenarios {
  play(() => {
    (mia, carl, ada) = (manager(), counsel(), signed_in("admin"))
    damson = copy set_up_two_closings(mia, carl, ada)["Damson"]
    send_terms_back(carl, damson, "Wrong entity")
    expect draft_of(mia) is :held_up([_])
    annul_closing(ada, 2)
    file = mia.send(Server.dossier.open(damson))
    expect file.progress.stage is :signed and file.matter.submission.verdict is :sent_back(_, _)
    expect usable_total(mia) == 100_000_000
    expect admitted_so_far(mia) == AdmittedSoFar { total: 100_000_000, next: :adds(0) }
    expect drafted(mia) == ["Alder 55 + 0 = 55", "Birch 25 + 0 = 25", "Cedar 20 + 0 = 20"]
  })
}

test "a late request to hold a closing doesn't bring it back once it's annulled" with scenarios {
  play(() => {
    (mia, ada, abe) = (manager(), signed_in("admin"), invited("abe", :admin).0)
    move_to(mia, set_up_two_closings(mia, counsel(), ada)["Elm"], :signed)
    (late, rows) = (Seen.of(next_closing(abe)), drafted(abe))
    hold_closing(ada)
    annul_closing(ada, 3)
    expect drafted(abe) == rows
    expect abe.send(Server.register.hold(late, march(1))) fails e
      and e.message == "The draft changed after you opened it. Read it again."
    hold_closing(abe)
    expect standing(mia) == [4, 2, 1]
  })
}
