// Which limits stop an annulment: each investor's present one, and their agreed one. The cases
// start from `set_up_two_closings`.
import calls { Edit, Seen }
import tasks
import server/scenarios { TestClient }
import ../share/terms { Limit }
import ./account { signed_in }
import ./closing_annul { after_first, amounts, everything }
import ./dossier
import ./main { play }
import ./pipeline
import ./team {
  admitted_total, agree_terms, annul_closing, change_terms, confirm_terms, counsel, draft_of,
  drafted, hold_closing, manager, move_to, next_closing, send_terms_back, set_up_two_closings,
  terms_of,
}

const alder_of_100m =
  "Alder would have €55,000,000 of €100,000,000, so their limit has to be at least 55%."

const alder_of_120m =
  "Alder would have €55,000,000 of €120,000,000, so their limit has to be at least 45.84%."

const cedar_of_120m =
  "Cedar would have €24,000,000 of €120,000,000, so their limit has to be at least 20%."

fn refusal(number: Int, needs: [Str]) -> Text {
  "Closing {number} can't be annulled while that would put anyone over their limit. "
    + "{needs.join(" ")} A higher limit has to be confirmed and signed."
}

test "an annulment is refused while it would put anyone over a limit that was cut since"
    with scenarios {
  is_confirmed = each(false, true)
  play(() => {
    (mia, carl, ada) = (manager(), counsel(), signed_in("admin"))
    ids = set_up_two_closings(mia, carl, ada)
    move_to(mia, ids["Elm"], :signed)
    hold_closing(ada)

    // Both are allowed of €160m, and neither is of €120m.
    for cut in [terms_of("Alder", 55, 34.38), terms_of("Cedar", 30, 18.75)] {
      change_terms(mia, ids[cut.name], cut)
      if is_confirmed { confirm_terms(carl, ids[cut.name]) }
    }

    before = everything(mia)
    expect annul_closing(ada, 3) fails e and e.message == refusal(3, [alder_of_120m, cedar_of_120m])
    expect everything(mia) == before

    change_terms(mia, ids["Cedar"], terms_of("Cedar", 30, 20))
    change_terms(mia, ids["Alder"], terms_of("Alder", 55, 45.83))
    expect annul_closing(ada, 3) fails e
      and e.message.ends_with("at least 45.84%. A higher limit has to be confirmed and signed.")
    change_terms(mia, ids["Alder"], terms_of("Alder", 55, 45.84))
    annul_closing(ada, 3)
    expect amounts(mia) == [55_000_000, 30_000_000, 24_000_000, 11_000_000, 0]
  })
}

test "one refusal names those who'd be over their agreed limit or their present one"
    with scenarios {
  play(() => {
    (mia, carl, ada) = (manager(), counsel(), signed_in("admin"))
    ids = set_up_two_closings(mia, carl, ada)
    (alder, cedar) = (ids["Alder"], ids["Cedar"])
    move_to(mia, ids["Elm"], :signed)
    hold_closing(ada)
    expect admitted_total(mia) == 160_000_000

    agree_terms(mia, carl, alder, terms_of("Alder", 55, 34.38))
    change_terms(mia, alder, terms_of("Alder", 55))
    change_terms(mia, cedar, terms_of("Cedar", 30, 18.75))
    expect annul_closing(ada, 3) fails e and e.message == refusal(3, [alder_of_120m, cedar_of_120m])
    confirm_terms(carl, alder)
    move_to(mia, alder, :signed)
    expect annul_closing(ada, 3) fails e and e.message == refusal(3, [cedar_of_120m])

    change_terms(mia, cedar, terms_of("Cedar", 30, 20))
    annul_closing(ada, 3)
    expect admitted_total(mia) == 120_000_000 and next_closing(mia).number == 4
    expect draft_of(mia) is :held_up([holdup]) and (holdup.name, holdup.needs) == ("Cedar", :both)
  })
}

// Alder agrees a limit of 45.84%, which €55m is within only while closing 2 stands. It's
// then edited to `limit`. Returns each investor's id, by name.
fn set_up_edit_of_agreed_limit(
  mia: TestClient,
  carl: TestClient,
  ada: TestClient,
  limit: Limit?,
) -> Map<Text, Text> {
  ids = set_up_two_closings(mia, carl, ada)
  agree_terms(mia, carl, ids["Alder"], terms_of("Alder", 55, 45.84))
  change_terms(mia, ids["Alder"], terms_of("Alder", 55, limit))
  ids
}

fn expect_alder_in_the_way(ada: TestClient) {
  before = everything(ada)
  expect annul_closing(ada, 2) fails e and e.message == refusal(2, [alder_of_100m])
  expect everything(ada) == before and admitted_total(ada) == 120_000_000
}

test "a higher limit lets an annulment through only once it's both confirmed and signed"
    with scenarios {
  limit: Limit? = each(some(55), none)
  is_confirmed_first = each(false, true)
  play(() => {
    (mia, carl, ada) = (manager(), counsel(), signed_in("admin"))
    alder = copy set_up_edit_of_agreed_limit(mia, carl, ada, limit)["Alder"]
    for is_confirming in [is_confirmed_first, not is_confirmed_first] {
      expect_alder_in_the_way(ada)
      if is_confirming { confirm_terms(carl, alder) } else { move_to(mia, alder, :signed) }
    }

    annul_closing(ada, 2)
    expect amounts(mia) == after_first and admitted_total(mia) == 100_000_000
  })
}

test "an investor who won't sign the higher limit can go back to their agreed one" with scenarios {
  play(() => {
    (mia, carl, ada) = (manager(), counsel(), signed_in("admin"))
    ids = set_up_edit_of_agreed_limit(mia, carl, ada, 55)
    expect_alder_in_the_way(ada)
    agree_terms(mia, carl, ids["Alder"], terms_of("Alder", 55, 45.84))
    move_to(mia, ids["Elm"], :signed)
    expect next_closing(mia).number == 3
    expect drafted(mia) == [
      "Elm 0 + 24 = 24",
      "Birch 30 + 10 = 40",
      "Cedar 24 + 6 = 30",
      "Alder 55 + 0 = 55",
      "Damson 11 + 0 = 11",
    ]
  })
}

test "investors who don't count don't stop an annulment that's within their limits" with scenarios {
  play(() => {
    (mia, carl, ada) = (manager(), counsel(), signed_in("admin"))
    ids = set_up_two_closings(mia, carl, ada)
    send_terms_back(carl, ids["Alder"], "Wrong entity")
    change_terms(mia, ids["Birch"], terms_of("Birch", 95, 25))
    expect draft_of(mia) is :held_up([_, _])
    annul_closing(ada, 2)
    annul_closing(ada, 1)
    expect amounts(mia) == [0, 0, 0, 0, 0]
  })
}

test "a cut that nobody signed stops an annulment only until it's undone" with scenarios {
  play(() => {
    (mia, ada) = (manager(), signed_in("admin"))
    alder = copy set_up_two_closings(mia, counsel(), ada)["Alder"]
    change_terms(mia, alder, terms_of("Alder", 55, 50))
    expect_alder_in_the_way(ada)
    change_terms(mia, alder, terms_of("Alder", 55))
    annul_closing(ada, 2)
    expect amounts(mia) == after_first
  })
}

test "of an annulment and a cut of a limit that race, just one goes through" with scenarios {
  play(() => {
    (mia, ada) = (manager(), signed_in("admin"))
    alder = copy set_up_two_closings(mia, counsel(), ada)["Alder"]
    cut = Edit.of(terms_of("Alder", 55), terms_of("Alder", 55, 45.84))
    (was_annulled, was_cut) = simulate(
      only: [],
      () => tasks.all(
        () => annul_closing(ada, 2) succeeds,
        () => mia.send(Server.pipeline.edit_terms(alder, cut)) succeeds,
      ),
    )

    expect was_annulled != was_cut
    expect amounts(mia).sum() == if was_cut { 120_000_000 } else { 100_000_000 }
  })
}

test "an annulment that races an unsigned raise of an agreed limit never goes through"
    with scenarios {
  play(() => {
    (mia, carl, ada) = (manager(), counsel(), signed_in("admin"))
    alder = copy set_up_edit_of_agreed_limit(mia, carl, ada, 50)["Alder"]
    raise = Edit.of(terms_of("Alder", 55, 50), terms_of("Alder", 55, 55))
    late_signature = Seen.of(mia.send(Server.dossier.open(alder)).progress)
    (was_annulled, _, _) = simulate(
      only: [],
      () => tasks.all(
        () => annul_closing(ada, 2) succeeds,
        () => mia.send(Server.pipeline.edit_terms(alder, raise)),
        () => mia.send(Server.pipeline.move(late_signature, :signed)) succeeds,
      ),
    )

    expect not was_annulled
    confirm_terms(carl, alder)
    expect_alder_in_the_way(ada)
  })
}
