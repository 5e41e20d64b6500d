// The cases start from `set_up_fund`, whose first closing admits Alder, Birch and Cedar for €55m,
// €25m and €20m.
import calls { Edit, Seen }
import tasks
import server/scenarios { TestClient }
import ../share/amount { Amount }
import ./account { signed_in }
import ./dossier
import ./history
import ./main { play }
import ./overview
import ./pipeline
import ./register
import ./team {
  add_signed, change_terms, confirm_terms, counsel, draft_of, hold_closing, manager, march, move_to,
  set_up_fund, terms_of,
}

fn promising(name: Str, amount: Int, limit: terms.Limit?) -> Terms {
  Terms { name, amount: Amount { euros: amount }, limit }
}

fn usable(client: TestClient) -> Int { client.send(Server.overview.read()).today.closing.total }

// What the one investor who holds up the next closing needs.
fn needed(client: TestClient) -> Text {
  :held_up([holdup]) = draft_of(client) else panic("one investor should hold it up")
  "{holdup.name}: {holdup.needs.name}"
}

test "nobody withdraws an admitted investor, or edits their terms to below what's admitted"
    with scenarios {
  is_admin = each(false, true)
  play(() => {
    (mia, ada) = (manager(), signed_in("admin"))
    ids = set_up_fund(mia, counsel())
    hold_closing(ada)
    move_to(mia, ids["Damson"], :signed)
    by = if is_admin { ada } else { mia }
    before = (by.send(Server.pipeline.list()), by.send(Server.history.of_fund(none)))
    for stage in Stage.all.filter(it => it is not :signed) {
      expect move_to(by, ids["Birch"], stage) fails e
        and e.message
          == "Birch has been admitted, so they can't be withdrawn, or moved to any stage but Signed."
    }

    for (edited, ending) in [
      (promising("Birch", 24_999_999, 25), "so the lowest amount allowed is €25,000,000."),
      (terms_of("Birch", 90, 24.99), "so the lowest limit allowed is 25%."),
      (
        terms_of("Birch", 1, 1),
        "amount allowed is €25,000,000 and the lowest limit allowed is 25%.",
      ),
      (
        terms_of("Alder", 55, 50),
        "€55,000,000 of €100,000,000, so the lowest limit allowed is 55%.",
      ),
    ] {
      expect change_terms(by, ids[edited.name], edited) fails e and e.message.ends_with(ending)
    }

    expect (by.send(Server.pipeline.list()), by.send(Server.history.of_fund(none))) == before
    move_to(by, ids["Damson"], :withdrawn)
    change_terms(by, ids["Birch"], terms_of("Birch", 25, 25))
  })
}

test "an investor whose terms are edited stays admitted, and holds up the next closing"
    with scenarios {
  play(() => {
    (mia, carl, ada) = (manager(), counsel(), signed_in("admin"))
    ids = set_up_fund(mia, carl)
    alder = ids["Alder"]
    hold_closing(ada)
    move_to(mia, ids["Damson"], :signed)
    hold_closing(ada)
    expect change_terms(mia, alder, terms_of("Alder", 55, 45.83)) fails e
      and e.message.ends_with("the lowest limit allowed is 45.84%.")
    change_terms(mia, alder, terms_of("Alder", 55, 45.84))
    expect mia.send(Server.dossier.open(alder)).progress.stage == :documents_out
    expect move_to(mia, alder, each(:withdrawn, :in_talks)) fails e
      and e.message.contains("admitted")
    expect (usable(mia), needed(mia)) == (20_000_000, "Alder: both")
    confirm_terms(carl, alder)
    expect needed(mia) == "Alder: signature"
    move_to(mia, alder, :signed)
    expect usable(mia) == 120_000_000
    expect draft_of(mia) is :rows(rows) and rows.size == 4 and rows.all(row => row.added() == 0)
  })
}

test "an investor whose limit leaves them nothing isn't admitted" with scenarios {
  play(() => {
    (ada, carl) = (signed_in("admin"), counsel())
    _ = add_signed(ada, carl, promising("Oak", 5_000, none))
    pine = add_signed(ada, carl, terms_of("Pine", 1, 0.01))
    hold_closing(ada)
    expect ada.send(Server.register.read()).held[0].rows.map(row => (copy row.name, Int(row.after)))
      == [("Oak", 5_000)]
    move_to(ada, pine, :withdrawn)
    expect draft_of(ada) is :rows([_])
  })
}

test "of a closing and a withdrawal or a cut that race, just one goes through" with scenarios {
  is_withdrawal = each(false, true)
  play(() => {
    (mia, ada) = (manager(), signed_in("admin"))
    birch = copy set_up_fund(mia, counsel())["Birch"]
    (draft, progress) = (draft_of(ada), copy mia.send(Server.dossier.open(birch)).progress)
    cut = Edit.of(progress.terms, terms_of("Birch", 24, 25))
    (was_held, was_changed) = simulate(
      only: [],
      () => tasks.all(
        () => ada.send(Server.register.hold(Seen.of(draft), march(1))) succeeds,
        () => if is_withdrawal {
          mia.send(Server.pipeline.move(Seen.of(progress), :withdrawn)) succeeds
        } else {
          mia.send(Server.pipeline.edit_terms(birch, cut)) succeeds
        },
      ),
    )

    expect was_held != was_changed
    expect (mia.send(Server.dossier.open(birch)).progress == progress) == was_held
    expect ada.send(Server.register.read()).held.size == if was_held { 1 } else { 0 }
  })
}

test "the limit that a refusal gives is the lowest that's allowed" (
  own: amount.Euros,
  others: u32,
) {
  (admitted, total) = (Int(own), own + others)
  var lowest = 1
  while admitted * 10_000 > lowest * total { lowest += 1 }
  check_terms(promising("Alder", admitted, Percent.units(lowest)), admitted, total)
  if lowest == 1 { return }
  expect check_terms(
    promising("Alder", admitted, Percent.units(lowest - 1)),
    admitted,
    total,
  ) fails e and e.message.ends_with(" is {percent(Percent.units(lowest))}.")
}
