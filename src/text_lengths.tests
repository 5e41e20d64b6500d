// How long a name, a wording, a note and an objection may be. These post their JSON themselves,
// since the page's calls can't hold a text that's too long. An "é" is one character of two bytes.
import server/scenarios { Reply, TestClient }
import ../share/terms { Terms }
import ./history
import ./main { play }
import ./pipeline
import ./team { counsel, manager, submission_of, terms_of }

fn post(client: TestClient, call: Str, body: Str) -> Reply {
  client.with_header("idempotency-key", "key-of-{body.size}-bytes").post("/_calls/{call}", body)
}

// `body` has TEXT where the text goes.
fn expect_longest(client: TestClient, call: Str, body: Str, size: Int, refusal: Str) {
  too_long = post(client, call, body.replace("TEXT", "é".repeat(size + 1)))
  expect too_long.status() == 400 and too_long.contains(refusal)
  expect post(client, call, body.replace("TEXT", "é".repeat(size))).status() is 200 | 204
}

test "a name has up to 120 characters, and a wording up to 2,000" with scenarios {
  play(() => {
    mia = manager()
    named = `{"terms": {"name": "TEXT", "amount": "9m"}}`
    expect_longest(mia, "pipeline/add", named, 120, "Enter a name of up to 120 characters.")
    worded = `{"terms": {"name": "Alder", "amount": "9m", "wording": "TEXT"}}`
    expect_longest(mia, "pipeline/add", worded, 2_000, "Keep the wording to 2,000 characters.")
    expect mia.send(Server.pipeline.list()).investors.map(it => copy it.terms) == [
      terms_of("é".repeat(120), 9),
      Terms { ..terms_of("Alder", 9), wording: "é".repeat(2_000) },
    ]
  })
}

test "a note has up to 2,000 characters" with scenarios {
  play(() => {
    mia = manager()
    id = mia.send(Server.pipeline.add(terms_of("Alder", 9)))
    note = `{"id": "ID", "note": "TEXT"}`.replace("ID", id)
    expect_longest(mia, "history/add_note", note, 2_000, "Write a note of up to 2,000 characters.")
    expect mia.send(Server.history.of_investor(id))[0].event == :noted("é".repeat(2_000))
  })
}

test "an objection has up to 1,000 characters, and a blank one is refused in the same words"
    with scenarios {
  play(() => {
    carl = counsel()
    id = manager().send(Server.pipeline.add(terms_of("Alder", 9)))
    objection = `{"reason": "TEXT", "seen": {"id": "ID", "terms": {"name": "Alder", "amount": "9m"}, "verdict": "waiting", "revision": 0}}`.replace(
      "ID",
      id,
    )
    refusal = "Give a reason of up to 1,000 characters."
    blank = post(carl, "review/send_back", objection.replace("TEXT", " "))
    expect blank.status() == 400 and blank.contains(refusal)
    expect_longest(carl, "review/send_back", objection, 1_000, refusal)
    expect submission_of(carl, id).verdict is :sent_back(_, reason) and reason == "é".repeat(1_000)
  })
}
