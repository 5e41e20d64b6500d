// Runs generated steps on the real server and on a plain list, and compares them after each. The
// model is written from SPEC.md and NOTES.md, and calls none of the server's helpers.
import calls { Edit, Seen }
import server/scenarios { TestClient, kill, start }
import ../share/amount { Amount }
import ../share/event { Event }
import ../share/stage { Stage }
import ../share/terms { Limit, Terms }
import ./account { signed_in }
import ./history
import ./main { play }
import ./overview
import ./people { id_of, invited }
import ./pipeline
import ./review
import ./team { assignment_of, submission_of }
import ./dossier

type Person = ada | mia | max | carl | vera

// There are few names, so that they often clash, and the limits are tight enough to bite.
type Name = alder | birch | cedar | damson
type Share = no_limit | half | third | tenth
data Offer { name: Name, tens: Int where 1 <= it <= 9, share: Share }

type Deed =
  | add(Offer)
  | edit_terms(Offer)
  | reword
  | move(Stage)
  | confirm
  | send_back
  | hand_to_max
  | note

// With no `by`, it's someone who would usually do that, so that most steps are accepted.
data Step { deed: Deed, row: u8, by: Person? }
type Steps = List<Step> where it.size <= 16

data Row { id: Text, terms: Terms, manager: Person, is_confirmed: Bool, stage: Stage }

data Told { id: Text, event: Event, by: Text, before: Int, after: Int }

type Model { rows: List<Row> = [], history: List<Told> = [] }

fn Offer.terms(self) -> Terms {
  limit: Limit? = match @share {
    :no_limit => none
    :half => 50
    :third => 33.33
    :tenth => 10
  }

  Terms { name: @name.name, amount: Amount { euros: @tens * 10_001 }, limit }
}

fn reworded(terms: Terms) -> Terms { Terms { ..terms, wording: "{terms.wording}A clause. " } }

// The brief's own method. Someone who doesn't count has 0.
fn trim_repeatedly(rows: [Row]) -> List<Int> {
  var amounts: List<Int> =
    rows.map(row => if row.counts() { Int(row.terms.amount.euros) } else { 0 })
  loop {
    total = amounts.sum()
    trimmed = List.filled_by(rows.size, i => {
      limit = rows[i].terms.limit else return amounts[i]
      min(amounts[i], total * limit.units / 10_000)
    })

    if trimmed == amounts { return amounts }
    amounts = trimmed
  }
}

fn Row.counts(self) -> Bool { @is_confirmed and @stage is :signed }

fn Model.total(self) -> Int { trim_repeatedly(@rows).sum() }

fn Model.is_taken(self, name: Name, except_id: Str) -> Bool {
  @rows.any(row => row.terms.name == name.name and row.id != except_id)
}

fn Model.allows(self, by: Person, deed: Deed, row: Row) -> Bool {
  may_change = by is :ada or by == row.manager
  may_review = by is :carl and row.stage is not :withdrawn
  match deed {
    :add(offer) => by is :ada | :mia | :max and not @is_taken(offer.name, "")
    :edit_terms(offer) => may_change and not @is_taken(offer.name, row.id)
    :reword | :move(_) | :hand_to_max => may_change
    :confirm => may_review and not row.is_confirmed
    :send_back => may_review
    :note => by is not :vera
  }
}

// Does a deed that's allowed to the row at `at`. `id` is that investor's, or the new one's.
fn Model.apply(edit self, by: Person, deed: Deed, at: Int, id: Str) {
  before = @total()
  event: Event = match deed {
    :add(offer) => {
      @rows.push(Row {
        id,
        terms: offer.terms(),
        manager: by,
        is_confirmed: false,
        stage: :in_talks,
      })

      :added(offer.terms())
    }
    :edit_terms(offer) => {
      if offer.terms() == @rows[at].terms { return }
      @rows[at].is_confirmed = false
      was = replace(edit @rows[at].terms, offer.terms())
      if @rows[at].stage is :signed and Terms { ..was, wording: "" } != offer.terms() {
        @rows[at].stage = :documents_out
        :edited_and_unsigned(was, offer.terms())
      } else {
        :edited(was, offer.terms())
      }
    }
    :reword => {
      @rows[at].is_confirmed = false
      now = reworded(@rows[at].terms)
      :edited(replace(edit @rows[at].terms, now), now)
    }
    :move(stage) => {
      if replace(edit @rows[at].stage, stage) == stage { return }
      :moved(stage)
    }
    :confirm => {
      @rows[at].is_confirmed = true
      :confirmed(@rows[at].terms)
    }
    :send_back => {
      @rows[at].is_confirmed = false
      :sent_back("Unclear")
    }
    :hand_to_max => {
      if replace(edit @rows[at].manager, :max) is :max { return }
      :handed_over("max")
    }
    :note => :noted("Called")
  }

  name = if by is :ada { "Admin" } else { by.name }
  @history.push(Told { id, event, by: name, before, after: @total() })
}

// Returns the id of the investor that it was done to.
fn send(client: TestClient, deed: Deed, row: Row, max_id: Str) -> Text {
  id = row.id
  match deed {
    :add(offer) => return client.send(Server.pipeline.add(offer.terms()))
    :edit_terms(offer) =>
      _ = client.send(Server.pipeline.edit_terms(id, Edit.of(row.terms, offer.terms())))
    :reword =>
      _ = client.send(Server.pipeline.edit_terms(id, Edit.of(row.terms, reworded(row.terms))))
    :move(stage) => {
      revision = client.send(Server.dossier.open(id)).progress.revision
      seen = Seen.of(pipeline.Progress { id, terms: row.terms, stage: row.stage, revision })
      client.send(Server.pipeline.move(seen, stage))
    }
    :confirm => client.send(Server.review.confirm(Seen.of(submission_of(client, id))))
    :send_back =>
      client.send(Server.review.send_back(Seen.of(submission_of(client, id)), "Unclear"))
    :hand_to_max =>
      client.send(Server.pipeline.hand_over(Seen.of(assignment_of(client, id)), max_id))
    :note => client.send(Server.history.add_note(id, "Called"))
  }

  copy id
}

fn expect_same(model: Model, reader: TestClient) {
  usable = trim_repeatedly(model.rows)
  listed = reader.send(Server.pipeline.list()).investors
  lines =
    reader.get("/investors.csv").body.replace("\"", "").lines()[1..].map(it => Text(it.trim()))
  expect listed.size == model.rows.size and lines.size == model.rows.size
  for i, row in model.rows {
    expect (listed[i].id, listed[i].terms, listed[i].stage) == (row.id, row.terms, row.stage)
    expect listed[i].usable == if row.counts() { usable[i] } else { none }
    expect lines[i].starts_with("{row.terms.name},") and lines[i].ends_with(",{usable[i]},0")
  }

  shown = reader.send(Server.overview.read())
  expect shown.today.closing.total == usable.sum()
  for i, row in model.rows {
    preview = shown.candidates.first_where(it => it.promise.id == row.id)?.preview
    expect (preview is not none) == (row.is_confirmed and row.stage is not :signed | :withdrawn)
    var signed = copy model.rows
    signed[i].stage = :signed
    then = trim_repeatedly(signed)
    if preview is some(it) {
      expect (it.total, it.own, it.released)
        == (then.sum(), then[i], then.sum() - then[i] - usable.sum())
    }
  }

  told = reader.send(Server.history.of_fund(none)).happenings.reversed().map(it => Told {
    id: it.investor_id,
    event: it.event,
    by: it.by,
    before: it.total_before,
    after: it.total_after,
  })

  expect told == model.history
}

// Two who count, with a third listed between them who is ready to sign.
fn opening() -> List<Step> {
  deeds: List<(Deed, u8)> = [
    (:add(Offer { name: :alder, tens: 4, share: :no_limit }), 0),
    (:add(Offer { name: :birch, tens: 9, share: :third }), 0),
    (:add(Offer { name: :cedar, tens: 8, share: :half }), 0),
    (:confirm, 0),
    (:confirm, 1),
    (:confirm, 2),
    (:move(:signed), 0),
    (:move(:signed), 2),
  ]

  deeds.map(((deed, row)) => Step { deed, row, by: none })
}

test "the server agrees with a plain list of investors" (steps: Steps) with scenarios {
  set_time_limit(5m)
  play(() => {
    (other_manager, max_id) = invited("max", :manager)
    clients = [
      signed_in("admin"),
      invited("mia", :manager).0,
      other_manager,
      invited("carl", :counsel).0,
      invited("vera", :viewer).0,
    ]

    var model = Model {}
    for step in opening() + steps {
      at = Int(step.row) % max(model.rows.size, 1)
      row = copy model.rows.get(at) else Row {
        id: "",
        terms: team.terms_of("Nobody", 1),
        manager: :mia,
        is_confirmed: false,
        stage: :in_talks,
      }

      by = step.by else if step.deed is :confirm | :send_back { Person.carl } else { row.manager }
      id: Text? = send(clients[Int(by)], step.deed, row, max_id) catch refusal {
        expect refusal.kind is :forbidden | :invalid
        none
      }

      expect (id is not none) == model.allows(by, step.deed, row)
      if id is some(done_to) { model.apply(by, step.deed, at, done_to) }
      expect_same(model, clients[Int(Person.vera)])
    }

    kill()
    start([])
    expect_same(model, clients[Int(Person.vera)])
  })
}
