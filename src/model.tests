// Runs generated steps on the real server and on a plain list, and compares them after each. The
// model is written from SPEC.md and NOTES.md, and calls none of the server's helpers.
import calls { Edit, Seen }
import server/scenarios { TestClient, kill, start }
import ../share/admission { Admission }
import ../share/amount { Amount }
import ../share/event { Event }
import ../share/stage { Stage }
import ../share/terms { Limit, Terms }
import ./account { signed_in }
import ./history
import ./main { play }
import ./overview
import ./people { invited }
import ./pipeline
import ./register { Upcoming }
import ./review
import ./team { assignment_of, lines_of, march, next_closing, send_terms_back, submission_of }
import ./dossier

type Person = ada | mia | max | carl | vera

// There are few names, so that they often clash, and the limits are tight enough to bite.
type Name = alder | birch | cedar | damson
type Share = no_limit | half | third | tenth
data Offer { name: Name, tens: Int where 1 <= it <= 9, share: Share }

type StepsAgo = Int where 1 <= it <= 3

type ClosingNumber = Int where 1 <= it <= 4

type Deed =
  | add(Offer)
  | edit_terms(Offer)
  | reword
  | move(Stage)
  | confirm
  | send_back
  | hand_to_max
  | note
  | hold
  | hold_as_seen(StepsAgo)
  | annul_latest
  | annul(ClosingNumber)

// With no `by`, it's someone who would usually do that, so that most steps are accepted.
data Step { deed: Deed, row: u8, by: Person? }
type Steps = List<Step> where it.size <= 16

data Row {
  id: Text,
  terms: Terms,
  manager: Person,
  is_confirmed: Bool,
  stage: Stage,
  admitted: Int = 0,
  agreed_terms: Terms? = none,
}

data Told { id: Text, event: Event, by: Text, before: Int, after: Int }

type Model {
  rows: List<Row> = [],
  history: List<Told> = [],
  closings: List<List<Admission>> = [],
  annulled: Set<Int> = Set(),
  drafts: List<(Int, List<Admission>?)> = [],  // its number and rows before each step
}

fn Offer.terms(self) -> Terms {
  limit: Limit? = match @share {
    :no_limit => none
    :half => 50
    :third => 33.33
    :tenth => 10
  }

  Terms { name: @name.name, amount: Amount { euros: @tens * 10_001 }, limit }
}

fn reworded(terms: Terms) -> Terms { Terms { ..terms, wording: "{terms.wording}A clause. " } }

// The brief's own method. Someone who doesn't count has 0.
fn trim_repeatedly(rows: [Row]) -> List<Int> {
  var amounts: List<Int> =
    rows.map(row => if row.counts() { Int(row.terms.amount.euros) } else { 0 })
  loop {
    total = amounts.sum()
    trimmed = List.filled_by(rows.size, i => {
      limit = rows[i].terms.limit else return amounts[i]
      min(amounts[i], total * limit.units / 10_000)
    })

    if trimmed == amounts { return amounts }
    amounts = trimmed
  }
}

fn Row.counts(self) -> Bool { @is_confirmed and @stage is :signed }

fn Model.total(self) -> Int { trim_repeatedly(@rows).sum() }

fn Model.latest_standing_number(self) -> Int? {
  List.filled_by(@closings.size, i => i + 1).filter(number => not @annulled.has(number)).max()
}

fn Model.admitted_total(self) -> Int {
  @closings[(@latest_standing_number() else return 0) - 1].sum(row => row.after)
}

fn Model.holding_up(self) -> List<Row> {
  @rows.filter(row => row.admitted > 0 and not row.counts())
}

fn Model.draft(self) -> List<Admission>? {
  if not @holding_up().is_empty() { return none }
  var drafted = List<Admission>()
  for i, after in trim_repeatedly(@rows) {
    if after == 0 { continue }
    Row { id, terms, admitted, .. } = @rows[i]
    (name, promised, limit) = (terms.name, terms.amount.euros, terms.limit)
    drafted.push(Admission { id, name, promised, limit, before: admitted, after })
  }

  drafted.sorted_by(row => (row.before - row.after, copy row.name))
}

fn Model.next(self) -> (Int, List<Admission>?) { (@closings.size + 1, @draft()) }

fn Model.would_add(self) -> Bool { @draft()?.any(row => row.after > row.before) == true }

fn Model.fits(self, admitted: Int, terms: Terms) -> Bool {
  admitted <= terms.amount.euros
    and not (terms.limit is some(limit) and admitted * 10_000 > limit.units * @admitted_total())
}

fn Model.hold(edit self) {
  (drafted, total) = (@draft() else panic("there's no draft"), @total())
  for edit row in @rows {
    after = drafted.first_where(it => it.id == row.id)?.after else 0
    was = replace(edit row.admitted, after)
    if after == was { continue }
    event: Event = :admitted(@closings.size + 1, after - was, after)
    @history.push(Told { id: row.id, event, by: "Admin", before: total, after: total })
  }

  @closings.push(drafted)
}

fn Model.annul(edit self) {
  (number, total) = (@latest_standing_number() else panic("no closing stands"), @total())
  for edit row in @rows {
    before = @closings[number - 1].first_where(it => it.id == row.id)?.before else 0
    was = replace(edit row.admitted, before)
    if before == was { continue }
    event: Event = :annulled(number, was - before, before)
    @history.push(Told { id: row.id, event, by: "Admin", before: total, after: total })
  }

  @annulled.add(number)
}

fn Model.can_annul(self, number: Int?) -> Bool {
  if number is none or number != @latest_standing_number() { return false }
  var then = copy self
  then.annul()
  then.rows.all(row => {
    then.fits(row.admitted, row.terms) and then.fits(row.admitted, row.agreed_terms else row.terms)
  })
}

fn Model.is_taken(self, name: Name, except_id: Str) -> Bool {
  @rows.any(row => row.terms.name == name.name and row.id != except_id)
}

fn Model.allows(self, by: Person, deed: Deed, row: Row) -> Bool {
  may_change = by is :ada or by == row.manager
  may_review = by is :carl and row.stage is not :withdrawn
  match deed {
    :add(offer) => by is :ada | :mia | :max and not @is_taken(offer.name, "")
    :edit_terms(offer) =>
      may_change and not @is_taken(offer.name, row.id) and @fits(row.admitted, offer.terms())
    :move(stage) => may_change and (row.admitted == 0 or stage is :signed or stage == row.stage)
    :reword | :hand_to_max => may_change
    :confirm => may_review and not row.is_confirmed
    :send_back => may_review
    :note => by is not :vera
    :hold => by is :ada and @would_add()
    :hold_as_seen(ago) => by is :ada and @would_add() and @drafts[@drafts.size - 1 - ago] == @next()
    :annul_latest => by is :ada and @can_annul(@latest_standing_number())
    :annul(number) => by is :ada and @can_annul(number)
  }
}

// Does a deed that's allowed to the row at `at`. `id` is that investor's, or the new one's.
fn Model.apply(edit self, by: Person, deed: Deed, at: Int, id: Str) {
  before = @total()
  event: Event = match deed {
    :add(offer) => {
      @rows.push(Row {
        id,
        terms: offer.terms(),
        manager: by,
        is_confirmed: false,
        stage: :in_talks,
      })

      :added(offer.terms())
    }
    :edit_terms(offer) => {
      if offer.terms() == @rows[at].terms { return }
      @rows[at].is_confirmed = false
      was = replace(edit @rows[at].terms, offer.terms())
      if @rows[at].stage is :signed and Terms { ..was, wording: "" } != offer.terms() {
        @rows[at].stage = :documents_out
        :edited_and_unsigned(was, offer.terms())
      } else {
        :edited(was, offer.terms())
      }
    }
    :reword => {
      @rows[at].is_confirmed = false
      now = reworded(@rows[at].terms)
      :edited(replace(edit @rows[at].terms, now), now)
    }
    :move(stage) => {
      if replace(edit @rows[at].stage, stage) == stage { return }
      :moved(stage)
    }
    :confirm => {
      @rows[at].is_confirmed = true
      :confirmed(@rows[at].terms)
    }
    :send_back => {
      @rows[at].is_confirmed = false
      :sent_back("Unclear")
    }
    :hand_to_max => {
      if replace(edit @rows[at].manager, :max) is :max { return }
      :handed_over("max")
    }
    :note => :noted("Called")
    :hold | :hold_as_seen(_) => return @hold()
    :annul_latest | :annul(_) => return @annul()
  }

  if @rows[at].counts() { @rows[at].agreed_terms = @rows[at].terms }
  name = if by is :ada { "Admin" } else { by.name }
  @history.push(Told { id, event, by: name, before, after: @total() })
}

// Returns the id of the investor that it was done to.
fn send(client: TestClient, deed: Deed, row: Row, max_id: Str, drafts: [Upcoming]) -> Text {
  id = row.id
  match deed {
    :add(offer) => return client.send(Server.pipeline.add(offer.terms()))
    :edit_terms(offer) =>
      _ = client.send(Server.pipeline.edit_terms(id, Edit.of(row.terms, offer.terms())))
    :reword =>
      _ = client.send(Server.pipeline.edit_terms(id, Edit.of(row.terms, reworded(row.terms))))
    :move(stage) => {
      revision = client.send(Server.dossier.open(id)).progress.revision
      seen = Seen.of(pipeline.Progress { id, terms: row.terms, stage: row.stage, revision })
      client.send(Server.pipeline.move(seen, stage))
    }
    :confirm => client.send(Server.review.confirm(Seen.of(submission_of(client, id))))
    :send_back => send_terms_back(client, id, "Unclear")
    :hand_to_max =>
      client.send(Server.pipeline.hand_over(Seen.of(assignment_of(client, id)), max_id))
    :note => client.send(Server.history.add_note(id, "Called"))
    :hold => team.hold_closing(client)
    :hold_as_seen(ago) =>
      _ = client.send(Server.register.hold(Seen.of(drafts[drafts.size - 1 - ago]), march(1)))
    :annul_latest => {
      latest = copy client.send(Server.register.read()).held.first_where(it => it.annulled is none)
      team.annul_closing(client, latest?.number else 0)
    }
    :annul(number) => team.annul_closing(client, number)
  }

  copy id
}

fn expect_same(model: Model, reader: TestClient) {
  usable = trim_repeatedly(model.rows)
  listed = reader.send(Server.pipeline.list()).investors
  lines = lines_of(reader, "/investors.csv")[1..]
  expect listed.size == model.rows.size and lines.size == model.rows.size
  for i, row in model.rows {
    expect (listed[i].id, listed[i].terms, listed[i].stage) == (row.id, row.terms, row.stage)
    expect listed[i].usable == if row.counts() { usable[i] } else { none }
    expect lines[i].starts_with("{row.terms.name},")
      and lines[i].ends_with(",{usable[i]},{row.admitted}")
    expect listed[i].admitted == row.admitted and model.fits(row.admitted, row.terms)
    additions = reader.send(Server.dossier.open(row.id)).additions
    expect additions.sum(it => it.euros) == row.admitted
  }

  book = reader.send(Server.register.read())
  expect book.held.reversed().map(it => copy it.rows) == model.closings
  expect book.held.all(it => (it.annulled is not none) == model.annulled.has(it.number))
  expect book.next.number == model.next().0
  expect listed.sum(it => it.admitted) == model.admitted_total()
  match book.next.draft {
    :rows(drafted) => expect model.draft() == drafted
    :held_up(holdups) => {
      named = holdups.map(
        it => (copy it.id, it.needs is :signature | :both, it.needs is :confirmation | :both)
      )
      expect model.draft() is none
      expect named
        == model.holding_up().map(it => (copy it.id, it.stage is not :signed, not it.is_confirmed))
    }
  }

  shown = reader.send(Server.overview.read())
  expect shown.today.allocation.total == usable.sum()
  expect shown.admitted?.total
    == if model.latest_standing_number() is none { none } else { model.admitted_total() }
  if shown.admitted is some(so_far) {
    added: Int? = if so_far.next is :adds(euros) { euros } else { none }
    expect added == model.draft()?.sum(row => row.after - row.before)
  }

  for i, row in model.rows {
    preview = shown.candidates.first_where(it => it.promise.id == row.id)?.preview
    expect (preview is not none) == (row.is_confirmed and row.stage is not :signed | :withdrawn)
    var signed = copy model.rows
    signed[i].stage = :signed
    then = trim_repeatedly(signed)
    if preview is some(it) {
      expect (it.total, it.own, it.released)
        == (then.sum(), then[i], then.sum() - then[i] - usable.sum())
    }
  }

  var page = reader.send(Server.history.of_fund(none)), happenings = copy page.happenings
  while copy page.next is some(cursor) {
    page = reader.send(Server.history.of_fund(cursor))
    happenings += page.happenings
  }

  told = happenings.reversed().map(it => Told {
    id: it.investor_id,
    event: it.event,
    by: it.by,
    before: it.total_before,
    after: it.total_after,
  })

  expect told == model.history
}

// Two who count, with a third listed between them who is ready to sign.
fn opening() -> List<Step> {
  deeds: List<(Deed, u8)> = [
    (:add(Offer { name: :alder, tens: 4, share: :no_limit }), 0),
    (:add(Offer { name: :birch, tens: 9, share: :third }), 0),
    (:add(Offer { name: :cedar, tens: 8, share: :half }), 0),
    (:confirm, 0),
    (:confirm, 1),
    (:confirm, 2),
    (:move(:signed), 0),
    (:move(:signed), 2),
  ]

  deeds.map(((deed, row)) => Step { deed, row, by: none })
}

// The two are admitted, and the third then signs, so that the next closing would top one up.
fn first_closing() -> List<Step> {
  [Step { deed: :hold, row: 0, by: none }, Step { deed: :move(:signed), row: 1, by: none }]
}

test "the server agrees with a plain list of investors" (steps: Steps) with scenarios {
  set_time_limit(5m)
  play_beside_model(opening() + steps)
}

test "the server agrees with a plain list after a closing" (steps: Steps) with scenarios {
  set_time_limit(5m)
  play_beside_model(opening() + first_closing() + steps)
}

// Alder then has €40,004 of about €180,000, and cuts their limit to a third, which the first
// closing's total wouldn't allow.
fn second_closing() -> List<Step> {
  cut = Offer { name: :alder, tens: 4, share: :third }
  [Step { deed: :hold, row: 0, by: none }, Step { deed: :edit_terms(cut), row: 0, by: none }]
}

test "the server agrees with a plain list after two closings" (steps: Steps, is_cut: Bool)
    with scenarios {
  set_time_limit(5m)
  annul = Step { deed: :annul_latest, row: 0, by: none }
  play_beside_model(
    opening() + first_closing() + second_closing()[..if is_cut { 2 } else { 1 }] + [annul] + steps
  )
}

// All that bears on Alder's agreed limit. Their share of the first closing is a
// half.
type Turn = limit_to(Share) | reword | confirm | send_back | sign
type Turns = List<Turn> where it.size <= 8

test "the server agrees with a plain list on which limits stop an annulment" (turns: Turns)
    with scenarios {
  set_time_limit(5m)
  var deeds: List<Deed> = [:confirm, :move(:signed)]
  for turn in turns {
    deeds.push(match turn {
      :limit_to(share) => :edit_terms(Offer { name: :alder, tens: 4, share })
      :reword => :reword
      :confirm => :confirm
      :send_back => :send_back
      :sign => :move(:signed)
    })

    deeds.push(:annul(2))
  }

  steps = deeds.map(deed => Step { deed, row: 0, by: none })
  play_beside_model(opening() + first_closing() + second_closing() + steps)
}

fn play_beside_model(steps: [Step]) {
  play(() => {
    (other_manager, max_id) = invited("max", :manager)
    clients = [
      signed_in("admin"),
      invited("mia", :manager).0,
      other_manager,
      invited("carl", :counsel).0,
      invited("vera", :viewer).0,
    ]

    var model = Model {}, drafts = List<Upcoming>()
    for step in steps {
      model.drafts.push(model.next())
      drafts.push(next_closing(clients[Int(Person.ada)]))
      at = Int(step.row) % max(model.rows.size, 1)
      row = copy model.rows.get(at) else Row {
        id: "",
        terms: team.terms_of("Nobody", 1),
        manager: :mia,
        is_confirmed: false,
        stage: :in_talks,
      }

      by = step.by else match step.deed {
        :confirm | :send_back => Person.carl
        :hold | :hold_as_seen(_) | :annul_latest | :annul(_) => Person.ada
        else => row.manager
      }

      id: Text? = send(clients[Int(by)], step.deed, row, max_id, drafts) catch refusal {
        is_unheld = match step.deed {
          :annul(number) => number > model.closings.size
          :annul_latest => model.latest_standing_number() is none
          else => false
        }

        expect refusal.kind is :forbidden | :invalid or (is_unheld and refusal.kind is :not_found)
        none
      }

      expect (id is not none) == model.allows(by, step.deed, row)
      if id is some(done_to) { model.apply(by, step.deed, at, done_to) }
      expect_same(model, clients[Int(Person.vera)])
    }

    kill()
    start([])
    expect_same(model, clients[Int(Person.vera)])
  })
}
