// The people, the funds and the steps that the scenes share.
import calls { Edit, Seen }
import test_tabs { BrowserTab, css }
import time
import server/scenarios { TestClient }
import ../share/admission { Admission }
import ../share/amount { Amount }
import ../share/reason { Reason }
import ../share/stage { Stage }
import ../share/terms { Limit, Terms }
import ./people { invited }
import ./review { Submission }
import ./dossier
import ./drafting { Draft }
import ./overview
import ./pipeline
import ./register

pub fn manager(name: Str = "mia") -> TestClient { invited(name, :manager).0 }

pub fn counsel(name: Str = "carl") -> TestClient { invited(name, :counsel).0 }

pub fn terms_of(name: Str, millions: Int, limit: Limit? = none) -> Terms {
  Terms { name, amount: Amount { euros: millions * 1_000_000 }, limit }
}

pub fn submission_of(client: TestClient, id: Str) -> Submission {
  copy client.send(Server.dossier.open(id)).matter.submission
}

pub fn assignment_of(client: TestClient, id: Str) -> pipeline.Assignment {
  copy client.send(Server.dossier.open(id)).assignment
}

pub fn confirm_terms(client: TestClient, id: Str) {
  client.send(Server.review.confirm(Seen.of(submission_of(client, id))))
}

pub fn send_terms_back(client: TestClient, id: Str, reason: Reason) {
  client.send(Server.review.send_back(Seen.of(submission_of(client, id)), reason))
}

pub fn change_terms(client: TestClient, id: Str, new_terms: Terms) {
  _ = client.send(
    Server.pipeline.edit_terms(id, Edit.of(submission_of(client, id).terms, new_terms))
  )
}

pub fn move_to(client: TestClient, id: Str, stage: Stage) {
  progress = copy client.send(Server.dossier.open(id)).progress
  client.send(Server.pipeline.move(Seen.of(progress), stage))
}

// Edits an investor's terms, has them confirmed, and records their signature.
pub fn agree_terms(by: TestClient, lawyer: TestClient, id: Str, terms: Terms) {
  change_terms(by, id, terms)
  confirm_terms(lawyer, id)
  move_to(by, id, :signed)
}

// Adds an investor, has their terms confirmed, and records their signature. Returns their id.
pub fn add_signed(by: TestClient, lawyer: TestClient, terms: Terms) -> Text {
  id = by.send(Server.pipeline.add(terms))
  confirm_terms(lawyer, id)
  move_to(by, id, :signed)
  id
}

// A fund in which €100m of €175m is usable, in two rounds of trimming. Each of the last five would
// change the total if they were counted by mistake. Returns each investor's id, by name.
pub fn set_up_fund(mia: TestClient, carl: TestClient) -> Map<Text, Text> {
  var ids = Map<Text, Text>()
  for (terms, is_confirmed, stage) in [
    (terms_of("Alder", 55), true, Stage.signed),
    (terms_of("Birch", 90, 25), true, Stage.signed),
    (terms_of("Cedar", 30, 20), true, Stage.signed),
    (terms_of("Damson", 11), true, Stage.documents_out),
    (terms_of("Elm", 80, 15), true, Stage.due_diligence),
    (terms_of("Fir", 22), false, Stage.signed),
    (terms_of("Gorse", 33), false, Stage.in_talks),
    (terms_of("Hazel", 44), true, Stage.withdrawn),
  ] {
    id = mia.send(Server.pipeline.add(terms))
    if is_confirmed { confirm_terms(carl, id) }
    move_to(mia, id, stage)
    ids[terms.name] = id
  }

  ids
}

pub fn usable_total(client: TestClient) -> Int {
  client.send(Server.overview.read()).today.allocation.total
}

// This is none unless a closing stands.
pub fn admitted_total(client: TestClient) -> Int? {
  client.send(Server.overview.read()).admitted?.total
}

// A scene starts on the 1st, so day 0 is yesterday.
pub fn march(day: Int) -> time.Date {
  time.Date.parse("2027-02-28")?.plus_days(day) else panic("there's such a day")
}

pub fn next_closing(client: TestClient) -> register.Upcoming {
  copy client.send(Server.register.read()).next
}

pub fn draft_of(client: TestClient) -> Draft { copy next_closing(client).draft }

pub fn drafted(client: TestClient) -> List<Text> {
  :rows(rows) = draft_of(client) else panic("there's no draft")
  sums(rows)
}

// Each row as before + added = after, in millions, such as "Birch 25 + 9.375 = 34.375".
pub fn sums(rows: [Admission]) -> List<Text> {
  rows.map(row => {
    "{row.name} {in_millions(row.before)} + {in_millions(row.added())} = {in_millions(row.after)}"
  })
}

fn in_millions(euros: Int) -> Text {
  if euros % 1_000_000 == 0 { "{euros / 1_000_000}" } else { "{F64(euros) / 1_000_000.0}" }
}

pub fn hold_closing(client: TestClient, date: time.Date = march(1)) {
  _ = client.send(Server.register.hold(Seen.of(next_closing(client)), date))
}

// The fund of `set_up_fund`, in which closing 1, two days ago, admitted Alder, Birch and Cedar for
// €55m, €25m and €20m. Today's closing 2 added €11m for Damson, €5m for Birch and €4m for Cedar.
pub fn set_up_two_closings(mia: TestClient, carl: TestClient, ada: TestClient) -> Map<Text, Text> {
  ids = set_up_fund(mia, carl)
  hold_closing(ada, march(-1))
  move_to(mia, ids["Damson"], :signed)
  hold_closing(ada)
  ids
}

pub fn annul_closing(client: TestClient, number: Int) {
  client.send(Server.register.annul(number, "Damson never signed"))
}

// A spreadsheet's lines, without their quotes.
pub fn lines_of(client: TestClient, path: Str) -> List<Text> {
  client.get(path).body.replace("\"", "").lines().map(line => Text(line.trim()))
}

// The rows in a section of the Closings screen, each with its cells joined.
pub fn rows_on(tab: BrowserTab, section: Str) -> List<Text> {
  tab.texts(css("{section} tbody td")).chunks(6).map(cells => cells.join(" | "))
}

// How much of its bar a segment fills, such as "57.1%".
pub fn width(tab: BrowserTab, selector: Str) -> Text {
  (tab.attribute(css(selector), "style") else "").replace("width:", "").replace(";", "").trim()
}
