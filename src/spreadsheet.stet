// The list of investors and each closing as files, for whoever has to check the figures or report
// on them.
import csv
import error
import server/backend { User }
import server/http { Request }
import server/sheets
import server/verbs { Verbs }
import ../share/admission { Admission }
import ./account
import ./allocation
import ./figures
import ./investor { Investor }
import ./state { database, State, Teammate }

pub fn add_downloads(edit router: backend.Router) {
  router.read("GET /investors.csv", (user: User, request: Request) => {
    me = downloader(user)
    database.read(request, db => sheets.download("investors.csv", sheet(db, me)))
  })

  router.read("GET /closings/:number/rows.csv", (user: User, request: Request, number: Int) => {
    me = downloader(user)
    database.read(request, db => {
      held = error.found(db.held_closing(me, number))
      mark = if held.annulment is none { "" } else { "-annulled" }
      sheets.download("closing-{number}{mark}.csv", closing_sheet(held.rows))
    })
  })
}

fn downloader(user: User) -> Teammate {
  state.viewer(user) catch _ { fail error.new(403, "You have no access to the fund yet.") }
}

// ## The list of investors

fn sheet(db: State, me: Teammate) -> csv.Writer {
  var writer = csv.Writer.for_people(',', [:words, :words, :words, :words])
  writer.write_row([
    "Investor", "Manager", "Stage", "Terms confirmed", "Promised (EUR)", "Limit (%)",
    "Usable (EUR)", "Admitted (EUR)",
  ])

  for row in rows(db, me) { writer.write_row(row) }
  writer
}

// The cells under those headings, with a row for each investor.
fn rows(db: State, me: Teammate) -> List<List<Text>> {
  spec everyone = db.saved_investors()
  claim result.size == everyone.size
  claim any total: Int {
    figures.is_total(figures.counting(everyone), total)
      and every i, row in result { is_row_of(everyone[i], total, row) }
  }

  investors = db.all_investors(me)
  total = allocation.total_of(allocation.counted(investors))
  investors.map(investor => cells(db, investor, total))
}

fn cells(db: State, investor: Investor, total: Int) -> List<Text> {
  require total >= 0
  claim is_row_of(investor, total, result)

  [
    investor.terms.name,
    account.name_of(db, investor.manager_id),
    investor.stage.label,
    if investor.review is :confirmed(_) { "Yes" } else { "No" },
    "{investor.terms.amount.euros}",
    if investor.terms.limit is some(limit) { "{limit}" } else { "" },
    "{allocation.usable_amount(investor, total) else 0}",
    "{investor.admitted}",
  ]
}

// Whether the row names this investor, and has their standing, their terms, their usable amount
// in a fund of this size, and their admitted amount.
spec fn is_row_of(investor: Investor, total: Int, row: [Text]) -> Bool {
  row.size == 8
    and row[0] == investor.terms.name
    and row[2] == investor.stage.label
    and (row[3] == "Yes") == (investor.review is :confirmed(_))
    and row[4].to_int() == investor.terms.amount.euros
    and (if investor.terms.limit is some(limit) { row[5] == "{limit}" } else { row[5] == "" })
    and row[6].to_int() == figures.usable(investor, total)
    and row[7].to_int() == investor.admitted
}

// ## A closing

fn closing_sheet(admissions: [Admission]) -> csv.Writer {
  var writer = csv.Writer.for_people(',', [:words, :words])
  writer.write_row([
    "Investor",
    "Kind",
    "Promised (EUR)",
    "Limit (%)",
    "Admitted before (EUR)",
    "Added (EUR)",
    "Admitted after (EUR)",
  ])

  for row in admissions {
    writer.write_row([
      row.name,
      row.kind().label,
      "{row.promised}",
      if row.limit is some(limit) { "{limit}" } else { "" },
      "{row.before}",
      "{row.added()}",
      "{row.after}",
    ])
  }

  writer
}
