// The list of investors as a file, for whoever has to check the figures or report on them.
import csv
import error
import server/backend { User }
import server/http { Request }
import server/sheets
import server/verbs { Verbs }
import ./account
import ./closing
import ./state { database, State, Teammate }

pub fn add_download(edit router: backend.Router) {
  router.read("GET /investors.csv", (user: User, request: Request) => {
    me = state.viewer(user) catch _ { fail error.new(403, "You have no access to the fund yet.") }
    database.read(request, db => sheets.download("investors.csv", sheet(db, me)))
  })
}

fn sheet(db: State, me: Teammate) -> csv.Writer {
  investors = db.all_investors(me)
  usable = closing.close(closing.counted(investors)).usable_by_id()
  var rows = csv.Writer.for_people(',', [:words, :words, :words, :words])
  rows.write_row([
    "Investor", "Manager", "Stage", "Terms confirmed", "Promised (EUR)", "Limit (%)",
    "Usable (EUR)",
  ])

  for investor in investors {
    rows.write_row([
      investor.terms.name,
      account.name_of(db, investor.manager_id),
      investor.stage.label,
      if investor.review is :confirmed(_) { "Yes" } else { "No" },
      "{investor.terms.amount.euros}",
      if investor.terms.limit is some(limit) { "{limit}" } else { "" },
      "{usable.get(investor.id) else 0}",
    ])
  }

  rows
}
