// What the next closing would admit, or who holds it up.
import extra/text_order
import ../share/admission { Admission }
import ../share/needs { Holdup }
import ./closing
import ./investor { Investor }

pub type Draft = rows(List<Admission>) | held_up(List<Holdup>)

pub fn draft(investors: [Investor]) -> Draft {
  waiting = holdups(investors)
  if not waiting.is_empty() { return :held_up(waiting) }
  :rows(rows_at(investors, closing.total_of(closing.counted(investors))))
}

// A closing without these would have to lower their amounts, or admit them on terms that don't
// count.
pub fn holdups(investors: [Investor]) -> List<Holdup> {
  investors
    .filter(it => it.is_admitted() and not it.counts())
    .map(it => Holdup { id: it.id, name: it.terms.name, needs: it.needs() })
}

// The rows of a closing at this usable total.
pub fn rows_at(investors: [Investor], total: Int) -> List<Admission> {
  require total >= 0

  var rows = investors.map(it => row_for(it, total)).filter(row => row.after > 0)
  rows.sort_by(row => (-row.added(), text_order.sort_key(row.name)))
  rows
}

fn row_for(investor: Investor, total: Int) -> Admission {
  require total >= 0

  Admission {
    id: investor.id,
    name: investor.terms.name,
    promised: investor.terms.amount.euros,
    limit: investor.terms.limit,
    before: investor.admitted,
    after: closing.usable_amount(investor, total) else 0,
  }
}
