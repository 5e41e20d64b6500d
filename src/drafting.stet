// What the next closing would admit, or who holds it up.
import extra/text_order
import ../share/admission { Admission }
import ../share/needs { Holdup }
import ./allocation
import ./figures
import ./investor { Investor }

pub type Draft = rows(List<Admission>) | held_up(List<Holdup>)

pub spec fn is_draft_of(investors: [Investor], shown: Draft) -> Bool {
  match shown {
    :rows(rows) => figures.holding_up(investors).is_empty()
      and figures.is_draft(investors, rows.sum(row => row.after), rows)
    :held_up(named) => not named.is_empty() and figures.are_holdups(investors, named)
  }
}

pub fn draft(investors: [Investor]) -> Draft {
  claim is_draft_of(investors, result)

  waiting = holdups(investors)
  if not waiting.is_empty() { return :held_up(waiting) }
  :rows(rows_at(investors, allocation.total_of(allocation.counted(investors))))
}

// A closing without these would have to lower their amounts, or admit them on terms that don't
// count.
pub fn holdups(investors: [Investor]) -> List<Holdup> {
  claim figures.are_holdups(investors, result)

  investors
    .filter(it => it.is_admitted() and not it.counts())
    .map(it => Holdup { id: it.id, name: it.terms.name, needs: it.needs() })
}

// The rows of a closing at this usable total.
pub fn rows_at(investors: [Investor], total: Int) -> List<Admission> {
  require total >= 0
  proved require figures.is_total(figures.counting(investors), total)
  claim figures.is_draft(investors, total, result)

  everyone = investors.map(it => row_for(it, total))
  var rows = everyone.filter(row => row.after > 0)
  proof filter_sum(everyone, row => row.after > 0, row => row.after)
  prove rows.sum(row => row.after) == everyone.sum(row => row.after)
  prove everyone.sum(row => row.after) == investors.sum(it => figures.usable(it, total))
  proof figures.usable_amounts_keep_terms(investors, total)
  rows.sort_by(row => (-row.added(), text_order.sort_key(row.name)))
  rows
}

fn row_for(investor: Investor, total: Int) -> Admission {
  require total >= 0
  claim figures.is_admission(investor, total, result)

  Admission {
    id: investor.id,
    name: investor.terms.name,
    promised: investor.terms.amount.euros,
    limit: investor.terms.limit,
    before: investor.admitted,
    after: allocation.usable_amount(investor, total) else 0,
  }
}
