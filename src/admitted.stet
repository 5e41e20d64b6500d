// What can't be done to an investor whose money the fund has accepted. It binds admins too.
import calls
import ../share/amount { euros }
import ../share/stage { Stage }
import ../share/terms { Limit, Percent, Terms, percent }
import ./figures
import ./investor { Investor }
import ./trimming

pub fn check_move(saved: Investor, stage: Stage) {
  if saved.is_admitted() and stage is not :signed {
    fail calls.invalid(
      "{saved.terms.name} has been admitted, so they can't be withdrawn, or moved to any stage but Signed."
    )
  }
}

// Refuses terms that wouldn't allow an investor's admitted amount in this admitted total.
pub fn check_terms(new_terms: Terms, admitted: Int, total: Int) {
  claim if 0 <= admitted <= total {
    succeeds
      == (admitted <= new_terms.amount.euros
        and (if new_terms.limit is some(limit) { admitted * 100 * 100 <= limit.units * total }))
  }

  amount_is_low = new_terms.amount.euros < admitted
  var lowest = List<Text>()
  if amount_is_low {
    lowest.push("the lowest amount allowed is {euros(admitted)}")
  }

  if is_over(new_terms.limit, admitted, total) {
    lowest.push("the lowest limit allowed is {percent(lowest_limit_for(admitted, total))}")
  }

  if lowest.is_empty() { return }
  fail calls.invalid(
    "They've been admitted for {euros(admitted)} of {euros(total)}, so {lowest.join(" and ")}.",
    field: if amount_is_low { "amount" } else { "limit" },
  )
}

// An investor as an annulment would leave them, and the limit in their agreed terms (agreed.stet).
pub data Stake { investor: Investor, agreed_limit: Limit? }

spec fn Stake.is_within_agreed_limit(self, total: Int) -> Bool {
  if @agreed_limit is some(limit) { @investor.admitted * 100 * 100 <= limit.units * total }
}

// An annulment lowers the admitted total, so it can put someone over a limit that was cut after the
// closing. `total` is what it would leave admitted.
pub fn check_annulment(number: Int, stakes: [Stake], total: Int) {
  claim if succeeds and total >= 0 {
    every it in stakes { it.is_within_agreed_limit(total) }
  }

  claim if total >= 0
      and (every it in stakes {
        it.investor.admitted <= min(total, it.investor.terms.amount.euros)
      }) {
    succeeds == every it in stakes {
      figures.is_within_terms(it.investor, total) and it.is_within_agreed_limit(total)
    }
  }

  over = stakes.filter(it => {
    is_over(it.investor.terms.limit, it.investor.admitted, total)
      or is_over(it.agreed_limit, it.investor.admitted, total)
  })

  if over.is_empty() { return }
  needs = over.map(it => {
    (name, admitted) = (it.investor.terms.name, it.investor.admitted)
    lowest = percent(lowest_limit_for(admitted, total))
    "{name} would have {euros(admitted)} of {euros(total)}, so their limit has to be at least {lowest}."
  })

  fail calls.invalid(
    "Closing {number} can't be annulled while that would put anyone over their limit. {needs.join(" ")} A higher limit has to be confirmed and signed."
  )
}

fn is_over(limit: Limit?, admitted: Int, total: Int) -> Bool {
  admitted > 0 and limit is some(share) and share < lowest_limit_for(admitted, total)
}

fn lowest_limit_for(admitted: Int, total: Int) -> Percent {
  Percent.units((admitted * trimming.whole).ceil_div(total))
}
