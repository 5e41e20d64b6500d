// What can't be done to an investor whose money the fund has accepted. It binds admins too.
import calls
import ../share/amount { euros }
import ../share/stage { Stage }
import ../share/terms { Percent, Terms, percent }
import ./investor { Investor }
import ./trimming

pub fn check_move(saved: Investor, stage: Stage) {
  if saved.is_admitted() and stage is not :signed {
    fail calls.invalid(
      "{saved.terms.name} has been admitted, so they can't be withdrawn, or moved to any stage but Signed."
    )
  }
}

// Refuses terms that wouldn't allow an investor's admitted amount in this admitted total.
pub fn check_terms(new_terms: Terms, admitted: Int, total: Int) {
  claim if 0 <= admitted <= total {
    succeeds
      == (admitted <= new_terms.amount.euros
        and (if new_terms.limit is some(limit) { admitted * 100 * 100 <= limit.units * total }))
  }

  if admitted == 0 { return }
  lowest_limit = Percent.units((admitted * trimming.whole).ceil_div(total))
  amount_is_low = new_terms.amount.euros < admitted
  limit_is_low = new_terms.limit is some(limit) and limit < lowest_limit
  var lowest = List<Text>()
  if amount_is_low {
    lowest.push("the lowest amount allowed is {euros(admitted)}")
  }

  if limit_is_low {
    lowest.push("the lowest limit allowed is {percent(lowest_limit)}")
  }

  if lowest.is_empty() { return }
  fail calls.invalid(
    "They've been admitted for {euros(admitted)} of {euros(total)}, so {lowest.join(" and ")}.",
    field: if amount_is_low { "amount" } else { "limit" },
  )
}
