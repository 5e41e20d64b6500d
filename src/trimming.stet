// Trims promises until every investor's percentage limit holds.
//
// Trimming one promise lowers the total, which lowers what every limit allows, which may call for
// more trimming. So we start from all that's promised, and come down in rounds. No round goes below
// a total that would keep every limit, so the first such total that we reach is the largest.
import ../share/amount { Euros }

// Shares are counted in hundredths of a percent.
pub const whole = 10_000

// The part of an investor's terms that the arithmetic needs. No limit is a share of `whole`.
pub data Pledge { euros: Euros, share: Int where 1 <= it <= whole }

// Whether the full promise would be over its limit in a fund of this size.
pub fn Pledge.is_over(self, total: Int) -> Bool { @euros * whole > @share * total }

// How much of the promise can be used in a fund of this size.
pub fn Pledge.usable(self, total: Int) -> Int { min(@euros, @share * total / whole) }

// Returns the largest total at which the usable amounts add up to that total. It may be zero.
pub fn usable_total(pledges: [Pledge]) -> Int {
  claim result >= 0 and result == allowed_sum(pledges, result)
  claim is_ceiling(pledges, result)
  claim terminates

  var total = pledges.sum(pledge => pledge.euros)
  proof promises_are_ceiling(pledges)
  while next_round(pledges, total) is some(lower) {
    invariant total >= 0 and is_ceiling(pledges, total)
    decreases total

    total = lower
  }

  proof grows_with_total(pledges, total, allowed_sum(pledges, total))
  prove is_reachable(pledges, allowed_sum(pledges, total))
  total
}

// Returns the total after one more round of trimming, or none if every limit already holds.
pub fn next_round(pledges: [Pledge], total: Int) -> Int? {
  require total >= 0
  claim (result is none) == is_reachable(pledges, total)
  claim if result is some(lower) {
    0 <= lower < total and (not is_ceiling(pledges, total) or is_ceiling(pledges, lower))
  }

  trimmed = pledges.sum(pledge => pledge.usable(total))
  proof sum_same(pledges, pledge => pledge.usable(total), pledge => allowed(pledge, total))
  if trimmed >= total { return none }
  prove every smaller in 0..=total { allowed_sum(pledges, smaller) <= trimmed } by {
    grows_with_total(pledges, smaller, total)
  }

  // Trimming the same investors over and over can take millions of rounds to settle. They'd end up
  // exactly at their limits, with the others' money as the rest of the fund, so we go straight
  // there.
  over_shares = pledges.sum(pledge => share_if_over(pledge, total))
  if over_shares >= whole { return trimmed }
  others_money = pledges.sum(pledge => euros_unless_over(pledge, total))
  settled = others_money * whole / (whole - over_shares)
  prove every other: Int { not is_reachable(pledges, other) or other <= settled } by {
    settling_skips_nothing(pledges, total, other)
  }

  min(trimmed, settled)
}

fn share_if_over(pledge: Pledge, total: Int) -> Int {
  if pledge.is_over(total) { pledge.share } else { 0 }
}

fn euros_unless_over(pledge: Pledge, total: Int) -> Int {
  if pledge.is_over(total) { 0 } else { pledge.euros }
}

// ## What the claims mean

// The most that an investor's terms allow in a fund of this size.
pub spec fn allowed(pledge: Pledge, total: Int) -> Int {
  min(pledge.euros, pledge.share * total / whole)
}

pub spec fn allowed_sum(pledges: [Pledge], total: Int) -> Int {
  pledges.sum(pledge => allowed(pledge, total))
}

// Whether the investors could fill a fund of this size within their limits.
pub spec fn is_reachable(pledges: [Pledge], total: Int) -> Bool {
  0 <= total <= allowed_sum(pledges, total)
}

// Whether no larger fund could be filled.
pub spec fn is_ceiling(pledges: [Pledge], total: Int) -> Bool {
  every other: Int { not is_reachable(pledges, other) or other <= total }
}

// ## Lemmas

pub proof fn order_is_ignored(one: [Pledge], other: [Pledge]) {
  require is_permutation(one, other)
  claim every total: Int { allowed_sum(one, total) == allowed_sum(other, total) }
}

proof fn promises_are_ceiling(pledges: [Pledge]) {
  claim is_ceiling(pledges, pledges.sum(pledge => pledge.euros))

  prove every total: Int {
    allowed_sum(pledges, total) <= pledges.sum(pledge => pledge.euros)
  } by {
    sum_le(pledges, pledge => allowed(pledge, total), pledge => pledge.euros)
  }
}

proof fn grows_with_total(pledges: [Pledge], smaller: Int, larger: Int) {
  require 0 <= smaller <= larger
  claim allowed_sum(pledges, smaller) <= allowed_sum(pledges, larger)

  sum_le(pledges, pledge => allowed(pledge, smaller), pledge => allowed(pledge, larger))
}

// In a fund of any other size, those who are over at `total` give at most their shares of it, and
// the rest give at most what they promised.
proof fn settling_skips_nothing(pledges: [Pledge], total: Int, other: Int) {
  claim other < 0
    or allowed_sum(pledges, other) * whole
      <= pledges.sum(pledge => euros_unless_over(pledge, total)) * whole
        + pledges.sum(pledge => share_if_over(pledge, total)) * other

  if pledges.size > 0 {
    settling_skips_nothing(pledges[..pledges.size - 1], total, other)
  }
}
