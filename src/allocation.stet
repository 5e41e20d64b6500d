// Today's allocation: who counts, how much of each promise is usable, and what one more signature
// would release. Nothing is admitted until a closing is held, which is register.stet's job. The
// claims here are worded from the investors' terms, and not from trimming.stet's arithmetic.
import ../share/amount { Euros }
import ../share/terms { Limit, Terms }
import ./figures
import ./investor { Investor }
import ./trimming { Pledge }

pub data Promise { id: Text, name: Text, euros: Euros, limit: Limit? }

pub fn Promise.of(id: Str, terms: Terms) -> Promise {
  Promise { id, name: terms.name, euros: terms.amount.euros, limit: terms.limit }
}

pub fn Promise.pledge(self) -> Pledge {
  Pledge { euros: @euros, share: @limit?.units else trimming.whole }
}

pub data Line { promise: Promise, usable: Int }

// The usable total, and each investor's part of it.
pub data Allocation { total: Int, lines: List<Line> }

// Whether the line is within its investor's promise, and their percentage of a fund of this size.
spec fn keeps_terms(line: Line, total: Int) -> Bool {
  0 <= line.usable <= line.promise.euros
    and (if line.promise.limit is some(percent) {
      line.usable * 100 * 100 <= percent.units * total
    })
}

// The promises of those who count.
pub fn counted(investors: [Investor]) -> List<Promise> {
  claim identical(result, figures.counting(investors))

  investors.filter(it => it.counts()).map(it => Promise.of(it.id, it.terms))
}

pub fn allocate(promises: [Promise]) -> Allocation {
  claim every line in result.lines { keeps_terms(line, result.total) }
  claim result.total == result.lines.sum(line => line.usable)
  claim result.total == total_of(promises)
  claim figures.is_allocation(promises, result)

  total = total_of(promises)
  lines = promises.map(promise => Line { promise, usable: promise.pledge().usable(total) })
  Allocation { total, lines }
}

pub fn total_of(promises: [Promise]) -> Int {
  claim figures.is_total(promises, result)

  trimming.usable_total(promises.map(promise => promise.pledge()))
}

// An investor's usable amount in a fund of this size, or none unless they count.
pub fn usable_amount(investor: Investor, total: Int) -> Int? {
  require total >= 0
  claim (result is not none) == figures.counts(investor)
  claim (result else 0) == figures.usable(investor, total)

  if not investor.counts() { return none }
  Promise.of(investor.id, investor.terms).pledge().usable(total)
}

// No other way of sharing out the fund keeps everyone's terms and comes to more.
pub proof fn nothing_is_trimmed_without_need(other: [Line], total: Int) {
  require total == other.sum(line => line.usable)
  require every line in other { keeps_terms(line, total) }
  claim total <= allocate(other.map(line => line.promise)).total

  pledges = other.map(line => line.promise).map(promise => promise.pledge())
  sum_le(other, line => line.usable, line => trimming.allowed(line.promise.pledge(), total))
  prove trimming.is_reachable(pledges, total)
}

// What one more investor would bring: their own usable money, and the trimmed money that they'd
// release for the others.
pub data Preview { own: Int, released: Int, total: Int }

pub fn preview(promises: [Promise], newcomer: Promise) -> Preview {
  claim result.total == total_of(promises) + result.own + result.released
  claim result.released >= 0
    and keeps_terms(Line { promise: newcomer, usable: result.own }, result.total)
  claim figures.is_preview(promises, newcomer, result)

  var pledges = promises.map(promise => promise.pledge())
  before = trimming.usable_total(pledges)
  pledges.push(newcomer.pledge())
  total = trimming.usable_total(pledges)
  own = newcomer.pledge().usable(total)
  Preview { own, released: total - before - own, total }
}

// The order of the list makes no difference to the total, or to anyone's usable amount.
pub proof fn order_is_ignored(one: [Promise], other: [Promise]) {
  require is_permutation(one, other)
  claim allocate(one).total == allocate(other).total
  claim every line in allocate(one).lines {
    every same in allocate(other).lines {
      same.promise != line.promise or same.usable == line.usable
    }
  }

  permutation_map(one, other, promise => promise.pledge())
  trimming.order_is_ignored(
    one.map(promise => promise.pledge()),
    other.map(promise => promise.pledge()),
  )
}

// A preview is what then happens, wherever the newcomer stands in the list, and nobody is the worse
// for them.
pub proof fn one_more_signature(before: [Promise], newcomer: Promise, after: [Promise]) {
  require is_permutation(after, before + [newcomer])
  claim preview(before, newcomer).total == allocate(after).total
  claim every line in allocate(after).lines {
    line.promise != newcomer or line.usable == preview(before, newcomer).own
  }

  claim every was in allocate(before).lines {
    every now in allocate(after).lines { now.promise != was.promise or was.usable <= now.usable }
  }

  prove total_of(before) <= total_of(after)
}
