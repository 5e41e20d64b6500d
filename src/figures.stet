// What the fund's figures mean. The claims about the replies and the history are worded with these.
// They call none of the code that works the figures out, so a slip there can't pass for the rule.
import ./closing { Closing, Preview, Promise }
import ./investor { Investor }

pub spec fn counts(investor: Investor) -> Bool {
  investor.stage is :signed and investor.review is :confirmed(_)
}

pub spec fn promise_of(investor: Investor) -> Promise {
  terms = investor.terms
  Promise { id: investor.id, name: terms.name, euros: terms.amount.euros, limit: terms.limit }
}

// The promises of those who count.
pub spec fn counting(investors: [Investor]) -> [Promise] {
  investors.filter(it => counts(it)).map(it => promise_of(it))
}

// The most that a promise allows in a fund of this size. A limit's units are hundredths of a
// percent.
pub spec fn allowed(promise: Promise, total: Int) -> Int {
  min(promise.euros, (promise.limit?.units else 10_000) * total / 10_000)
}

pub spec fn usable(investor: Investor, total: Int) -> Int {
  if counts(investor) { allowed(promise_of(investor), total) } else { 0 }
}

// Whether what the promises allow adds up to this total, and would fall short of any larger one.
pub spec fn is_total(promises: [Promise], total: Int) -> Bool {
  total >= 0 and total == promises.sum(it => allowed(it, total)) and every larger: Int {
    larger <= total or promises.sum(it => allowed(it, larger)) < larger
  }
}

// Whether the closing has that total, and a line for each promise with its own usable amount.
pub spec fn is_closing(promises: [Promise], closed: Closing) -> Bool {
  is_total(promises, closed.total)
    and closed.lines.map(line => line.promise) == promises
    and every line in closed.lines { line.usable == allowed(line.promise, closed.total) }
}

// Whether the preview has the total with the newcomer, their part of it, and what the others gain.
pub spec fn is_preview(promises: [Promise], newcomer: Promise, preview: Preview) -> Bool {
  is_total(promises + [newcomer], preview.total)
    and preview.own == allowed(newcomer, preview.total)
    and preview.released >= 0
    and is_total(promises, preview.total - preview.own - preview.released)
}

// ## What follows from those

// So two replies that each claim to have the total agree on it.
pub proof fn there_is_one_total(promises: [Promise], one: Int, other: Int) {
  require is_total(promises, one) and is_total(promises, other)
  claim one == other
}

// The brief's own rule, for whatever shows `usable` amounts at such a total.
pub proof fn usable_amounts_keep_terms(investors: [Investor], total: Int) {
  require is_total(counting(investors), total)
  claim investors.sum(it => usable(it, total)) == total
  claim every it in investors {
    0 <= usable(it, total) <= it.terms.amount.euros
      and (if it.terms.limit is some(percent) {
        usable(it, total) * 100 * 100 <= percent.units * total
      })
  }
}
