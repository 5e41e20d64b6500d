// What the fund's figures mean. The claims about the replies and the history are worded with these.
// They call none of the code that works the figures out, so a slip there can't pass for the rule.
import ../share/admission { Admission }
import ../share/needs { Holdup }
import ./allocation { Allocation, Preview, Promise }
import ./investor { Investor }

pub spec fn counts(investor: Investor) -> Bool {
  investor.stage is :signed and investor.review is :confirmed(_)
}

pub spec fn promise_of(investor: Investor) -> Promise {
  terms = investor.terms
  Promise { id: investor.id, name: terms.name, euros: terms.amount.euros, limit: terms.limit }
}

// The promises of those who count.
pub spec fn counting(investors: [Investor]) -> [Promise] {
  investors.filter(it => counts(it)).map(it => promise_of(it))
}

// The most that a promise allows in a fund of this size. A limit's units are hundredths of a
// percent.
pub spec fn allowed(promise: Promise, total: Int) -> Int {
  min(promise.euros, (promise.limit?.units else 10_000) * total / 10_000)
}

pub spec fn usable(investor: Investor, total: Int) -> Int {
  if counts(investor) { allowed(promise_of(investor), total) } else { 0 }
}

// Whether what the promises allow adds up to this total, and would fall short of any larger one.
pub spec fn is_total(promises: [Promise], total: Int) -> Bool {
  total >= 0 and total == promises.sum(it => allowed(it, total)) and every larger: Int {
    larger <= total or promises.sum(it => allowed(it, larger)) < larger
  }
}

// Whether the allocation has that total, and a line for each promise with its own usable amount.
pub spec fn is_allocation(promises: [Promise], allocated: Allocation) -> Bool {
  is_total(promises, allocated.total)
    and allocated.lines.map(line => line.promise) == promises
    and every line in allocated.lines { line.usable == allowed(line.promise, allocated.total) }
}

// Whether the preview has the total with the newcomer, their part of it, and what the others gain.
pub spec fn is_preview(promises: [Promise], newcomer: Promise, preview: Preview) -> Bool {
  is_total(promises + [newcomer], preview.total)
    and preview.own == allowed(newcomer, preview.total)
    and preview.released >= 0
    and is_total(promises, preview.total - preview.own - preview.released)
}

// Whether their admitted amount is within their promise, and their percentage of this total.
pub spec fn is_within_terms(investor: Investor, total: Int) -> Bool {
  investor.admitted <= investor.terms.amount.euros
    and investor.admitted * 100 * 100 <= (investor.terms.limit?.units else 10_000) * total
}

// Whether everyone's is, and they add up to that total.
pub spec fn is_admitted_total(investors: [Investor], total: Int) -> Bool {
  investors.sum(it => it.admitted) == total and every it in investors { is_within_terms(it, total) }
}

// The admitted investors who don't count.
pub spec fn holding_up(investors: [Investor]) -> [Investor] {
  investors.filter(it => it.admitted > 0 and not counts(it))
}

// Whether each of those is named, with what they need.
pub spec fn are_holdups(investors: [Investor], holdups: [Holdup]) -> Bool {
  holdups.size == holding_up(investors).size and every i, it in holding_up(investors) {
    (holdups[i].id, holdups[i].name) == (it.id, it.terms.name)
      and (holdups[i].needs is :signature | :both) == (it.stage is not :signed)
      and (holdups[i].needs is :confirmation | :both) == (it.review is not :confirmed(_))
  }
}

// Whether the row takes this investor from their admitted amount to their usable one.
pub spec fn is_admission(investor: Investor, total: Int, row: Admission) -> Bool {
  terms = investor.terms
  (row.id, row.name, row.promised, row.limit)
      == (investor.id, terms.name, terms.amount.euros, terms.limit)
    and row.before == investor.admitted
    and row.after == usable(investor, total)
}

// Whether the rows are those of everyone who has usable money at this total, and add up to it.
pub spec fn is_draft(investors: [Investor], total: Int, rows: [Admission]) -> Bool {
  is_total(counting(investors), total)
    and rows.sum(row => row.after) == total
    and (every row in rows {
      row.after > 0 and any it in investors { is_admission(it, total, row) }
    })
    and every it in investors {
      usable(it, total) == 0 or any row in rows { is_admission(it, total, row) }
    }
}

// Whether each investor is as they were, but admitted for just what was usable at this total.
pub spec fn admits_usable(was: [Investor], total: Int, now: [Investor]) -> Bool {
  now.size == was.size and every i, it in was {
    now[i].admitted == usable(it, total) and now[i] == Investor { ..it, admitted: now[i].admitted }
  }
}

// Whether all that has changed is that they're admitted for at least their usable amount.
pub spec fn is_topped_up(was: Investor, total: Int, now: Investor) -> Bool {
  now.admitted == max(was.admitted, usable(was, total))
    and identical(now, Investor { ..was, admitted: now.admitted })
}

pub spec fn are_topped_up(was: [Investor], total: Int, now: [Investor]) -> Bool {
  now.size == was.size and every i, it in was { is_topped_up(it, total, now[i]) }
}

// Whether all that has changed is that they're back at their row's "admitted before", if they have
// a row.
pub spec fn is_taken_back(was: Investor, rows: [Admission], now: Investor) -> Bool {
  identical(now, Investor { ..was, admitted: now.admitted })
    and now.admitted <= was.admitted
    and if any row in rows { row.id == was.id } {
      any row in rows { row.id == was.id and row.before == now.admitted }
    } else {
      now.admitted == was.admitted
    }
}

pub spec fn are_taken_back(was: [Investor], rows: [Admission], now: [Investor]) -> Bool {
  now.size == was.size and every i, it in was { is_taken_back(it, rows, now[i]) }
}

// ## What follows from those

// So two replies that each claim to have the total agree on it.
pub proof fn there_is_one_total(promises: [Promise], one: Int, other: Int) {
  require is_total(promises, one) and is_total(promises, other)
  claim one == other
}

// The brief's own rule, for whatever shows `usable` amounts at such a total.
pub proof fn usable_amounts_keep_terms(investors: [Investor], total: Int) {
  require is_total(counting(investors), total)
  claim investors.sum(it => usable(it, total)) == total
  claim every it in investors {
    0 <= usable(it, total) <= it.terms.amount.euros
      and (if it.terms.limit is some(percent) {
        usable(it, total) * 100 * 100 <= percent.units * total
      })
  }
}

// What was admitted is one way of keeping everyone's terms, so the usable amounts can't be less.
pub proof fn a_closing_lowers_nobody(investors: [Investor], admitted: Int, total: Int) {
  require is_admitted_total(investors, admitted) and holding_up(investors).is_empty()
  require is_total(counting(investors), total)
  claim admitted <= total
  claim every it in investors { it.admitted <= usable(it, total) }

  prove every it in investors { it.admitted <= usable(it, admitted) }

  sum_le(investors, it => it.admitted, it => usable(it, admitted))
  prove investors.sum(it => usable(it, admitted))
    == counting(investors).sum(it => allowed(it, admitted))
}

// Topping everyone up changes no usable amount, and keeps what's admitted within everyone's terms.
pub proof fn topping_up(was: [Investor], admitted: Int, total: Int, now: [Investor]) {
  require is_total(counting(was), total)
  require are_topped_up(was, total, now)
  claim is_total(counting(now), total)
  claim if is_admitted_total(was, admitted) and holding_up(was).is_empty() {
    admits_usable(was, total, now) and is_admitted_total(now, total)
  }

  top_ups_add_up(was, total, now)
  if is_admitted_total(was, admitted) and holding_up(was).is_empty() {
    a_closing_lowers_nobody(was, admitted, total)
    usable_amounts_keep_terms(was, total)
    sum_same(was, it => max(it.admitted, usable(it, total)), it => usable(it, total))
  }
}

proof fn top_ups_add_up(was: [Investor], total: Int, now: [Investor]) {
  require are_topped_up(was, total, now)
  claim identical(counting(now), counting(was))
  claim now.sum(it => it.admitted) == was.sum(it => max(it.admitted, usable(it, total)))

  if was.size > 0 {
    top_ups_add_up(was[..was.size - 1], total, now[..now.size - 1])
  }
}

// An annulment changes nobody's usable amount, since the same promises count.
pub proof fn taking_back(was: [Investor], rows: [Admission], now: [Investor]) {
  require are_taken_back(was, rows, now)
  claim identical(counting(now), counting(was))

  if was.size > 0 { taking_back(was[..was.size - 1], rows, now[..now.size - 1]) }
}

// So only a limit can be in an annulment's way.
pub proof fn taken_back_amounts_fit(
  was: [Investor],
  admitted: Int,
  rows: [Admission],
  now: [Investor],
) {
  require are_taken_back(was, rows, now)
  claim now.sum(it => it.admitted) >= 0
  claim if is_admitted_total(was, admitted) {
    every it in now {
      it.admitted <= min(now.sum(other => other.admitted), it.terms.amount.euros)
    }
  }
}
