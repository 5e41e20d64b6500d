// Why an allocation comes to what it does, for someone who has to explain it to an investor.
import json { Json }
import ./allocation { Allocation, Promise }
import ./trimming

// At the total `from`, these investors are found to be over their limits. Trimming them, and those
// of earlier rounds, brings it down to `to`.
pub data Round { from: Int, over: List<Text>, to: Int }

pub data Explained { allocation: Allocation, promised: Int, rounds: List<Round>, shortfall: Int }

// Pages that are already open, and scripts, read it under its earlier name.
pub Explained is Json { allocation as "closing" }

pub fn explain(promises: [Promise]) -> Explained {
  claim result.allocation == allocation.allocate(promises)
  claim result.promised == promises.sum(promise => promise.euros)

  Explained {
    allocation: allocation.allocate(promises),
    promised: promised(promises),
    rounds: rounds(promises),
    shortfall: shortfall(promises),
  }
}

fn promised(promises: [Promise]) -> Int { promises.sum(promise => promise.euros) }

fn rounds(promises: [Promise]) -> List<Round> {
  pledges = promises.map(promise => promise.pledge())
  var found = List<Round>(), total = promised(promises), untrimmed: List<Promise> = copy promises
  while trimming.next_round(pledges, total) is some(lower) {
    over = untrimmed.filter(it => it.pledge().is_over(total)).map(it => copy it.name)
    untrimmed.retain(it => not it.pledge().is_over(total))

    // A round that trims nobody new only sheds the euros that were lost to rounding.
    if over.is_empty() {
      found[found.size - 1].to = lower
    } else {
      found.push(Round { from: total, over, to: lower })
    }

    total = lower
  }

  found
}

// How much more money with no limit would release all that's trimmed.
fn shortfall(promises: [Promise]) -> Int {
  smallest_funds = promises.map(it => (it.euros * trimming.whole).ceil_div(it.pledge().share))
  max(0, (smallest_funds.max() else 0) - promised(promises))
}
