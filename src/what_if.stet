// The allocation as it would be with other investors in it. Nothing here is saved.
import server/backend { User }
import ../share/amount { Amount }
import ../share/terms { Limit }
import ./allocation { Promise }
import ./explanation { Explained }
import ./figures { promise_of }
import ./state { State }

// An investor who can be put in or left out.
pub data Choice { promise: Promise, counts: Bool, is_confirmed: Bool }

// Gives everyone who hasn't withdrawn, the largest promise first.
export query choices(user: User, db: State) -> List<Choice> {
  investors = db.all_investors(state.viewer(user)).filter(it => it.stage is not :withdrawn)
  found = investors.map(it => Choice {
    promise: Promise.of(it.id, it.terms),
    counts: it.counts(),
    is_confirmed: it.review is :confirmed(_),
  })

  found.sorted_by(choice => -choice.promise.euros)
}

// Someone who isn't on the list.
pub data Newcomer { amount: Amount, limit: Limit? }

pub data Outcome { imagined: Explained, total_today: Int }

spec fn made_up(newcomer: Newcomer?) -> [Promise] {
  new = newcomer else return []
  [Promise { id: "", name: "A new investor", euros: new.amount.euros, limit: new.limit }]
}

// Allocates to just the investors whose ids are given, as if each were confirmed and signed.
export query outcome(user: User, db: State, ids: List<Text>, newcomer: Newcomer?) -> Outcome {
  spec picked = db.saved_investors().filter(it => ids.has(it.id)).map(it => promise_of(it))
  claim if succeeds {
    db.has_total(result.total_today)
      and figures.is_allocation(picked + made_up(newcomer), result.imagined.allocation)
  }

  (investors, chosen) = (db.all_investors(state.viewer(user)), Set.of(ids))
  var promises = investors.filter(it => chosen.has(it.id)).map(it => Promise.of(it.id, it.terms))
  if newcomer is some(new) {
    promises.push(Promise {
      id: "",
      name: "A new investor",
      euros: new.amount.euros,
      limit: new.limit,
    })
  }

  Outcome {
    imagined: explanation.explain(promises),
    total_today: allocation.total_of(allocation.counted(investors)),
  }
}
