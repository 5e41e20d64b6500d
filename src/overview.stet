// What can close today, and whose signature would release the most.
import calls { Edit }
import server/backend { Tx, User }
import ../share/amount { Amount }
import ../share/needs { Holdup }
import ../share/roles
import ../share/stage { Stage }
import ./account
import ./allocation { Preview, Promise }
import ./drafting
import ./explanation { Explained }
import ./figures { counting, promise_of }
import ./investor { Investor }
import ./state { Fund, State }

pub type FundName = state.FundName

pub data FundDetails { name: FundName, target: Amount? }

fn shown(fund: Fund) -> FundDetails { FundDetails { name: fund.name, target: fund.target } }

// An investor whose terms are confirmed, and who has yet to sign.
pub data Candidate { promise: Promise, stage: Stage, manager: Text, preview: Preview }

pub type NextClosing = adds(Int) | held_up(List<Holdup>)

pub data AdmittedSoFar { total: Int, next: NextClosing }

pub data Overview {
  fund: FundDetails,
  may_set_fund: Bool,
  has_investors: Bool,
  today: Explained,
  admitted: AdmittedSoFar?,     // This is none unless a closing stands.
  candidates: List<Candidate>,  // Those who would release the most come first.
  total_if_all_sign: Int,
  signed_unconfirmed: List<Promise>,
}

spec fn awaiting_signature(investors: [Investor]) -> [Promise] {
  investors
    .filter(it => it.stage is not :signed | :withdrawn and it.review is :confirmed(_))
    .map(it => promise_of(it))
}

spec fn awaiting_counsel(investors: [Investor]) -> [Promise] {
  investors
    .filter(it => it.stage is :signed and it.review is not :confirmed(_))
    .map(it => promise_of(it))
}

export query read(user: User, db: State) -> Overview {
  spec today = counting(db.saved_investors())
  spec unsigned = awaiting_signature(db.saved_investors())
  claim succeeds == (roles.with_rank(user.role) is not :waiting)
  claim if succeeds {
    figures.is_allocation(today, result.today.allocation)
      and result.today.promised == today.sum(it => it.euros)
      and figures.is_total(today + unsigned, result.total_if_all_sign)
      and result.signed_unconfirmed == awaiting_counsel(db.saved_investors())
  }

  // Everyone who is ready to sign is previewed once, with their own figures.
  claim if succeeds {
    is_permutation(result.candidates.map(it => it.promise), unsigned)
      and every it in result.candidates { figures.is_preview(today, it.promise, it.preview) }
  }

  claim if succeeds {
    (result.admitted is none) == (db.saved_closing(db.saved_latest_standing_number()) is none)
  }

  claim if succeeds and result.admitted is some(shown) {
    shown.total == db.saved_admitted_total() and match shown.next {
      :adds(added) => figures.holding_up(db.saved_investors()).is_empty()
        and figures.is_total(today, shown.total + added)
      :held_up(named) => not named.is_empty() and figures.are_holdups(db.saved_investors(), named)
    }
  }

  me = state.viewer(user)
  investors = db.all_investors(me)
  counted = allocation.counted(investors)
  ready = investors.filter(it => it.stage.is_open() and it.review is :confirmed(_))
  signed_unconfirmed = investors.filter(it => it.stage is :signed and not it.counts())
  var candidates = ready.map(it => candidate(db, counted, it))
  prove identical(ready.map(it => Promise.of(it.id, it.terms)), unsigned)
  prove identical(candidates.map(it => it.promise), unsigned)
  spec unsorted = candidates
  candidates.sort_by(it => (-it.preview.released, -it.preview.total))
  proof permutation_map(candidates, unsorted, it => it.promise)
  explained = explanation.explain(counted)
  Overview {
    fund: shown(db.fund_details(me)),
    may_set_fund: me.may(:set_fund),
    has_investors: not investors.is_empty(),
    today: explained,
    admitted: db.latest_standing_closing(me)
      .map(held => so_far(investors, held.total, explained.allocation.total)),
    candidates,
    total_if_all_sign: allocation.total_of(counted + ready.map(it => Promise.of(it.id, it.terms))),
    signed_unconfirmed: signed_unconfirmed.map(it => Promise.of(it.id, it.terms)),
  }
}

fn so_far(investors: [Investor], admitted: Int, usable: Int) -> AdmittedSoFar {
  holdups = drafting.holdups(investors)
  next: NextClosing = if holdups.is_empty() { :adds(usable - admitted) } else { :held_up(holdups) }
  AdmittedSoFar { total: admitted, next }
}

fn candidate(db: State, counted: [Promise], investor: Investor) -> Candidate {
  claim identical(result.promise, promise_of(investor))
  claim figures.is_preview(counted, result.promise, result.preview)

  promise = Promise.of(investor.id, investor.terms)
  Candidate {
    promise,
    stage: investor.stage,
    manager: account.name_of(db, investor.manager_id),
    preview: allocation.preview(counted, promise),
  }
}

export mutation set_fund(edit db: State, edit tx: Tx, change: Edit<FundDetails>) -> FundDetails {
  me = state.actor(tx)
  me.permit(:set_fund)
  fund = change.over(shown(db.fund_details(me)))
  db.set_fund(Fund { name: fund.name, target: fund.target })
  fund
}
