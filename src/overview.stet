// What can close today, and whose signature would release the most.
import calls { Edit }
import server/backend { Tx, User }
import ../share/amount { Amount }
import ../share/stage { Stage }
import ./account
import ./closing { Preview, Promise }
import ./explanation { Explained }
import ./investor { Investor }
import ./state { Fund, State }

pub type FundName = state.FundName

pub data FundDetails { name: FundName, target: Amount? }

fn shown(fund: Fund) -> FundDetails { FundDetails { name: fund.name, target: fund.target } }

// An investor whose terms are confirmed, and who has yet to sign.
pub data Candidate { promise: Promise, stage: Stage, manager: Text, preview: Preview }

pub data Overview {
  fund: FundDetails,
  may_set_fund: Bool,
  has_investors: Bool,
  today: Explained,
  candidates: List<Candidate>,  // Those who would release the most come first.
  total_if_all_sign: Int,
  signed_unconfirmed: List<Promise>,
}

export query read(user: User, db: State) -> Overview {
  me = state.viewer(user)
  investors = db.all_investors(me)
  counted = closing.counted(investors)
  ready = investors.filter(it => it.stage.is_open() and it.review is :confirmed(_))
  held_up = investors.filter(it => it.stage is :signed and not it.counts())
  var candidates = ready.map(it => candidate(db, counted, it))
  candidates.sort_by(it => (-it.preview.released, -it.preview.total))
  Overview {
    fund: shown(db.fund_details(me)),
    may_set_fund: me.may(:set_fund),
    has_investors: not investors.is_empty(),
    today: explanation.explain(counted),
    candidates,
    total_if_all_sign: closing.total_of(counted + ready.map(it => Promise.of(it.id, it.terms))),
    signed_unconfirmed: held_up.map(it => Promise.of(it.id, it.terms)),
  }
}

fn candidate(db: State, counted: [Promise], investor: Investor) -> Candidate {
  promise = Promise.of(investor.id, investor.terms)
  Candidate {
    promise,
    stage: investor.stage,
    manager: account.name_of(db, investor.manager_id),
    preview: closing.preview(counted, promise),
  }
}

export mutation set_fund(edit db: State, edit tx: Tx, change: Edit<FundDetails>) -> FundDetails {
  me = state.actor(tx)
  me.permit(:set_fund)
  fund = change.over(shown(db.fund_details(me)))
  db.set_fund(Fund { name: fund.name, target: fund.target })
  fund
}
