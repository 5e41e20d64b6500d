// The list of investors, and what relationship managers do to it.
import calls { Edit, Seen }
import server/backend { Now, Tx, User }
import ../share/follow_up { FollowUp }
import ../share/roles
import ../share/stage { Stage }
import ../share/terms { Terms }
import ./account
import ./admitted
import ./allocation
import ./figures
import ./fund_time
import ./investor { Investor }
import ./review { Verdict }
import ./state { database, State, Teammate }

pub data Listed {
  key id: Text,
  terms: Terms,
  usable: Int?,  // This is none unless they count.
  admitted: Int,
  stage: Stage,
  verdict: Verdict,
  manager: Text,
  follow_up: FollowUp,
  is_overdue: Bool,
}

pub data Pipeline { investors: List<Listed>, may_add: Bool }

// Whether the row is this investor's, with their own usable amount in a fund of this size.
spec fn is_row_of(investor: Investor, total: Int, listed: Listed) -> Bool {
  (listed.id, listed.terms, listed.stage) == (investor.id, investor.terms, investor.stage)
    and (listed.verdict is :confirmed(_)) == (investor.review is :confirmed(_))
    and (listed.usable is not none) == figures.counts(investor)
    and (listed.usable else 0) == figures.usable(investor, total)
    and listed.admitted == investor.admitted
}

export query list(user: User, db: State, now: Now) -> Pipeline {
  spec everyone = db.saved_investors()
  spec shown_total = result.investors.sum(listed => listed.usable else 0)
  claim succeeds == (roles.with_rank(user.role) is not :waiting)
  claim if succeeds {
    figures.is_total(figures.counting(everyone), shown_total)
      and result.investors.size == everyone.size
      and every i, listed in result.investors { is_row_of(everyone[i], shown_total, listed) }
  }

  (me, today) = (state.viewer(user), fund_time.today(now))
  saved = db.all_investors(me)
  total = allocation.total_of(allocation.counted(saved))
  investors = saved.map(investor => Listed {
    id: investor.id,
    terms: investor.terms,
    usable: allocation.usable_amount(investor, total),
    admitted: investor.admitted,
    stage: investor.stage,
    verdict: review.verdict(db, investor),
    manager: account.name_of(db, investor.manager_id),
    follow_up: investor.follow_up,
    is_overdue: investor.is_overdue(today),
  })

  proof figures.usable_amounts_keep_terms(saved, total)
  prove investors.sum(listed => listed.usable else 0) == total
  Pipeline { investors, may_add: me.may(:add_investor) }
}

// Returns the new investor's id.
export mutation add(edit db: State, edit tx: Tx, terms: Terms) -> Text {
  claim if succeeds {
    db.saved_investor(result)
      == Investor { id: result, terms, author_id: tx.user_id, manager_id: tx.user_id }
  }

  me = state.actor(tx)
  me.permit(:add_investor)
  id = tx.new_id()
  db.add(edit tx, Investor { id, terms, author_id: me.id, manager_id: me.id })
  id
}

// A save that changes nothing isn't an edit, so it keeps counsel's confirmation.
export mutation edit_terms(edit db: State, edit tx: Tx, id: Text, change: Edit<Terms>) -> Terms {
  claim if succeeds {
    (old db).saved_investor(id) is some(was)
      and change.over(was.terms) == result
      and db.saved_investor(id)?.terms == result
  }

  // It moves just those who had signed, and only if more than the wording changes.
  claim if succeeds and (old db).saved_investor(id) is some(was) {
    keeps_stage = was.stage is not :signed
      or result == Terms { ..was.terms, wording: result.wording }
    db.saved_investor(id)?.stage == if keeps_stage { was.stage } else { Stage.documents_out }
  }

  me = state.actor(tx)
  saved = db.investor_to(me, :change, id)
  new_terms = change.over(saved.terms)
  admitted.check_terms(new_terms, saved.admitted, db.admitted_total(me))
  edited = Investor { ..saved, terms: new_terms, author_id: me.id, review: :waiting }
  if saved.stage is :signed and needs_new_signature(saved.terms, new_terms) {
    unsigned = Investor { ..edited, stage: :documents_out }
    db.save(edit tx, unsigned, :edited_and_unsigned(saved.terms, new_terms))
  } else if new_terms != saved.terms {
    db.save(edit tx, edited, :edited(saved.terms, new_terms))
  }

  new_terms
}

// Even a name that's only spelled differently does, so this doesn't go by `name_key`.
fn needs_new_signature(was: Terms, now: Terms) -> Bool {
  was.name != now.name or was.amount != now.amount or was.limit != now.limit
}

// What a manager saw when they moved an investor. The terms are here so that nobody records a
// signature on an amount that they haven't seen.
pub data Progress { key id: Text, terms: Terms, stage: Stage, revision: Int }

pub fn progress(db: State, me: Teammate, saved: Investor) -> Progress {
  revision = db.revision(me, saved.id, :progress)
  Progress { id: saved.id, terms: saved.terms, stage: saved.stage, revision }
}

export mutation move(edit db: State, edit tx: Tx, seen: Seen<Progress>, stage: Stage) {
  // A signature is recorded on the terms that the manager saw.
  claim if succeeds {
    db.saved_investor(seen.value.id) is some(now)
      and (now.terms, now.stage) == (seen.value.terms, stage)
      and (old db).saved_revision(seen.value.id, :progress) == seen.value.revision
  }

  me = state.actor(tx)
  saved = db.investor_to(me, :change, seen.value.id)
  seen.check_unchanged(progress(db, me, saved))
  if stage == saved.stage { return }
  admitted.check_move(saved, stage)
  db.save(edit tx, Investor { ..saved, stage }, :moved(stage))
}

export mutation plan(edit db: State, edit tx: Tx, id: Text, change: Edit<FollowUp>) -> FollowUp {
  saved = db.investor_to(state.actor(tx), :change, id)
  follow_up = change.over(saved.follow_up)
  if follow_up != saved.follow_up {
    db.save(edit tx, Investor { ..saved, follow_up }, :planned(follow_up))
  }

  follow_up
}

// Who looked after an investor when someone chose to hand them over.
pub data Assignment { key id: Text, manager_id: Text, revision: Int }

pub fn assignment(db: State, me: Teammate, saved: Investor) -> Assignment {
  revision = db.revision(me, saved.id, :assignment)
  Assignment { id: saved.id, manager_id: saved.manager_id, revision }
}

export mutation hand_over(edit db: State, edit tx: Tx, seen: Seen<Assignment>, manager_id: Text) {
  me = state.actor(tx)
  saved = db.investor_to(me, :change, seen.value.id)
  seen.check_unchanged(assignment(db, me, saved))
  if not (tx.members.get(manager_id) is some(member) and state.can_manage(member)) {
    fail calls.invalid("Choose a relationship manager or an admin.", field: "manager_id")
  }

  if manager_id == saved.manager_id { return }
  name = account.name_of(db, manager_id)
  db.save(edit tx, Investor { ..saved, manager_id }, :handed_over(name))
}

pub data Colleague { key id: Text, name: Text }

// Those whom an investor can be handed to.
export query managers(user: User) -> List<Colleague> {
  _ = state.viewer(user)
  database.members()
    .list().items
    .filter(state.can_manage)
    .map(member => Colleague { id: member.id, name: account.name_of(database.state(), member.id) })
}
