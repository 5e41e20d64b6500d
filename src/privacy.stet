// Proves that someone with no role is told the same thing, whatever is saved and whatever they ask.
// Nothing calls this code. Add each new export about the fund to it.
import calls { CallError, Edit, Seen }
import error
import time
import server/backend { Now, Tx, User }
import ../share/follow_up { FollowUp }
import ../share/reason { AnnulmentReason, Reason }
import ../share/roles { Role }
import ../share/stage { Stage }
import ../share/terms { Terms }
import ./dossier
import ./history { Note }
import ./overview { FundDetails }
import ./pipeline { Assignment, Progress }
import ./register { Upcoming }
import ./review { Submission }
import ./state { State }
import ./what_if { Newcomer }

pub type Query =
  | overview
  | list
  | dossier(id: Text)
  | queue
  | to_do
  | choices
  | outcome(ids: List<Text>, newcomer: Newcomer?)
  | history_of_investor(id: Text)
  | history_of_fund(before: Text?)
  | register
  | today

pub type Mutation =
  | set_fund(Edit<FundDetails>)
  | add(Terms)
  | edit_terms(id: Text, change: Edit<Terms>)
  | move(seen: Seen<Progress>, stage: Stage)
  | plan(id: Text, change: Edit<FollowUp>)
  | hand_over(seen: Seen<Assignment>, manager_id: Text)
  | confirm(Seen<Submission>)
  | send_back(seen: Seen<Submission>, reason: Reason)
  | add_note(id: Text, note: Note)
  | hold(seen: Seen<Upcoming>, date: time.Date)
  | annul(number: Int, reason: AnnulmentReason)

pub fn no_query_answers_an_outsider(user: User, db: State, now: Now, query: Query) -> Bool
    fails nothing {
  claim result

  is_on_team(user.role) or is_turned_away(() => match query {
    :overview => _ = overview.read(user, db)
    :list => _ = pipeline.list(user, db, now)
    :dossier(id) => _ = dossier.open(user, db, now, id)
    :queue => _ = review.queue(user, db)
    :to_do => _ = review.to_do(user, db)
    :choices => _ = what_if.choices(user, db)
    :outcome(ids, newcomer) => _ = what_if.outcome(user, db, ids, newcomer)
    :history_of_investor(id) => _ = history.of_investor(user, db, id)
    :history_of_fund(before) => _ = history.of_fund(user, db, before)
    :register => _ = register.read(user, db)
    :today => _ = register.today(user, now)
  })
}

// A refusal such as "Alder is already on the list" would give an investor away.
pub fn no_mutation_answers_an_outsider(edit db: State, edit tx: Tx, mutation: Mutation) -> Bool
    fails nothing {
  claim result

  is_on_team(tx.role) or is_turned_away(() => match mutation {
    :set_fund(change) => _ = overview.set_fund(edit db, edit tx, change)
    :add(terms) => _ = pipeline.add(edit db, edit tx, terms)
    :edit_terms(id, change) => _ = pipeline.edit_terms(edit db, edit tx, id, change)
    :move(seen, stage) => pipeline.move(edit db, edit tx, seen, stage)
    :plan(id, change) => _ = pipeline.plan(edit db, edit tx, id, change)
    :hand_over(seen, manager_id) => pipeline.hand_over(edit db, edit tx, seen, manager_id)
    :confirm(seen) => review.confirm(edit db, edit tx, seen)
    :send_back(seen, reason) => review.send_back(edit db, edit tx, seen, reason)
    :add_note(id, note) => history.add_note(edit db, edit tx, id, note)
    :hold(seen, date) => _ = register.hold(edit db, edit tx, seen, date)
    :annul(number, reason) => register.annul(edit db, edit tx, number, reason)
  })
}

// This doesn't ask access.stet, or a slip there would change the rule along with the code.
fn is_on_team(rank: Int) -> Bool {
  [Role.viewer, :manager, :counsel, :admin].any(role => role.rank() == rank)
}

fn is_turned_away(call: fn() fails CallError | error.Error) -> Bool {
  call() catch failure {
    return failure is CallError(refusal) and refusal == calls.forbidden(state.no_access_yet)
  }

  false
}
