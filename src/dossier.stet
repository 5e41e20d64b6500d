// All that's known about one investor, and what the person who is looking may do about it.
import server/backend { Now, User }
import ../share/follow_up { FollowUp }
import ./account
import ./fund_time
import ./pipeline { Assignment, Progress }
import ./review { Submission }
import ./state { State }

pub data Dossier {
  submission: Submission,
  progress: Progress,
  assignment: Assignment,
  follow_up: FollowUp,
  is_overdue: Bool,
  author: Text,
  manager: Text,
  may_note: Bool,
  may_change: Bool,
  may_confirm: Bool,
  may_send_back: Bool,
}

export query open(user: User, db: State, now: Now, id: Text) -> Dossier {
  me = state.viewer(user)
  saved = db.investor_to(me, :read, id)
  Dossier {
    submission: review.submission(db, saved),
    progress: pipeline.progress(saved),
    assignment: Assignment { id, manager_id: saved.manager_id },
    follow_up: saved.follow_up,
    is_overdue: saved.is_overdue(fund_time.today(now)),
    author: account.name_of(db, saved.author_id),
    manager: account.name_of(db, saved.manager_id),
    may_note: me.may_on(saved, :note),
    may_change: me.may_on(saved, :change),
    may_confirm: me.may_on(saved, :confirm),
    may_send_back: me.may_on(saved, :send_back),
  }
}
