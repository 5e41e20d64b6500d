// All that's known about one investor, and what the person who is looking may do about it.
import server/backend { User }
import ./account
import ./review { Submission }
import ./state { State }

pub data Dossier {
  submission: Submission,
  author: Text,
  manager: Text,
  may_change: Bool,
  may_confirm: Bool,
  may_send_back: Bool,
}

export query open(user: User, db: State, id: Text) -> Dossier {
  me = state.viewer(user)
  saved = db.investor_to(me, :read, id)
  Dossier {
    submission: review.submission(db, saved),
    author: account.name_of(db, saved.author_id),
    manager: account.name_of(db, saved.manager_id),
    may_change: me.may_on(saved, :change),
    may_confirm: me.may_on(saved, :confirm),
    may_send_back: me.may_on(saved, :send_back),
  }
}
