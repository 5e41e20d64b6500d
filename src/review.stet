// What legal counsel does: confirming an investor's terms, or sending them back.
import calls { Seen }
import server/backend { Tx, User }
import ../share/terms { Terms }
import ./account
import ./investor { Investor }
import ./state { State }

pub type Reason = investor.Reason

pub data Decision { by: Text, at: Moment }

pub type Verdict = waiting | confirmed(Decision) | sent_back(decision: Decision, reason: Text)

// All that counsel's decision depends on. The page passes this back in place of an id, and the
// decision is refused if any of it has changed since.
pub data Submission { key id: Text, terms: Terms, verdict: Verdict }

pub fn submission(db: State, saved: Investor) -> Submission {
  Submission { id: saved.id, terms: saved.terms, verdict: verdict(db, saved) }
}

pub fn verdict(db: State, saved: Investor) -> Verdict {
  match saved.review {
    :waiting => :waiting
    :confirmed(stamp) => :confirmed(decision(db, stamp))
    :sent_back(stamp, reason) => :sent_back(decision(db, stamp), reason)
  }
}

fn decision(db: State, stamp: investor.Stamp) -> Decision {
  Decision { by: account.name_of(db, stamp.by), at: stamp.at }
}

const has_changed =
  "These terms, or the decision on them, changed after you opened them. Read them again."

export mutation confirm(edit db: State, edit tx: Tx, seen: Seen<Submission>) {
  me = state.actor(tx)
  saved = db.investor_to(me, :confirm, seen.value.id)
  seen.check_unchanged(submission(db, saved), message: has_changed)
  stamp = investor.Stamp { by: me.id, at: tx.now }
  db.save(edit tx, Investor { ..saved, review: :confirmed(stamp) }, :confirmed(saved.terms))
}

// This also takes back a confirmation.
export mutation send_back(edit db: State, edit tx: Tx, seen: Seen<Submission>, reason: Reason) {
  me = state.actor(tx)
  saved = db.investor_to(me, :send_back, seen.value.id)
  seen.check_unchanged(submission(db, saved), message: has_changed)
  stamp = investor.Stamp { by: me.id, at: tx.now }
  db.save(edit tx, Investor { ..saved, review: :sent_back(stamp, reason) }, :sent_back(reason))
}
