// What legal counsel does: confirming an investor's terms, or sending them back.
import calls { Seen }
import server/backend { Tx, User }
import ../share/reason { Reason }
import ../share/roles { Role }
import ../share/stage { Stage }
import ../share/terms { Terms }
import ./account
import ./allocation { Preview, Promise }
import ./figures { counting }
import ./investor { Investor, Review, Stamp }
import ./state { Entry, State, Teammate }

pub data Decision { by: Text, at: Moment }

pub type Verdict = waiting | confirmed(Decision) | sent_back(decision: Decision, reason: Text)

// All that counsel's decision depends on. The page passes this back in place of an id, and the
// decision is refused if any of it has changed since.
pub data Submission { key id: Text, terms: Terms, verdict: Verdict, revision: Int }

pub data Objection { decision: Decision, reason: Text }

// A submission, with the rest of what's shown for it.
pub data Matter {
  submission: Submission,
  author: Text,
  last_confirmed: Terms?,
  objection: Objection?,
  is_admitted: Bool,
  may_confirm: Bool,
  may_send_back: Bool,
}

pub fn matter(db: State, me: Teammate, saved: Investor) -> Matter {
  newest_first = db.history_of(me, saved.id)
  Matter {
    submission: submission(db, me, saved),
    author: account.name_of(db, saved.author_id),
    last_confirmed: last_confirmed(newest_first),
    objection: standing_objection(db, newest_first),
    is_admitted: saved.is_admitted(),
    may_confirm: me.may_on(saved, :confirm),
    may_send_back: me.may_on(saved, :send_back),
  }
}

fn last_confirmed(newest_first: [((Text, Text), Entry)]) -> Terms? {
  for (_, entry) in newest_first {
    if entry.event is :confirmed(confirmed) { return copy confirmed }
  }

  none
}

// Counsel's latest decision, if that was to send the terms back. An edit resets the investor's
// review, so this comes from their history.
fn standing_objection(db: State, newest_first: [((Text, Text), Entry)]) -> Objection? {
  (_, latest) =
    try newest_first.first_where(((_, entry)) => entry.event is :confirmed(_) | :sent_back(_))
  :sent_back(reason) = latest.event else return none
  Objection { decision: decision(db, Stamp { by: latest.author_id, at: latest.at }), reason }
}

fn submission(db: State, me: Teammate, saved: Investor) -> Submission {
  revision = db.revision(me, saved.id, :review)
  Submission { id: saved.id, terms: saved.terms, verdict: verdict(db, saved), revision }
}

pub fn verdict(db: State, saved: Investor) -> Verdict {
  // The claims about counsel's decisions call this too, so they wouldn't notice a slip in it.
  claim match saved.review {
    :waiting => result is :waiting
    :confirmed(stamp) => result is :confirmed(shown) and shown.at == stamp.at
    :sent_back(stamp, reason) =>
      result is :sent_back(shown, why) and shown.at == stamp.at and why == reason
  }

  match saved.review {
    :waiting => :waiting
    :confirmed(stamp) => :confirmed(decision(db, stamp))
    :sent_back(stamp, reason) => :sent_back(decision(db, stamp), reason)
  }
}

fn decision(db: State, stamp: Stamp) -> Decision {
  Decision { by: account.name_of(db, stamp.by), at: stamp.at }
}

// Terms that aren't confirmed. `gain` is what the investor would add to the usable total.
pub data Pending { matter: Matter, stage: Stage, gain: Int }

pub data Queue { waiting: List<Pending>, sent_back: List<Pending> }

// Whether the gain is what the terms that are shown beside it would add to the total.
spec fn is_gain(today: [Promise], shown: Pending) -> Bool {
  submitted = shown.matter.submission
  any preview: Preview {
    figures.is_preview(today, Promise.of(submitted.id, submitted.terms), preview)
      and shown.gain == preview.own + preview.released
  }
}

fn pending_for(db: State, me: Teammate, counted: [Promise], saved: Investor) -> Pending {
  claim is_gain(counted, result)

  preview = allocation.preview(counted, Promise.of(saved.id, saved.terms))
  Pending {
    matter: matter(db, me, saved),
    stage: saved.stage,
    gain: preview.own + preview.released,
  }
}

export query queue(user: User, db: State) -> Queue {
  spec today = counting(db.saved_investors())
  claim if succeeds {
    every shown in result.waiting + result.sent_back { is_gain(today, shown) }
  }

  me = state.viewer(user)
  investors = db.all_investors(me)
  counted = allocation.counted(investors)
  unconfirmed =
    investors.filter(it => it.stage is not :withdrawn and it.review is not :confirmed(_))
  var pending = unconfirmed.map(saved => pending_for(db, me, counted, saved))
  pending.sort_by(it => (it.stage is not :signed, -it.gain))
  Queue {
    waiting: pending.filter(it => it.matter.submission.verdict is :waiting),
    sent_back: pending.filter(it => it.matter.submission.verdict is not :waiting),
  }
}

// How many sets of terms are waiting for this person, to confirm or to mend.
export query to_do(user: User, db: State) -> Int {
  me = state.viewer(user)
  db.all_investors(me).count(saved => match saved.review {
    :waiting => me.may_on(saved, :confirm)
    :sent_back(_, _) => saved.stage is not :withdrawn and me.may_on(saved, :change)
    :confirmed(_) => false
  })
}

const has_changed =
  "These terms, or the decision on them, changed after you opened them. Read them again."

// Whether the saved terms are the ones that were shown, the decision on them is too, and neither
// has changed in between.
spec fn is_as_shown(db: State, shown: Submission) -> Bool {
  db.saved_investor(shown.id) is some(saved)
    and saved.terms == shown.terms
    and verdict(db, saved) == shown.verdict
    and db.saved_revision(shown.id, :review) == shown.revision
}

// Whether the two have the same investors, but for this one's review.
spec fn differs_in_review(was: State, now: State, id: Str, review: Review) -> Bool {
  was.saved_investor(id) is some(saved)
    and now.saved_investor(id) == Investor { ..saved, review }
    and every other: Text {
      other == id or now.saved_investor(other) == was.saved_investor(other)
    }
}

// Changes take effect one at a time, so these claims cover every race with an edit.
export mutation confirm(edit db: State, edit tx: Tx, seen: Seen<Submission>) {
  claim succeeds
    == (is_as_shown(old db, seen.value)
      and tx.role == Role.counsel.rank()
      and (old db).saved_investor(seen.value.id) is some(was)
      and was.stage is not :withdrawn
      and was.review is not :confirmed(_)
      and was.author_id != tx.user_id)
  claim if succeeds {
    differs_in_review(old db, db, seen.value.id, :confirmed(Stamp { by: tx.user_id, at: tx.now }))
  }

  me = state.actor(tx)
  saved = db.investor_to(me, :confirm, seen.value.id)
  seen.check_unchanged(submission(db, me, saved), message: has_changed)
  stamp = Stamp { by: me.id, at: tx.now }
  db.save(edit tx, Investor { ..saved, review: :confirmed(stamp) }, :confirmed(saved.terms))
}

// This also takes back a confirmation.
export mutation send_back(edit db: State, edit tx: Tx, seen: Seen<Submission>, reason: Reason) {
  claim succeeds
    == (is_as_shown(old db, seen.value)
      and tx.role == Role.counsel.rank()
      and (old db).saved_investor(seen.value.id)?.stage != :withdrawn)
  claim if succeeds {
    differs_in_review(
      old db,
      db,
      seen.value.id,
      :sent_back(Stamp { by: tx.user_id, at: tx.now }, reason),
    )
  }

  me = state.actor(tx)
  saved = db.investor_to(me, :send_back, seen.value.id)
  seen.check_unchanged(submission(db, me, saved), message: has_changed)
  stamp = Stamp { by: me.id, at: tx.now }
  db.save(edit tx, Investor { ..saved, review: :sent_back(stamp, reason) }, :sent_back(reason))
}
