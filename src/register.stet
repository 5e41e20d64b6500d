// The register of closings: the draft of the next, and those that were held.
import calls { Seen }
import time
import server/backend { Now, Tx, User }
import ../share/admission { Admission }
import ../share/reason { AnnulmentReason }
import ../share/roles
import ./account
import ./drafting { Draft }
import ./fund_time
import ./state { State, Teammate }

pub data Annulled { by: Text, at: Moment, reason: Text }

pub data HeldClosing {
  key number: Int,
  date: time.Date,
  by: Text,
  rows: List<Admission>,
  annulled: Annulled?,
  may_annul: Bool,
}

// What an admin saw when they held a closing. An annulment can bring the same rows back, so without
// the number, a late request would hold the annulled closing again.
pub data Upcoming { number: Int, draft: Draft }

fn upcoming(db: State, me: Teammate) -> Upcoming {
  Upcoming { number: db.next_closing_number(me), draft: drafting.draft(db.all_investors(me)) }
}

pub data Register {
  next: Upcoming,
  held: List<HeldClosing>,  // The newest comes first.
  may_hold: Bool,
}

export query read(user: User, db: State) -> Register {
  claim succeeds == (roles.with_rank(user.role) is not :waiting)
  claim if succeeds {
    drafting.is_draft_of(db.saved_investors(), result.next.draft)
  }

  claim if succeeds {
    every shown in result.held {
      db.saved_closing(shown.number) is some(saved)
        and (shown.date, shown.rows) == (saved.date, saved.rows)
        and shown.annulled?.at == saved.annulment?.stamp.at
        and shown.annulled?.reason == saved.annulment?.reason
    }
  }

  me = state.viewer(user)
  latest_standing = db.latest_standing_number(me)
  held = db.all_closings(me).map(((number, saved)) => HeldClosing {
    number,
    date: saved.date,
    by: account.name_of(db, saved.stamp.by),
    rows: saved.rows,
    annulled: saved.annulment.map(it => Annulled {
      by: account.name_of(db, it.stamp.by),
      at: it.stamp.at,
      reason: it.reason,
    }),
    may_annul: number == latest_standing and me.may(:annul_closing),
  })

  Register { next: upcoming(db, me), held, may_hold: me.may(:hold_closing) }
}

// The date that a closing has unless the admin changes it.
export query today(user: User, now: Now) -> time.Date {
  _ = state.viewer(user)
  fund_time.today(now)
}

const has_changed = "The draft changed after you opened it. Read it again."

// Returns the closing's number.
export mutation hold(edit db: State, edit tx: Tx, seen: Seen<Upcoming>, date: time.Date) -> Int {
  // `State.rules` says that a closing's rows are what it admits.
  claim if succeeds {
    (old db).saved_closing(result) is none
      and db.saved_closing(result) is some(held)
      and seen.value.number == result
      and seen.value.draft == :rows(held.rows)
      and held.date == date
      and any row in held.rows { row.after > row.before }
  }

  me = state.actor(tx)
  me.permit(:hold_closing)
  next = upcoming(db, me)
  rows = match next.draft {
    :rows(rows) => rows
    :held_up(holdups) => {
      reasons = holdups.map(it => "{it.name} needs {it.needs.label}.")
      fail calls.invalid("There's no draft to hold. {reasons.join(" ")}")
    }
  }

  seen.check_unchanged(next, message: has_changed)
  if not rows.any(row => row.added() > 0) { fail calls.invalid("This closing would add nothing.") }
  check_date(date, fund_time.today(tx.now), db.latest_standing_closing(me)?.date)
  db.hold(edit tx, date, rows)
}

fn check_date(date: time.Date, today: time.Date, latest_standing: time.Date?) {
  if date > today {
    fail calls.invalid("A closing can't be dated in the future.", field: "date")
  }

  if latest_standing is some(earliest) and date < earliest {
    fail calls.invalid(
      "A closing can't be dated before the last one, on {earliest}.",
      field: "date",
    )
  }

  if date.year < 2000 {
    fail calls.invalid("A closing can't be dated before 1 January 2000.", field: "date")
  }
}

// The number says all that the admin saw, since a closing's rows never change, and its number is
// never used again.
export mutation annul(edit db: State, edit tx: Tx, number: Int, reason: AnnulmentReason) {
  // `State.rules` says who may, which closing they may, and what it takes back.
  claim if succeeds {
    (old db).saved_closing(number) is some(was)
      and was.annulment is none
      and db.saved_closing(number)?.annulment?.reason == reason
      and every other: Int {
        other == number or db.saved_closing(other) == (old db).saved_closing(other)
      }
  }

  me = state.actor(tx)
  me.permit(:annul_closing)
  held = db.held_closing(me, number) else fail calls.not_found("There's no such closing.")
  if held.annulment is not none {
    fail calls.invalid("Closing {number} has already been annulled.")
  }

  latest_standing = db.latest_standing_number(me)
  if number != latest_standing {
    fail calls.invalid(
      "Closing {number} can't be annulled while a later one, closing {latest_standing}, stands."
    )
  }

  db.annul(edit tx, number, reason)
}
