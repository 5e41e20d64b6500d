// The rules on holding a closing, and on annulling one.
part of state

fn closing_rules(before: State, after: State, edit tx: Tx) {
  are_final = after.closings.all_changes(before.closings, (_, was, now) => {
    held = now else return false
    was is none or (held.annulment is not none and was == Held { ..held, annulment: none })
  })

  kept_closings =
    tx.keeps_rule("a held closing is never altered, except to annul it once", are_final)
  proved require kept_closings

  by_admin = after.closings.all_changes(before.closings, (_, was, now) => {
    was is not none or is_stamp_of_admin((now else return true).stamp, tx)
  })

  kept_admin = tx.keeps_rule("only an admin holds a closing, in their own name", by_admin)
  proved require kept_admin

  are_in_order = after.closings.all_changes(before.closings, (number, was, _) => {
    was is not none or number == before.closings.size() + 1
  })

  kept_order = tx.keeps_rule("a closing takes the next number", are_in_order)
  proved require kept_order

  are_dated = after.closings.all_changes(before.closings, (_, was, now) => {
    if was is not none { return true }
    date = (now else return true).date
    latest_standing = before.closings.get(latest_standing_number(before.closings))
    date.year >= 2000
      and (if latest_standing is some(earlier) { earlier.date <= date } else { true })
      and date <= fund_time.today(tx.now)
  })

  kept_dates = tx.keeps_rule(
    "a closing isn't dated before 2000, before the latest that stands, or after today",
    are_dated,
  )
  proved require kept_dates

  // A closing's rows are the draft of that moment, and say what everyone is then admitted for.
  if not tx.skips_proof {
    proved require every number: Int {
      if before.admissions_hold()
          and before.closings.row(number) is none
          and after.closings.row(number) is some(held) {
        figures.is_draft(before.saved_investors(), held.total, held.rows)
          and figures.admits_usable(before.saved_investors(), held.total, after.saved_investors())
      }
    }
  }
}

fn annulment_rules(before: State, after: State, edit tx: Tx) {
  annul_the_latest = after.closings.all_changes(before.closings, (number, was, now) => {
    annulment = (now else return true).annulment else return true
    was is not none
      and number == latest_standing_number(before.closings)
      and is_stamp_of_admin(annulment.stamp, tx)
  })

  kept_annulments = tx.keeps_rule(
    "only an admin annuls a closing, in their own name, and only the latest that stands",
    annul_the_latest,
  )
  proved require kept_annulments

  are_brief = after.closings.all_changes(before.closings, (_, _, now) => {
    ((now else return true).annulment else return true).reason.char_count() <= 1_000
  })

  kept_reasons = tx.keeps_rule("an annulment's reason has at most 1,000 characters", are_brief)
  proved require kept_reasons

  // This isn't among the invariants, since an earlier release's annulment may have broken it.
  kept_agreed = tx.keeps_rule(
    "an annulment leaves nobody over their agreed limit",
    not is_annulling(before, after) or after.is_within_agreed_limits(),
  )
  proved require kept_agreed

  // An annulment takes back all of its closing, and changes nothing else about anyone.
  if not tx.skips_proof {
    proved require every number: Int {
      if before.closings.row(number) is some(held)
          and held.annulment is none
          and after.closings.row(number)?.annulment is not none {
        figures.are_taken_back(before.saved_investors(), held.rows, after.saved_investors())
      }
    }
  }
}

// Whether an admin makes the change, and the stamp has their name and its time.
fn is_stamp_of_admin(stamp: Stamp, tx: Tx) -> Bool {
  roles.with_rank(tx.role) is :admin and stamp == Stamp { by: tx.user_id, at: tx.now }
}

// Whether the change annuls the closing that was the latest to stand.
fn is_annulling(before: State, after: State) -> Bool {
  number = latest_standing_number(before.closings)
  is_annulled(after.closings, number) and not is_annulled(before.closings, number)
}

fn State.is_within_agreed_limits(self) -> Bool {
  total = admitted_total(@closings)
  @investors.all().values().all(it => {
    limit = @agreed_limit(it.id) else return true
    it.admitted * 10_000 <= limit.units * total
  })
}
