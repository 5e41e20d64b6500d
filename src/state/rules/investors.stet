// The rules on who may change an investor, and what an edit undoes. They're written apart from
// access.stet's tests, so that a slip in one doesn't pass the other.
part of state

fn investor_rules(before: State, after: State, edit tx: Tx) {
  role = roles.with_rank(tx.role)

  are_kept = after.investors.all_changes(before.investors, (_, _, now) => now is not none)
  kept_rows = tx.keeps_rule("no investor is deleted", are_kept)
  proved require kept_rows

  by_manager = after.investors.all_changes(before.investors, (_, was, now) => {
    is_managed_by(tx.user_id, role, was, now else return true)
  })

  kept_manager = tx.keeps_rule("only their manager or an admin changes an investor", by_manager)
  proved require kept_manager

  edits_unconfirm = after.investors.all_changes(before.investors, (_, was, now) => {
    edit_removes_confirmation(tx.user_id, was, now else return true)
  })

  kept_edits = tx.keeps_rule("new terms wait for counsel, in their author's name", edits_unconfirm)
  proved require kept_edits

  are_signed_for = after.investors.all_changes(before.investors, (_, was, now) => {
    signature_keeps_its_terms(was, now else return true)
  })

  kept_signatures = tx.keeps_rule("no signature outlives its name, amount or limit", are_signed_for)
  proved require kept_signatures

  by_counsel = after.investors.all_changes(before.investors, (_, was, now) => {
    is_reviewed_by(tx.user_id, role, was, now else return true)
  })

  kept_counsel = tx.keeps_rule("only counsel reviews terms, and never their own", by_counsel)
  proved require kept_counsel
}

fn investor_invariants(before: State, after: State, edit checks: saved_state.Checks) {
  // A proof doesn't know that a start counts every row as changed, so a start also walks them.
  has_own_id = after.investors.all_changes(before.investors, (id, _, now) => {
    (now else return true).id == id
  })

  checks.guard_rule(
    "an investor is saved under their own id",
    has_own_id and (before.investors.size() > 0 or after.has_own_ids()),
  )
}

pub spec fn State.is_valid(self) -> Bool {
  every id: Text {
    if @investors.row(id) is some(investor) { investor.id == id }
  }
}

fn State.has_own_ids(self) -> Bool {
  claim if result { @is_valid() }

  @investors.all().to_list().all(((id, investor)) => investor.id == id)
}

// ## One investor's change, where `was` is none if they're being added

// All but the review is the business of the investor's own manager, or an admin.
fn is_managed_by(user_id: Str, role: Role, was: Investor?, now: Investor) -> Bool {
  previous = was else return role is :manager | :admin and now.manager_id == user_id
  role is :admin
    or (role is :manager and previous.manager_id == user_id)
    or now == Investor { ..previous, review: now.review }
}

fn edit_removes_confirmation(user_id: Str, was: Investor?, now: Investor) -> Bool {
  if was is some(previous) and previous.terms == now.terms {
    now.author_id == previous.author_id
  } else {
    now.review is :waiting and now.author_id == user_id
  }
}

// Whoever is signed after a change had that very name, amount and limit before it. Only the wording
// is let off, so a signature also covers any field that Terms gets later.
fn signature_keeps_its_terms(was: Investor?, now: Investor) -> Bool {
  now.stage is not :signed
    or (was is some(previous)
      and now.terms == Terms { ..previous.terms, wording: now.terms.wording })
}

fn is_reviewed_by(user_id: Str, role: Role, was: Investor?, now: Investor) -> Bool {
  if was?.review == now.review { return true }
  match now.review {
    :waiting => was?.terms != now.terms
    :confirmed(stamp) => role is :counsel and stamp.by == user_id and now.author_id != user_id
    :sent_back(stamp, _) => role is :counsel and stamp.by == user_id
  }
}
