// How a saved investor may change. `State.rules` holds every change to these, whichever mutation
// made it. They're written apart from access.stet's tests, so that a slip in one doesn't pass the
// other. `was` is none for an investor who is being added.
import ../share/roles { Role }
import ./investor { Investor }

// All but the review is the business of the investor's own manager, or an admin.
pub fn is_managed_by(user_id: Str, role: Role, was: Investor?, now: Investor) -> Bool {
  previous = was else return role is :manager | :admin and now.manager_id == user_id
  role is :admin
    or (role is :manager and previous.manager_id == user_id)
    or now == Investor { ..previous, review: now.review }
}

pub fn edit_removes_confirmation(user_id: Str, was: Investor?, now: Investor) -> Bool {
  if was is some(previous) and previous.terms == now.terms {
    now.author_id == previous.author_id
  } else {
    now.review is :waiting and now.author_id == user_id
  }
}

pub fn is_reviewed_by(user_id: Str, role: Role, was: Investor?, now: Investor) -> Bool {
  if was?.review == now.review { return true }
  match now.review {
    :waiting => was?.terms != now.terms
    :confirmed(stamp) => role is :counsel and stamp.by == user_id and now.author_id != user_id
    :sent_back(stamp, _) => role is :counsel and stamp.by == user_id
  }
}
