// How a saved investor may change. `State.rules` holds every change to these, whichever mutation
// made it. They're written apart from access.stet's tests, so that a slip in one doesn't pass the
// other. `was` is none for an investor who is being added.
import ../share/event { Event }
import ../share/follow_up { FollowUp }
import ../share/roles { Role }
import ../share/terms { Terms }
import ./investor { Investor }

// All but the review is the business of the investor's own manager, or an admin.
pub fn is_managed_by(user_id: Str, role: Role, was: Investor?, now: Investor) -> Bool {
  previous = was else return role is :manager | :admin and now.manager_id == user_id
  role is :admin
    or (role is :manager and previous.manager_id == user_id)
    or now == Investor { ..previous, review: now.review }
}

pub fn edit_removes_confirmation(user_id: Str, was: Investor?, now: Investor) -> Bool {
  if was is some(previous) and previous.terms == now.terms {
    now.author_id == previous.author_id
  } else {
    now.review is :waiting and now.author_id == user_id
  }
}

// Whoever is signed after a change had that very name, amount and limit before it. Only the wording
// is let off, so a signature also covers any field that Terms gets later.
pub fn signature_keeps_its_terms(was: Investor?, now: Investor) -> Bool {
  now.stage is not :signed
    or (was is some(previous)
      and now.terms == Terms { ..previous.terms, wording: now.terms.wording })
}

// Only an edit that takes back their signature moves an admitted investor anywhere but Signed.
pub fn admission_stands(was: Investor, now: Investor, is_annulling: Bool) -> Bool {
  (now.admitted >= was.admitted or is_annulling)
    and (now.admitted == 0
      or now.stage == was.stage
      or now.stage is :signed
      or (now.stage is :documents_out and now.terms != was.terms))
}

// Whether their terms allow what they're admitted for, in this admitted total. A limit's units are
// hundredths of a percent.
pub fn allows_admitted(investor: Investor, total: Int) -> Bool {
  investor.admitted <= investor.terms.amount.euros
    and investor.admitted * 10_000 <= (investor.terms.limit?.units else 10_000) * total
}

pub fn is_reviewed_by(user_id: Str, role: Role, was: Investor?, now: Investor) -> Bool {
  if was?.review == now.review { return true }
  match now.review {
    :waiting => was?.terms != now.terms
    :confirmed(stamp) => role is :counsel and stamp.by == user_id and now.author_id != user_id
    :sent_back(stamp, _) => role is :counsel and stamp.by == user_id
  }
}

// Whether the event tells what happened to the investor, and all of it. An investor doesn't have
// their manager's name, so `State.rules` tests the one in a handover.
pub fn is_told_by(event: Event, was: Investor?, now: Investor) -> Bool {
  previous = was
    else return event == :added(now.terms)
      and now.stage is :in_talks
      and now.follow_up == FollowUp {}
      and now.admitted == 0

  match event {
    :added(_) => false
    :edited(old_terms, terms) => old_terms == previous.terms
      and terms != old_terms
      and now == Investor { ..previous, terms, author_id: now.author_id, review: :waiting }
    :edited_and_unsigned(old_terms, terms) => old_terms == previous.terms
      and previous.stage is :signed
      and terms != Terms { ..old_terms, wording: terms.wording }
      and now == Investor {
        ..previous,
        terms,
        author_id: now.author_id,
        review: :waiting,
        stage: :documents_out,
      }
    :confirmed(terms) => terms == now.terms
      and now.review is :confirmed(_)
      and previous.review is not :confirmed(_)
      and now == Investor { ..previous, review: now.review }
    :sent_back(reason) => now.review is :sent_back(_, given)
      and given == reason
      and now == Investor { ..previous, review: now.review }
    :moved(stage) => stage != previous.stage and now == Investor { ..previous, stage }
    :planned(follow_up) => follow_up != previous.follow_up
      and now == Investor { ..previous, follow_up }
    :handed_over(_) => now.manager_id != previous.manager_id
      and now == Investor { ..previous, manager_id: now.manager_id }
    :noted(_) => now == previous
    :admitted(_, added, admitted) => added > 0
      and added == admitted - previous.admitted
      and previous.stage is :signed
      and previous.review is :confirmed(_)
      and now == Investor { ..previous, admitted }
    :annulled(_, taken_back, admitted) => taken_back > 0
      and taken_back == previous.admitted - admitted
      and now == Investor { ..previous, admitted }
  }
}
