// An investor, as they're saved.
import time
import ../share/admission { Admitted }
import ../share/follow_up { FollowUp }
import ../share/needs { Needs }
import ../share/reason { Reason }
import ../share/stage { Stage }
import ../share/terms { Terms }

// Who made a decision, and when.
pub data Stamp { by: Text, at: Moment }

// What counsel has said about the terms as they now stand.
pub type Review = waiting | confirmed(Stamp) | sent_back(stamp: Stamp, reason: Reason)

pub data Investor {
  id: Text,
  terms: Terms,
  author_id: Text,  // whoever last wrote the terms
  manager_id: Text,
  review: Review = :waiting,
  stage: Stage = :in_talks,
  follow_up: FollowUp = FollowUp {},
  admitted: Admitted = 0,  // in euros, from the closings that stand, so an annulment lowers it
}

pub fn Investor.counts(self) -> Bool { @stage is :signed and @review is :confirmed(_) }

pub fn Investor.needs(self) -> Needs { needs_of(@stage is :signed, @review is :confirmed(_)) }

table needs_of(is_signed: Bool, is_confirmed: Bool) -> Needs {
  true  | true  => :nothing
  false | true  => :signature
  true  | false => :confirmation
  false | false => :both
}

pub fn Investor.is_admitted(self) -> Bool { @admitted > 0 }

pub fn Investor.is_overdue(self, today: time.Date) -> Bool {
  @stage is not :withdrawn and @follow_up.due is some(due) and due < today
}
