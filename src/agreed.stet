// An investor's agreed terms are those that they had when they were last both signed and confirmed.
// An edit overwrites those, so they're read from the investor's history, which also has them for
// data that an earlier release saved.
import ../share/event { Event }
import ../share/terms { Terms }
import ./figures
import ./investor { Investor }
import ./state

// Returns none if they've never counted.
pub fn terms_in(oldest_first: [Event]) -> Terms? {
  var so_far = SoFar {}
  for event in oldest_first { so_far = so_far.after(event) }
  so_far.agreed
}

// What a history has told, up to some line. `confirmed` is none unless the terms are confirmed
// then.
pub data SoFar { confirmed: Terms? = none, is_signed: Bool = false, agreed: Terms? = none }

fn SoFar.after(self, event: Event) -> SoFar {
  var next = copy self
  match event {
    :confirmed(terms) => next.confirmed = terms
    :edited(_, _) | :sent_back(_) => next.confirmed = none
    :edited_and_unsigned(_, _) => (next.confirmed, next.is_signed) = (none, false)
    :moved(stage) => next.is_signed = stage is :signed
    :added(_) | :planned(_) | :handed_over(_) | :noted(_) => {}
    :admitted(_, _, _) | :annulled(_, _, _) => {}
  }

  if next.is_signed and next.confirmed is not none { next.agreed = next.confirmed }
  next
}

// `investor` is none before their first line.
spec fn SoFar.describes(self, investor: Investor?) -> Bool {
  if investor is some(it) {
    @is_signed == (it.stage is :signed)
      and (if it.review is :confirmed(_) { @confirmed == it.terms } else { @confirmed is none })
      and (if figures.counts(it) { @agreed == it.terms })
  } else {
    self == SoFar {}
  }
}

// An annulment's check and the store's rule both rest on this reading, so it has a claim of its
// own. After any true line, it has the investor's terms if they count, and otherwise what it had.
pub proof fn follows_each_line(so_far: SoFar, event: Event, was: Investor?, now: Investor) {
  require so_far.describes(was) and state.is_told_by(event, was, now)
  require was is not none or now.review is :waiting
  claim so_far.after(event).describes(now)
  claim figures.counts(now) or so_far.after(event).agreed == so_far.agreed
}
