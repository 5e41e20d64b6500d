// The rules on admitted investors and their money. They're written apart from the refusals in
// src/admitted.stet, so that a slip in one doesn't pass the other.
part of state

fn admitted_rules(before: State, after: State, edit tx: Tx) {
  annuls = is_annulling(before, after)

  stay_admitted = after.investors.all_changes(before.investors, (_, was, now) => {
    admission_stands(was else return true, now else return true, annuls)
  })

  kept_admitted =
    tx.keeps_rule("an admitted investor stays in the fund, for no less", stay_admitted)
  proved require kept_admitted

  // With the rule on what a line tells, this lets nothing else change what's admitted.
  name_their_closing = after.history.all_changes(before.history, (_, _, line) => {
    match (line else return true).event {
      :admitted(number, _, _) => after.closings.has(number) and not before.closings.has(number)
      :annulled(number, _, _) => annuls and number == latest_standing_number(before.closings)
      else => true
    }
  })

  kept_admissions = tx.keeps_rule(
    "only a closing admits money, and only its annulment takes it back",
    name_their_closing,
  )
  proved require kept_admissions

  // The invariant below guards this. Here it's proved that no change has to be stopped by that,
  // though `annul` has its own test of the sum.
  if not tx.skips_proof {
    proved require if before.admissions_hold() { after.admissions_hold() }
  }
}

fn admitted_invariants(after: State, edit checks: saved_state.Checks) {
  checks.guard_rule(
    "what's admitted is within each investor's terms, and adds up to the admitted total",
    after.has_sound_admissions(),
  )
}

// Whether the admitted amounts are within their investors' terms, and add up to the total of the
// latest closing that stands.
pub spec fn State.admissions_hold(self) -> Bool {
  figures.is_admitted_total(@saved_investors(), @saved_admitted_total())
}

fn State.has_sound_admissions(self) -> Bool {
  claim result == @admissions_hold()

  (investors, total) = (@investors.all().values(), admitted_total(@closings))
  investors.sum(it => it.admitted) == total and investors.all(it => allows_admitted(it, total))
}

// Only an edit that takes back their signature moves an admitted investor anywhere but Signed.
fn admission_stands(was: Investor, now: Investor, is_annulment: Bool) -> Bool {
  (now.admitted >= was.admitted or is_annulment)
    and (now.admitted == 0
      or now.stage == was.stage
      or now.stage is :signed
      or (now.stage is :documents_out and now.terms != was.terms))
}

// Whether their terms allow what they're admitted for, in this admitted total. A limit's units are
// hundredths of a percent.
fn allows_admitted(investor: Investor, total: Int) -> Bool {
  investor.admitted <= investor.terms.amount.euros
    and investor.admitted * 10_000 <= (investor.terms.limit?.units else 10_000) * total
}
