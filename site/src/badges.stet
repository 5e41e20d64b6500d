// The small labels that say where an investor stands.
import locale
import ../../share/follow_up { FollowUp }
import ../../share/stage { Stage }
import ../../src/review { Verdict }

pub view StageBadge(stage: Stage) {
  <span class="badge" class.primary={stage is :signed}>{stage.label}</span>
}

pub table verdict_label(verdict: Verdict) -> Str {
  :waiting         => "Unconfirmed"
  :confirmed(_)    => "Confirmed"
  :sent_back(_, _) => "Sent back"
}

pub view VerdictBadge(verdict: Verdict) {
  tone: Literal = match verdict {
    :waiting => "warning"
    :confirmed(_) => "success"
    :sent_back(_, _) => "danger"
  }

  <span class="status {tone}">{verdict_label(verdict)}</span>
}

pub view DueDate(follow_up: FollowUp, is_overdue: Bool) {
  if follow_up.due is some(due) {
    <small class="under" class.danger={is_overdue}>
      if is_overdue { "Overdue: {locale.date(due)}" } else { "Due {locale.date(due)}" }
    </small>
  }
}
