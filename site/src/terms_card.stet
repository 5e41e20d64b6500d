// An investor's terms, what counsel has said about them, and counsel's two buttons.
import calls
import icons { Icon }
import locale
import extra/diff_view
import extra/prose_diff
import widgets/dialog
import ../../share/amount { euros }
import ../../share/reason { Reason }
import ../../share/terms { Terms, limit_text, summary }
import ../../src/review { Decision, Matter, Objection, Verdict }
import ./badges { VerdictBadge }
import ./layout { FormDialog }

// `children` are any other buttons.
pub view TermsCard(matter: Matter, children: view()) {
  live submission = matter.submission
  live name = @submission.terms.name
  live decision = calls.deciding_on(@submission)
  var is_sending_back = false

  // Asking first also keeps a double click from confirming the next card in the queue.
  action confirm() {
    skip if running

    shown = copy @submission.terms
    question = "Confirm the terms of {shown.name}?"
    if not await dialog.confirm(
      question,
      detail: "They promise {summary(shown)}.",
      accept: "Yes, confirm",
    ) {
      return
    }

    await Server.review.confirm(@decision.seen)
  }

  action send_back(reason: Reason) {
    skip if running

    await Server.review.send_back(@decision.seen, reason)
    @is_sending_back = false
  }

  <TermsList now={@submission.terms} was={matter.last_confirmed}/>
  <VerdictLine verdict={@submission.verdict} author={matter.author}/>
  if @submission.verdict is :waiting and matter.objection is some(objection) {
    <EarlierObjection objection={objection}/>
  }
  <div class="row">
    if matter.may_confirm {
      <button
        class.primary={@submission.verdict is :waiting}
        aria-label="Confirm the terms of {@name}"
        on.click={confirm()}
      >
        <Icon name={icons.check}/>
        "Confirm terms"
      </button>
    }
    if matter.may_send_back {
      <button aria-label="Send back the terms of {@name}" on.click={@is_sending_back = true}>
        "Send back"
      </button>
    }
    children()
  </div>
  if @is_sending_back {
    <FormDialog label="Send back" on.close={@is_sending_back = false}>
      <h2>"Send back the terms of {@name}"</h2>
      <form on.submit={send_back(form)}>
        if @submission.verdict is :confirmed(_) {
          <p class="alert warning">
            "This takes back the confirmation, so their money won't count."
          </p>
        }
        if matter.is_admitted {
          <p class="alert warning">
            "They stay admitted, and this holds up the next closing until they count again."
          </p>
        }
        <div>
          <label>
            "What has to change?" <textarea name="reason" rows="3" required autofocus></textarea>
          </label>
        </div>
        <footer>
          <button type="button" on.click={@is_sending_back = false}>"Cancel"</button>
          <button class="primary">"Send to the manager"</button>
        </footer>
      </form>
    </FormDialog>
  }
}

// Shows the terms, and strikes out whatever was different in `was`.
view TermsList(now: Terms, was: Terms?) {
  live earlier = was else now

  <dl class="terms">
    if @earlier.name != now.name {
      <Term label="Legal name" now={now.name} was={@earlier.name} class="long"/>
    }
    <Term
      label="Promised"
      now={euros(now.amount.euros)}
      was={euros(@earlier.amount.euros)}
      class="promised"
    />
    <Term label="Limit" now={limit_text(now.limit)} was={limit_text(@earlier.limit)}/>
    if not (now.wording.is_blank() and @earlier.wording.is_blank()) {
      <Wording now={now.wording} was={@earlier.wording}/>
    }
  </dl>
}

view Term(label: Str, now: Str, was: Str, ...div) {
  <div ...>
    <dt>{label}</dt>
    <dd>{now}</dd>
    if was != now { <dd class="was">"Last confirmed as " <del>{was}</del></dd> }
  </div>
}

view Wording(now: Str, was: Str) {
  <div class="long">
    if was == now {
      <dt>"Wording"</dt>
      <dd>{now}</dd>
    } else {
      <dt>"Wording, against what was last confirmed"</dt>
      <dd><WordingChange was={was} now={now}/></dd>
    }
  </div>
}

// One changed word is easy to miss in a long clause, so this marks it.
pub view WordingChange(was: Str, now: Str) {
  <diff_view.Prose
    before={prose_diff.from_text(was)}
    after={prose_diff.from_text(now)}
    whole_text={true}
  />
}

view VerdictLine(verdict: Verdict, author: Str) {
  <div class="verdict">
    <VerdictBadge verdict={verdict}/>
    match verdict {
      :waiting => <span class="muted">"Written by {author}. These terms don't count yet."</span>
      :confirmed(decided) => <span class="muted">{by_and_when(decided)}</span>
      :sent_back(decided, reason) => {
        <span class="muted">{by_and_when(decided)}</span>
        <blockquote>{reason}</blockquote>
      }
    }
  </div>
}

// Terms that were sent back only wait for counsel again once they've been edited.
view EarlierObjection(objection: Objection) {
  <div class="verdict">
    <span class="status danger">"Sent back before the last edit"</span>
    <span class="muted">{by_and_when(objection.decision)}</span>
    <blockquote>{objection.reason}</blockquote>
  </div>
}

fn by_and_when(decided: Decision) -> Text { "by {decided.by} on {locale.moment_date(decided.at)}" }
