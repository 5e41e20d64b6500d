// A history, told in sentences.
import avatar { Avatar }
import locale
import ../../share/amount { euros }
import ../../share/event { Event }
import ../../share/follow_up { FollowUp }
import ../../share/terms { Terms, limit_text, summary }
import ../../src/history { Happening }
import ./terms_card { WordingChange }

// With `names_investors`, each line also links to the investor that it's about.
pub view Timeline(happenings: List<Happening>, names_investors: Bool = false) {
  <ol class="timeline">
    for happening in happenings {
      <li>
        <Avatar name={happening.by}/>
        <div>
          if names_investors {
            <a href="/investors/{happening.investor_id}">{happening.investor}</a>
          }
          <p class="told">"{happening.by} {sentence(happening.event)}"</p>
          if quotation(happening) is some(quoted) { <blockquote>{quoted}</blockquote> }
          if happening.event is :edited(was, now) | :edited_and_unsigned(was, now)
              and was.wording != now.wording {
            <blockquote><WordingChange was={was.wording} now={now.wording}/></blockquote>
          }
          <small class="under">{locale.date_time(happening.at)}</small>
        </div>
        <TotalChange before={happening.total_before} after={happening.total_after}/>
      </li>
    }
  </ol>
}

view TotalChange(before: Int, after: Int) {
  if after != before {
    <p class="change">
      if after > before {
        <b class="success">"+ {euros(after - before)}"</b>
      } else {
        <b class="danger">"− {euros(before - after)}"</b>
      }
      <small class="under">"to {euros(after)} usable"</small>
    </p>
  }
}

fn sentence(happened: Event) -> Text {
  match happened {
    :added(promised) => "recorded a promise of {summary(promised)}."
    :edited(was, now) => "changed {locale.list(differences(was, now))}."
    :edited_and_unsigned(was, now) =>
      "changed {locale.list(differences(was, now))}, which took back their signature."
    :confirmed(promised) => "confirmed {summary(promised)}."
    :sent_back(_) => "sent the terms back."
    :moved(:signed) => "recorded their signature."
    :moved(stage) => "moved them to {stage.label}."
    :planned(plan) => plan_sentence(plan)
    :handed_over(manager) => "handed them over to {manager}."
    :noted(_) => "wrote a note."
    :admitted(number, added, now) =>
      "held closing {number}, which added {euros(added)}. They're now admitted for {euros(now)}."
    :annulled(number, taken_back, now) => "annulled closing {number}, which took back {euros(taken_back)}. They're now admitted for {euros(now)}."
  }
}

fn quotation(happening: Happening) -> Text? {
  match happening.event {
    :sent_back(said) | :noted(said) => copy said
    :added(promised) | :confirmed(promised) if not promised.wording.is_blank() =>
      copy promised.wording
    :annulled(_, _, _) => copy happening.annulment_reason
    else => none
  }
}

fn differences(was: Terms, now: Terms) -> List<Text> {
  var found = List<Text>()
  if was.name != now.name { found.push("the name from {was.name} to {now.name}") }
  if was.amount != now.amount {
    found.push("the amount from {euros(was.amount.euros)} to {euros(now.amount.euros)}")
  }

  if was.limit != now.limit {
    found.push("the limit from {limit_text(was.limit)} to {limit_text(now.limit)}".lower_ascii())
  }

  if was.wording != now.wording { found.push("the wording") }
  found
}

fn plan_sentence(plan: FollowUp) -> Text {
  var told: Text = match (plan.next_step.is_blank(), plan.due) {
    (false, _) => "planned “{plan.next_step}”"
    (true, some(_)) => "planned a follow-up"
    (true, none) => "planned no next step"
  }

  if plan.due is some(due) { told += " for {locale.date(due)}" }
  if not plan.contact.is_blank() { told += ", with {plan.contact} as the contact" }
  "{told}."
}

pub view NoteForm(investor_id: Text) {
  <form
    class="note-form"
    on.submit={
      await Server.history.add_note(investor_id, form)
      form.reset()
    }
  >
    <div>
      <textarea
        name="note"
        aria-label="Note"
        rows="1"
        placeholder="Write a note for the team"
        required
      ></textarea>
    </div>
    <button>"Add note"</button>
  </form>
}
