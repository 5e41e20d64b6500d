// Counsel's desk: all the terms that aren't confirmed. The rest of the team can see how it stands.
import ../../share/amount { euros }
import ../../src/review { Pending }
import ./badges { StageBadge }
import ./layout { Shell }
import ./terms_card { TermsCard }

view ReviewScreen() at "/review" in Shell {
  live queue = await Server.review.queue()

  <title>"Legal review"</title>
  <header>
    <hgroup>
      <h1>"Legal review"</h1>
      <p>
        "Terms count only once counsel has confirmed them. Investors who have signed come first."
      </p>
    </hgroup>
  </header>
  <section class="waiting">
    <h2>"With counsel"</h2>
    <PendingList items={@queue.waiting} empty="No terms are waiting for counsel."/>
  </section>
  <section class="sent-back">
    <h2>"Sent back to their managers"</h2>
    <PendingList items={@queue.sent_back} empty="No terms have been sent back."/>
  </section>
}

view PendingList(items: List<Pending>, empty: Str) {
  if items.is_empty() { <p class="empty">{empty}</p> }
  <div class="pending">
    for item in items key item.matter.submission.id {
      submission = item.matter.submission
      <article class="card stack">
        <div>
          <h3><a href="/investors/{submission.id}">{submission.terms.name}</a></h3>
          <p class="row stake">
            <StageBadge stage={item.stage}/>
            <span>
              if item.stage is :signed { "Confirming adds " } else { "Once signed, they'd add " }
              <b>{euros(item.gain)}</b>
              " to the total."
            </span>
          </p>
        </div>
        <TermsCard matter={item.matter}/>
      </article>
    }
  </div>
}
