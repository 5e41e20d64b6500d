// The first screen: what can close today, and whose signature would release the most.
import icons { Icon }
import locale
import ../../share/amount { euros }
import ../../share/terms { limit_text }
import ../../src/overview { AdmittedSoFar, Candidate, Overview }
import ./admissions { Holdups }
import ./bars { Bar, Key, Segment, percent_of }
import ./allocation_parts { AllocationTable, Rounds, WhyZero }
import ./fund_form { FundDialog }
import ./layout { Shell }

view OverviewScreen() at "/" in Shell {
  live overview = await Server.overview.read()
  var is_setting_fund = false

  <title>"Overview"</title>
  <header>
    <h1>{@overview.fund.name}</h1>
    if @overview.may_set_fund {
      <button class="ghost" on.click={@is_setting_fund = true}>
        <Icon name={icons.pencil}/>"Name and target"
      </button>
    }
  </header>
  if @is_setting_fund {
    <FundDialog fund={@overview.fund} on.close={@is_setting_fund = false}/>
  }
  <Headline overview={@overview}/>
  if @overview.has_investors { <Details overview={@overview}/> } else { <FirstSteps/> }
}

view FirstSteps() {
  <section>
    <h2>"How a promise comes to count"</h2>
    <ol class="rounds">
      <li>
        "A relationship manager records it, with its percentage limit, under "
        <a href="/investors">"Investors"</a> "."
      </li>
      <li>"Legal counsel confirms its terms, under " <a href="/review">"Review"</a> "."</li>
      <li>"The manager records the signature."</li>
      <li>"It counts, trimmed to whatever its limit allows of the final total."</li>
    </ol>
  </section>
}

view Details(overview: Overview) {
  <Figures overview={overview}/>
  <WhyZero allocation={overview.today.allocation}/>
  <section>
    <hgroup>
      <h2>"One more signature"</h2>
      <p>"Each of these has confirmed terms. The figures are for that signature alone."</p>
    </hgroup>
    <Candidates candidates={overview.candidates}/>
  </section>
  <section>
    <hgroup>
      <h2>"Who counts"</h2>
      <p>"Investors who have signed, on terms that counsel has confirmed."</p>
    </hgroup>
    <AllocationTable allocation={overview.today.allocation}/>
  </section>
  if not overview.today.rounds.is_empty() {
    <section>
      <h2>"How the trimming went"</h2>
      <Rounds explained={overview.today}/>
    </section>
  }
}

view Headline(overview: Overview) {
  live usable = overview.today.allocation.total
  live promised = overview.today.promised
  live target = overview.fund.target?.euros
  live scale = max(@promised, @target else 0)

  <div class="headline">
    <div class="totals">
      <div>
        <h2>"Usable today"</h2>
        <p class="total">{euros(@usable)}</p>
        <p class="of">"of {euros(@promised)} signed on confirmed terms"</p>
      </div>
      if overview.admitted is some(admitted) { <AdmittedTotal admitted={admitted}/> }
    </div>
    <Bar>
      <Segment kind="usable" amount={@usable} scale={@scale}/>
      <Segment kind="trimmed" amount={@promised - @usable} scale={@scale}/>
      if @target is some(target) {
        <i class="target" style.inset-inline-start="{percent_of(target, @scale)}%"></i>
      }
    </Bar>
    <p class="row">
      <Key kind="usable">"Usable"</Key>
      <Key kind="trimmed">"Trimmed"</Key>
      if @target is some(target) { <Key kind="target">{distance(@usable, target)}</Key> }
    </p>
  </div>
}

view AdmittedTotal(admitted: AdmittedSoFar) {
  <div class="admitted">
    <h2>"Admitted"</h2>
    <p class="total">{euros(admitted.total)}</p>
    match admitted.next {
      :adds(added) => <p>
        "The " <a href="/closings">"next closing"</a> " would add {euros(added)}"
      </p>
      :held_up(holdups) => {
        <p>"The " <a href="/closings">"next closing"</a> " is held up:"</p>
        <Holdups holdups={holdups}/>
      }
    }
  </div>
}

fn distance(usable: Int, target: Int) -> Text {
  if usable >= target { return "The target of {euros(target)} is met" }
  "{euros(target - usable)} short of the {euros(target)} target"
}

view Figures(overview: Overview) {
  live signed_unconfirmed = overview.signed_unconfirmed

  <dl class="stats">
    <div>
      <dt>"Trimmed by limits"</dt>
      <dd>{euros(overview.today.promised - overview.today.allocation.total)}</dd>
      if overview.today.shortfall > 0 {
        <dd>"{euros(overview.today.shortfall)} more with no limit would release it all"</dd>
      }
    </div>
    <div>
      <dt>"Signed, but not confirmed"</dt>
      <dd>{euros(@signed_unconfirmed.sum(promise => promise.euros))}</dd>
      if not @signed_unconfirmed.is_empty() {
        <dd class="names">
          "Not counted: {locale.list(@signed_unconfirmed.map(promise => copy promise.name))}"
        </dd>
      }
    </div>
    <div>
      <dt>"Usable if all confirmed investors sign"</dt>
      <dd>{euros(overview.total_if_all_sign)}</dd>
      <dd>"{overview.candidates.size.with_noun("signature", "signatures")} to go"</dd>
    </div>
  </dl>
}

const shown_at_first = 5

view Candidates(candidates: List<Candidate>) {
  var shows_all = false
  live largest = candidates.map(it => it.preview.own + it.preview.released).max() else 0

  if candidates.is_empty() {
    <p class="empty">
      "Nobody is ready to sign. An investor appears here once counsel has confirmed their terms."
    </p>
  }
  <ol class="candidates">
    for i, candidate in candidates key candidate.promise.id {
      if @shows_all or i < shown_at_first { <CandidateRow candidate={candidate} scale={@largest}/> }
    }
  </ol>
  if candidates.size > shown_at_first and not @shows_all {
    <button class="link" on.click={@shows_all = true}>"Show all {candidates.size}"</button>
  }
}

view CandidateRow(candidate: Candidate, scale: Int) {
  live promise = candidate.promise
  live preview = candidate.preview

  <li>
    <div>
      <a href="/investors/{@promise.id}">{@promise.name}</a>
      <small>
        "{euros(@promise.euros)} · {limit_text(@promise.limit)} · {candidate.stage.label} · {candidate.manager}"
      </small>
      <Bar>
        <Segment kind="released" amount={@preview.released} scale={scale}/>
        <Segment kind="usable" amount={@preview.own} scale={scale}/>
      </Bar>
    </div>
    <dl>
      <div>
        <dt><Key kind="released">"Releases"</Key></dt>
        <dd class="success">{euros(@preview.released)}</dd>
      </div>
      <div><dt><Key kind="usable">"Brings"</Key></dt><dd>{euros(@preview.own)}</dd></div>
      <div><dt>"New total"</dt><dd>{euros(@preview.total)}</dd></div>
    </dl>
  </li>
}
