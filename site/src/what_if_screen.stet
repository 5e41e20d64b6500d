// Trying out other allocations: several signatures at once, an investor dropping out, or a new one.
import calls
import locale
import ../../share/amount { Amount, euros }
import ../../share/terms { Limit, limit_text }
import ../../src/what_if { Choice, Newcomer, Outcome }
import ./bars { Bar, Segment }
import ./allocation_parts { AllocationTable, Rounds, WhyZero }
import ./layout { Field, Shell }

view WhatIfScreen() at "/what-if" in Shell {
  live choices = await Server.what_if.choices()

  // Only the boxes that have been touched are kept, so the rest follow what the team does
  // meanwhile.
  var ticks = Map<Text, Bool>()
  var newcomer: Newcomer? = none
  live chosen = @choices.filter(choice => @ticks.get(choice.promise.id) else choice.counts)
  live ids = @chosen.map(choice => copy choice.promise.id)
  live latest = Server.what_if.outcome(@ids, @newcomer)
  live shown = calls.keep_previous(@latest)

  fn tick_all(with_unconfirmed: Bool) {
    @ticks = Map.of(@choices, it => (copy it.promise.id, with_unconfirmed or it.is_confirmed))
  }

  <title>"What if"</title>
  <header>
    <hgroup>
      <h1>"What if"</h1>
      <p>"Choose who's in, and see what would close. Nothing here is saved."</p>
    </hgroup>
  </header>
  <div class="what-if">
    <div class="card stack">
      <NewcomerFields on.enter={@newcomer = value}/>
      <h2>"Who's in"</h2>
      <div class="row">
        <button class="small" on.click={@ticks = Map()}>"As today"</button>
        <button class="small" on.click={tick_all(false)}>"All confirmed"</button>
        <button class="small" on.click={tick_all(true)}>"Everyone"</button>
      </div>
      if @choices.is_empty() { <p class="muted">"There are no investors yet."</p> }
      <div class="choices stack">
        for choice in @choices key choice.promise.id {
          <ChoiceBox
            choice={choice}
            is_in={@ids.has(choice.promise.id)}
            on.tick={@ticks[choice.promise.id] = value}
          />
        }
      </div>
    </div>
    if @shown.value is some(outcome) {
      <div class="outcome stack" class.stale={@shown.is_stale}>
        <Result outcome={outcome} unconfirmed={@chosen.filter(choice => not choice.is_confirmed)}/>
      </div>
    }
  </div>
}

view ChoiceBox(choice: Choice, is_in: Bool, on.tick: Bool) {
  live promise = choice.promise

  <label class="choice">
    <input type="checkbox" aria-label={@promise.name} checked={is_in} on.change={on.tick(checked)}/>
    <span>
      {@promise.name}
      <small class="under">
        "{euros(@promise.euros)} · {limit_text(@promise.limit)} · "
        if choice.counts {
          "Counts"
        } else if choice.is_confirmed {
          "Not signed"
        } else {
          <span class="warning">"Unconfirmed"</span>
        }
      </small>
    </span>
  </label>
}

view NewcomerFields(on.enter: Newcomer?) {
  var amount_text = ""
  var limit_typed = ""

  fn enter() { on.enter(read_newcomer(@amount_text, @limit_typed)) }

  <h2>"Someone new"</h2>
  <div class="pair">
    <Field label="Amount (€)" placeholder="20m" value={edit @amount_text} on.input={enter()}/>
    <Field
      label="Limit (%)"
      placeholder="None"
      inputmode="decimal"
      value={edit @limit_typed}
      on.input={enter()}
    />
  </div>
  if not @amount_text.is_blank() and read_newcomer(@amount_text, @limit_typed) is none {
    <small class="danger">
      "They're left out until the amount is like 20m, and any limit like 12.5."
    </small>
  }
}

// A limit that can't be read mustn't be taken for no limit.
fn read_newcomer(amount_text: Str, limit_typed: Str) -> Newcomer? {
  promised = try Amount.read(amount_text)
  if limit_typed.is_blank() { return Newcomer { amount: promised, limit: none } }
  Newcomer { amount: promised, limit: try Limit.of(try terms.Percent.read(limit_typed.trim())) }
}

view Result(outcome: Outcome, unconfirmed: List<Choice>) {
  live usable = outcome.imagined.allocation.total
  live promised = outcome.imagined.promised

  <div class="headline imagined">
    <div>
      <h2>"Would be usable"</h2>
      <p class="total">{euros(@usable)}</p>
      <p class="of">
        "of {euros(@promised)} promised, and {comparison(@usable, outcome.total_today)}"
      </p>
    </div>
    <Bar>
      <Segment kind="usable" amount={@usable} scale={@promised}/>
      <Segment kind="trimmed" amount={@promised - @usable} scale={@promised}/>
    </Bar>
  </div>
  if not unconfirmed.is_empty() {
    <p class="alert">
      "This assumes that counsel confirms the terms of {locale.list(unconfirmed.map(it => copy it.promise.name))}."
    </p>
  }
  <WhyZero allocation={outcome.imagined.allocation}/>
  <AllocationTable allocation={outcome.imagined.allocation}/>
  if not outcome.imagined.rounds.is_empty() { <Rounds explained={outcome.imagined}/> }
}

fn comparison(total: Int, today: Int) -> Text {
  if total == today { return "the same as today" }
  "{euros((total - today).abs())} {if total > today { "more" } else { "less" }} than today"
}
