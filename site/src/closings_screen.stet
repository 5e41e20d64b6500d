// The draft of the next closing, over those that were held.
import calls
import icons { Icon }
import locale
import time
import ../../share/amount { euros }
import ../../src/drafting { Draft }
import ../../src/register { HeldClosing }
import ./admissions { Admissions, Holdups }
import ./layout { Field, FormDialog, Shell }

view ClosingsScreen() at "/closings" in Shell {
  live book = await Server.register.read()

  <title>"Closings"</title>
  <header>
    <hgroup>
      <h1>"Closings"</h1>
      <p>"Each admits investors for what's usable that day, and tops up those who were trimmed."</p>
    </hgroup>
  </header>
  <NextClosing draft={@book.draft} number={@book.held.size + 1} may_hold={@book.may_hold}/>
  for held in @book.held { <PastClosing held={held}/> }
}

view NextClosing(draft: Draft, number: Int, may_hold: Bool) {
  live decision = calls.deciding_on(draft)
  var default_date: time.Date? = none  // The dialog is open while there is one.

  action hold(date: time.Date) {
    skip if running

    _ = await Server.register.hold(@decision.seen, date)
    @default_date = none
  }

  <section class="draft">
    <div class="row">
      <h2>"Draft of closing {number}"</h2>
      if may_hold and draft is :rows(_) {
        // The screen may have been open since yesterday, so this asks for the date afresh.
        <button class="primary end" on.click={@default_date = await Server.register.today()}>
          <Icon name={icons.book_check}/>"Hold this closing"
        </button>
      }
    </div>
    match draft {
      :rows(rows) => <Admissions admissions={rows} label="Draft" added="Added now"/>
      :held_up(holdups) => {
        <p class="alert warning">"There's no draft until every admitted investor counts again."</p>
        <Holdups holdups={holdups}/>
      }
    }
  </section>
  if @default_date is some(today) {
    <FormDialog label="Hold closing {number}" on.close={@default_date = none}>
      <h2>"Hold closing {number}"</h2>
      <form on.submit={hold(form)} data-never-store="">
        <p class="alert warning">
          "A closing is final. It can't be changed or undone, and those it admits can't be withdrawn."
        </p>
        if draft is :rows(rows) {
          <p>
            "It adds {euros(rows.sum(row => row.added()))}, "
            "for an admitted total of {euros(rows.sum(row => row.after))}."
          </p>
        }
        <Field label="Date of the closing" name="date" type="date" value="{today}" required/>
        <footer>
          <button type="button" on.click={@default_date = none}>"Cancel"</button>
          <button class="primary">"Hold it"</button>
        </footer>
      </form>
    </FormDialog>
  }
}

view PastClosing(held: HeldClosing) {
  <section class="held">
    <div class="row">
      <hgroup>
        <h2>"Closing {held.number}"</h2>
        <p>"{locale.date(held.date)}, held by {held.by}"</p>
      </hgroup>
      <a
        class="button ghost end"
        href="/closings/{held.number}/rows.csv"
        download=""
        aria-label="Download closing {held.number}"
      >
        <Icon name={icons.download}/>"Download"
      </a>
    </div>
    <Admissions admissions={held.rows} label="Closing {held.number}" added="Added"/>
  </section>
}
