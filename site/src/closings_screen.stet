// The draft of the next closing, over those that were held.
import calls
import icons { Icon }
import locale
import time
import ../../share/amount { euros }
import ../../share/reason { AnnulmentReason }
import ../../src/register { HeldClosing, Upcoming }
import ./admissions { Admissions, Holdups }
import ./layout { Field, FormDialog, Shell }

view ClosingsScreen() at "/closings" in Shell {
  live book = await Server.register.read()

  <title>"Closings"</title>
  <header>
    <hgroup>
      <h1>"Closings"</h1>
      <p>"Each admits investors for what's usable that day, and tops up those who were trimmed."</p>
    </hgroup>
  </header>
  <NextClosing next={@book.next} may_hold={@book.may_hold}/>
  for held in @book.held { <PastClosing held={held}/> }
}

view NextClosing(next: Upcoming, may_hold: Bool) {
  live decision = calls.deciding_on(next)
  var default_date: time.Date? = none  // The dialog is open while there is one.

  action hold(date: time.Date) {
    skip if running

    _ = await Server.register.hold(@decision.seen, date)
    @default_date = none
  }

  <section class="draft">
    <div class="row">
      <h2>"Draft of closing {next.number}"</h2>
      if may_hold and next.draft is :rows(_) {
        // The screen may have been open since yesterday, so this asks for the date afresh.
        <button class="primary end" on.click={@default_date = await Server.register.today()}>
          <Icon name={icons.book_check}/>"Hold this closing"
        </button>
      }
    </div>
    match next.draft {
      :rows(rows) => <Admissions admissions={rows} label="Draft" added="Added now"/>
      :held_up(holdups) => {
        <p class="alert warning">"There's no draft until every admitted investor counts again."</p>
        <Holdups holdups={holdups}/>
      }
    }
  </section>
  if @default_date is some(today) {
    <FormDialog label="Hold closing {next.number}" on.close={@default_date = none}>
      <h2>"Hold closing {next.number}"</h2>
      <form on.submit={hold(form)} data-never-store="">
        <p class="alert warning">
          "A closing is final unless an admin annuls it, which stays on record. "
          "It can't be changed, and those it admits can't be withdrawn while it stands."
        </p>
        if next.draft is :rows(rows) {
          <p>
            "It adds {euros(rows.sum(row => row.added()))}, "
            "for an admitted total of {euros(rows.sum(row => row.after))}."
          </p>
        }
        <Field label="Date of the closing" name="date" type="date" value="{today}" required/>
        <footer>
          <button type="button" on.click={@default_date = none}>"Cancel"</button>
          <button class="primary">"Hold it"</button>
        </footer>
      </form>
    </FormDialog>
  }
}

view PastClosing(held: HeldClosing) {
  var is_annulling = false

  <section class="held" class.annulled={held.annulled is not none}>
    <div class="row">
      <hgroup>
        <h2>
          "Closing {held.number}"
          if held.annulled is not none { " " <span class="badge danger">"Annulled"</span> }
        </h2>
        <p>"{locale.date(held.date)}, held by {held.by}"</p>
      </hgroup>
      <div class="row end">
        if held.may_annul {
          <button
            class="ghost"
            aria-label="Annul closing {held.number}"
            on.click={@is_annulling = true}
          >
            <Icon name={icons.ban}/>"Annul"
          </button>
        }
        <a
          class="button ghost"
          href="/closings/{held.number}/rows.csv"
          download=""
          aria-label="Download closing {held.number}"
        >
          <Icon name={icons.download}/>"Download"
        </a>
      </div>
    </div>
    if held.annulled is some(annulled) {
      <div class="verdict">
        <span class="status danger">
          "Annulled by {annulled.by} on {locale.date_time(annulled.at)}"
        </span>
        <blockquote>{annulled.reason}</blockquote>
      </div>
    }
    <Admissions admissions={held.rows} label="Closing {held.number}" added="Added"/>
  </section>

  // This stays open if another admin holds or annuls a closing, so that the refusal can say so.
  if @is_annulling {
    <AnnulDialog held={held} on.close={@is_annulling = false}/>
  }
}

view AnnulDialog(held: HeldClosing, on.close) {
  action annul(reason: AnnulmentReason) {
    skip if running

    await Server.register.annul(held.number, reason)
    await on.close()
  }

  <FormDialog label="Annul closing {held.number}" on.close={on.close()}>
    <h2>"Annul closing {held.number}"</h2>
    <form on.submit={annul(form)} data-never-store="">
      <p class="alert warning">
        "It stays on record as annulled, and can't be brought back. No terms or signatures change."
      </p>
      <p>
        "This takes back {euros(held.rows.sum(row => row.added()))}, "
        "and leaves {euros(held.rows.sum(row => row.before))} admitted."
      </p>
      <div>
        <label>"Reason" <textarea name="reason" rows="3" required autofocus></textarea></label>
      </div>
      <footer>
        <button type="button" on.click={on.close()}>"Cancel"</button>
        <button class="danger">"Annul it"</button>
      </footer>
    </form>
  </FormDialog>
}
