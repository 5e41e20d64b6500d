// The draft of the next closing, over those that were held.
import ../../src/register
import ./admissions { Admissions, Holdups }
import ./layout { Shell }

view ClosingsScreen() at "/closings" in Shell {
  live book = await Server.register.read()

  <title>"Closings"</title>
  <header>
    <hgroup>
      <h1>"Closings"</h1>
      <p>"Each admits investors for what's usable that day, and tops up those who were trimmed."</p>
    </hgroup>
  </header>
  <section class="draft">
    <h2>"Draft of the next closing"</h2>
    match @book.draft {
      :rows(rows) => <Admissions admissions={rows} label="Draft" added="Added now"/>
      :held_up(holdups) => {
        <p class="alert warning">"There's no draft until every admitted investor counts again."</p>
        <Holdups holdups={holdups}/>
      }
    }
  </section>
}
