// Everything that the team has done, newest first.
import ../../src/history
import ./layout { Shell }
import ./timeline { Timeline }

view ActivityScreen(before: Text? = none) at "/activity" in Shell {
  live page = await Server.history.of_fund(before)

  <title>"Activity"</title>
  <header>
    <hgroup>
      <h1>"Activity"</h1>
      <p>"Who did what, and what it did to the usable total. Nobody can alter this record."</p>
    </hgroup>
  </header>
  if @page.happenings.is_empty() { <p class="empty">"Nothing has happened yet."</p> }
  <Timeline happenings={@page.happenings} names_investors={true}/>
  <nav class="row" aria-label="Pages">
    if before is not none { <a href="/activity">"Newest"</a> }
    if @page.next is some(next) { <a href="/activity?before={next}" class="end">"Older"</a> }
  </nav>
}
