// What the screens share.
import avatar { Avatar }
import icons { Icon }
import router
import widgets/dialog
import widgets/toasts
import ../../src/account
import ../../src/review
import ./sign_in { SignInAgain }

// Goes around every screen.
pub view Layout(children: view()) {
  <title>"How Much Can Really Close"</title>
  if Server.session_ended { <SignInAgain/> }

  // An invisible screen keeps its typing and its scroll position.
  <div class.signed-out={Server.session_ended}>children()</div>

  // The last title wins, and the screen's may be private.
  if Server.session_ended { <title>"Sign in again"</title> }
}

// Goes around the screens that need no account.
pub view Doorway(children: view()) {
  <div class="doorway">
    <aside>
      <Icon name={icons.scale}/>
      <p class="name">"How much can really close?"</p>
      <p>
        "Investors promise an amount, on condition that they hold no more than a share of the fund. See what's left once every limit holds, and whose signature would release more."
      </p>
    </aside>
    <main class="stack">children()</main>
  </div>
}

// Goes around the screens of someone who is signed in.
pub view Shell(children: view()) in Layout {
  live me = await Server.account.me()

  task live { await Server.follow_changes() }

  <div class="shell side">
    <header>
      <a class="brand" href="/"><Icon name={icons.scale}/>"Really Close"</a>
      <nav aria-label="Main">
        <a href="/" aria-current={mark_if_in("")}><Icon name={icons.gauge}/>"Overview"</a>
        <a href="/investors" aria-current={mark_if_in("investors")}>
          <Icon name={icons.landmark}/>"Investors"
        </a>
        <a href="/review" aria-current={mark_if_in("review")}>
          <Icon name={icons.stamp}/>
          "Review"
          if @me.role is not :waiting { <ToDoBadge/> }
        </a>
        <a href="/closings" aria-current={mark_if_in("closings")}>
          <Icon name={icons.book_check}/>"Closings"
        </a>
        <a href="/what-if" aria-current={mark_if_in("what-if")}>
          <Icon name={icons.flask_conical}/>"What if"
        </a>
        <a href="/activity" aria-current={mark_if_in("activity")}>
          <Icon name={icons.history}/>"Activity"
        </a>
        if @me.role is :admin {
          <a href="/people" aria-current={mark_if_in("people")}>
            <Icon name={icons.users}/>
            "People"
          </a>
        }
      </nav>
      <div class="row me">
        <a href="/account" aria-label="Your account">
          <Avatar name={@me.name}/>
          <span class="wide-only">{@me.name}<small>{@me.role.label}</small></span>
        </a>
        <button class="ghost icon" aria-label="Sign out" on.click={Server.sign_out("/")}>
          <Icon name={icons.log_out}/>
        </button>
      </div>
    </header>
    <main class="flow">children()</main>
  </div>
  <dialog.ConfirmDialog/>
  <toasts.ToastList/>
}

view ToDoBadge() {
  live to_do = Server.review.to_do()

  if @to_do is some(count) and count > 0 { <span class="badge to-do">"{count}"</span> }
}

fn mark_if_in(section: Str) -> Literal? {
  if (router.segments().first() else "") == section { "page" } else { none }
}

// An input and its label. If what's typed is refused, Stet puts the reason after the label, inside
// the div.
pub view Field(label: Str, ...input) {<div><label>{label} <input .../></label></div>}

// Escape closes this. A click outside doesn't, as it may be a slip, and would lose what was typed.
pub view FormDialog(label: Str, on.close, children: view()) {
  <dialog.AlertDialog role="dialog" aria-label={label} class="form-dialog" on.close={on.close()}>
    children()
  </dialog.AlertDialog>
}
