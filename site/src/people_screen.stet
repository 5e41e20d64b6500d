// The admins' list of accounts. For anyone else the query is refused, and they get the error page.
import avatar { Avatar }
import icons { Icon }
import widgets/menus
import widgets/toasts
import ../../share/roles { Role }
import ../../src/people { Person }
import ./layout { Field, FormDialog, Shell }

table duties(role: Role) -> Str {
  :waiting => "Sees nothing about the fund."
  :viewer  => "Sees everything, and changes nothing."
  :manager => "Records promises, and follows their own investors to signature."
  :counsel => "Confirms terms or sends them back, but can't edit them."
  :admin   => "Can change any investor, and demote or disable anyone else. Can't confirm terms."
}

view PeopleScreen() at "/people" in Shell {
  live everyone = await Server.people.list()
  var is_inviting = false

  <title>"People"</title>
  <header>
    <hgroup>
      <h1>"People"</h1>
      <p>
        "Anyone can create an account, so check their email address before you give them a role."
      </p>
    </hgroup>
    <button class="primary" on.click={@is_inviting = true}>
      <Icon name={icons.user_plus}/>"Invite someone"
    </button>
  </header>
  if @is_inviting { <InviteDialog on.close={@is_inviting = false}/> }
  <ul class="list people">
    for person in @everyone { <PersonRow person={person}/> }
  </ul>
}

view PersonRow(person: Person) {
  <li tabindex="-1">
    <Avatar name={person.name}/>
    <div>{person.name}<small>{person.email}</small></div>
    if person.is_invited { <span class="badge">"Invited"</span> }
    if person.is_disabled { <span class="badge danger">"Disabled"</span> }
    if person.may_change {
      <AccessMenu person={person}/>
    } else {
      <span class="muted">"{person.role.label} (you)"</span>
    }
  </li>
}

view AccessMenu(person: Person) {
  <menus.Menu aria-label="Access for {person.email}">
    view label() {
      <span class.warning={person.role is :waiting}>{person.role.label}</span>
      <Icon name={icons.chevron_down}/>
    }
    for role in Role.all {
      <menus.RadioItem
        checked={role == person.role}
        on.click={Server.people.set_role(person.id, role)}
      >
        {role.label}
      </menus.RadioItem>
    }
    <hr/>
    <menus.MenuItem on.click={Server.people.set_disabled(person.id, not person.is_disabled)}>
      if person.is_disabled { "Enable account" } else { "Disable account" }
    </menus.MenuItem>
    if person.is_invited {
      <menus.MenuItem on.click={Server.people.withdraw(person.id)}>
        "Withdraw invitation"
      </menus.MenuItem>
    }
  </menus.Menu>
}

view InviteDialog(on.close) {
  <FormDialog label="Invitation" on.close={on.close()}>
    <h2>"Invite someone"</h2>
    <form
      on.submit={
        await Server.people.invite(form)
        toasts.show("Their invitation is on its way.", kind: :success)
        on.close()
      }
    >
      <Field label="Their name" name="name" required autofocus autocomplete="off"/>
      <Field label="Their email" name="email" type="email" required autocomplete="off"/>
      <fieldset name="role" class="stack">
        <legend>"Their role"</legend>
        for role in Role.all if role is not :waiting {
          <label class="choice">
            <input type="radio" name="role" value={role} aria-label={role.label} required/>
            <span>{role.label}<small class="under">{duties(role)}</small></span>
          </label>
        }
      </fieldset>
      <footer>
        <button type="button" on.click={on.close()}>"Cancel"</button>
        <button class="primary">"Invite"</button>
      </footer>
    </form>
  </FormDialog>
}
