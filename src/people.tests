import tasks
import test_tabs { css, wait }
import server/scenarios { TestClient, anonymous, checkpoint }
import ../share/roles { Role }
import ./account { Me, joined, mailed_code, signed_in }
import ./main { play }
import ./people
import ./reset

// Returns the code in their link.
pub fn send_invitation(admin: TestClient, name: Str, role: Role) -> Text {
  since = checkpoint()
  admin.send(Server.people.invite(name, "{name}@example.com", role))
  mailed_code(name, since)
}

pub fn accept_invitation(code: Str) {
  anonymous().send(Server.reset.set_password(code, "a-password"))
}

// Returns someone whom the admin has invited, and their account's id.
pub fn invited(name: Str, role: Role = :waiting) -> (TestClient, Text) {
  admin = signed_in("admin")
  accept_invitation(send_invitation(admin, name, role))
  (signed_in(name), id_of(admin, name))
}

pub fn id_of(admin: TestClient, name: Str) -> Text {
  everyone = admin.send(Server.people.list())
  copy (everyone.first_where(it => it.email == "{name}@example.com") else panic("not listed")).id
}

test "an admin invites someone as an admin, demotes them, and disables them"
    with scenarios, test_tabs {
  play(() => {
    (office, since) = (signed_in("admin").open_tab("/account"), checkpoint())
    office.click("People")
    office.click("Invite someone")
    office.type("Their name", "ann")
    office.type("Their email", "ann@example.com")
    office.click(css("input[value=admin]"))
    office.click("Invite")
    accept_invitation(mailed_code("ann", since))

    ann = signed_in("ann")
    expect ann.send(Server.people.list()).size == 2
    office.click("Access for ann@example.com")
    office.click("Viewer")
    expect ann.send(Server.people.list()) fails e and e.kind is :forbidden
    office.click("Access for ann@example.com")
    office.click("Disable account")
    expect ann.send(Server.people.list()) fails e and e.kind is :signed_out
  })
}

test "withdrawing an invitation ends its link, and frees its address" with scenarios, test_tabs {
  play(() => {
    admin = signed_in("admin")
    code = send_invitation(admin, "ann", :counsel)
    office = admin.open_tab("/people")
    expect office.is_visible("Invited")
    office.click("Access for ann@example.com")
    office.click("Withdraw invitation")
    expect office.count(css(".people > li")) == 1
    expect admin.send(Server.people.list()).map(it => it.email) == ["admin@example.com"]
    expect accept_invitation(code) fails e and e.kind is :invalid

    // Whoever joins with that address doesn't get the role that was offered.
    expect joined("ann").send(Server.account.me()) == Me { name: "ann", role: :waiting }
  })
}

test "an invitation that has been accepted can't be withdrawn" with scenarios {
  play(() => {
    (ann, ann_id) = invited("ann", :counsel)
    expect signed_in("admin").post_call(Server.people.withdraw(ann_id)).status() == 409
    expect ann.send(Server.account.me()) == Me { name: "ann", role: :counsel }
  })
}

test "if a withdrawal races the acceptance, just one of them happens" with scenarios {
  play(() => {
    admin = signed_in("admin")
    (code, id) = (send_invitation(admin, "ann", :counsel), id_of(admin, "ann"))
    (is_withdrawn, is_accepted) = simulate(
      only: [],
      () => tasks.all(
        () => admin.send(Server.people.withdraw(id)) succeeds,
        () => accept_invitation(code) succeeds,
      ),
    )

    expect is_withdrawn != is_accepted
    signing_in = Server.account.sign_in("ann@example.com", "a-password")
    expect (anonymous().send(signing_in) succeeds) == is_accepted
    expect admin.send(Server.people.list()).any(it => it.name == "ann") == is_accepted
  })
}

test "only an admin can invite people, withdraw that, give roles or disable accounts"
    with scenarios {
  play(() => {
    ((_, bo_id), admin) = (invited("bo"), signed_in("admin"))
    _ = send_invitation(admin, "di", :viewer)
    di_id = id_of(admin, "di")
    for role in [Role.waiting, :viewer, :manager, :counsel] {
      (client, id) = invited(role.name, role)
      expect send_invitation(client, "cy", :viewer) fails e and e.kind is :forbidden
      expect client.send(Server.people.withdraw(di_id)) fails e and e.kind is :forbidden
      expect client.send(Server.people.set_role(id, :admin)) fails e and e.kind is :forbidden
      expect client.send(Server.people.set_disabled(bo_id, true)) fails e and e.kind is :forbidden
    }
  })
}

test "an admin can disable another, even the first, but not themselves" with scenarios {
  play(() => {
    ((ann, ann_id), first) = (invited("ann", :admin), signed_in("admin"))
    ann.send(Server.people.set_disabled(id_of(ann, "admin"), true))
    expect first.send(Server.people.list()) fails e and e.kind is :signed_out
    expect ann.send(Server.people.set_disabled(ann_id, true)) fails e and e.kind is :forbidden
  })
}

test "if two admins remove each other at once, one of them is left" with scenarios {
  play(() => {
    ((ann, ann_id), first) = (invited("ann", :admin), signed_in("admin"))
    first_id = id_of(ann, "admin")
    (ann_won, first_won) = simulate(
      only: [],
      () => tasks.all(
        () => ann.send(Server.people.set_role(first_id, :viewer)) succeeds,
        () => first.send(Server.people.set_disabled(ann_id, true)) succeeds,
      ),
    )

    expect ann_won != first_won
    expect (ann.send(Server.people.list()) succeeds) == ann_won
    expect (first.send(Server.people.list()) succeeds) == first_won
  })
}

test "someone who joins sees nothing until an admin gives them a role" with scenarios, test_tabs {
  play(() => {
    tab = joined("ann").open_tab("/")
    expect tab.is_visible("An admin has yet to give you access to the fund.")
    office = signed_in("admin").open_tab("/people")
    office.click("Access for ann@example.com")
    office.click("Legal counsel")
    wait(5s)
    tab.reload()
    expect tab.is_visible("Usable today") and not tab.is_visible("People")
  })
}
