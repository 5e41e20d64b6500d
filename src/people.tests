import test_tabs { css, wait }
import server/scenarios { TestClient, anonymous, checkpoint }
import ../share/roles { Role }
import ./account { joined, mailed_code, signed_in }
import ./main { play }
import ./people
import ./reset

// Returns someone whom the admin has invited, and their account's id.
pub fn invited(name: Str, role: Role = :waiting) -> (TestClient, Text) {
  (admin, since) = (signed_in("admin"), checkpoint())
  admin.send(Server.people.invite(name, "{name}@example.com", role))
  anonymous().send(Server.reset.set_password(mailed_code(name, since), "a-password"))
  (signed_in(name), id_of(admin, name))
}

fn id_of(admin: TestClient, name: Str) -> Text {
  everyone = admin.send(Server.people.list())
  copy (everyone.first_where(it => it.email == "{name}@example.com") else panic("not listed")).id
}

test "an admin invites someone as an admin, demotes them, and disables them"
    with scenarios, test_tabs {
  play(() => {
    (office, since) = (signed_in("admin").open_tab("/account"), checkpoint())
    office.click("People")
    office.click("Invite someone")
    office.type("Their name", "ann")
    office.type("Their email", "ann@example.com")
    office.click(css("input[value=admin]"))
    office.click("Invite")
    anonymous().send(Server.reset.set_password(mailed_code("ann", since), "a-password"))

    ann = signed_in("ann")
    expect ann.send(Server.people.list()).size == 2
    office.click("Access for ann@example.com")
    office.click("Viewer")
    expect ann.send(Server.people.list()) fails e and e.kind is :forbidden
    office.click("Access for ann@example.com")
    office.click("Disable account")
    expect ann.send(Server.people.list()) fails e and e.kind is :signed_out
  })
}

test "only an admin can invite people, give roles or disable accounts" with scenarios {
  play(() => {
    (_, bo_id) = invited("bo")
    for role in [Role.waiting, :viewer, :manager, :counsel] {
      (client, id) = invited(role.name, role)
      inviting = Server.people.invite("cy", "cy@example.com", :viewer)
      expect client.send(inviting) fails e and e.kind is :forbidden
      expect client.send(Server.people.set_role(id, :admin)) fails e and e.kind is :forbidden
      expect client.send(Server.people.set_disabled(bo_id, true)) fails e and e.kind is :forbidden
    }
  })
}

test "an admin can disable another, even the first, but not themselves" with scenarios {
  play(() => {
    ((ann, ann_id), first) = (invited("ann", :admin), signed_in("admin"))
    ann.send(Server.people.set_disabled(id_of(ann, "admin"), true))
    expect first.send(Server.people.list()) fails e and e.kind is :signed_out
    expect ann.send(Server.people.set_disabled(ann_id, true)) fails e and e.kind is :forbidden
  })
}

test "someone who joins sees nothing until an admin gives them a role" with scenarios, test_tabs {
  play(() => {
    tab = joined("ann").open_tab("/")
    expect tab.is_visible("An admin has yet to give you access to the fund.")
    office = signed_in("admin").open_tab("/people")
    office.click("Access for ann@example.com")
    office.click("Legal counsel")
    wait(5s)
    tab.reload()
    expect tab.is_visible("Usable today") and not tab.is_visible("People")
  })
}
