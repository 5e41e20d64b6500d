// What becomes of an admin's invitations when they leave. Ada is the first admin, and Bo another.
import tasks
import test_tabs
import server/scenarios { TestClient, anonymous, checkpoint, kill, start }
import ../share/roles { Role }
import ./account { joined, mailed_code, signed_in }
import ./main { play }
import ./people { id_of, invited }
import ./reset

// Returns the code in their link.
fn invite(admin: TestClient, name: Str, role: Role) -> Text {
  since = checkpoint()
  admin.send(Server.people.invite(name, "{name}@example.com", role))
  mailed_code(name, since)
}

fn accepts(code: Str) -> Bool {
  anonymous().send(Server.reset.set_password(code, "a-password")) succeeds
}

fn role_of(client: TestClient) -> Role { client.send(Server.account.me()).role }

fn listed(admin: TestClient) -> List<Text> {
  admin.send(Server.people.list()).map(it => copy it.name).sorted()
}

type Removal = disabling | demoting

fn set_is_admin(by: TestClient, id: Str, how: Removal, is_admin: Bool) {
  match how {
    :disabling => by.send(Server.people.set_disabled(id, not is_admin))
    :demoting => by.send(Server.people.set_role(id, if is_admin { :admin } else { :viewer }))
  }
}

test "an admin's open invitations go with them, and don't come back" with scenarios, test_tabs {
  how = each(Removal.disabling, Removal.demoting)
  play(() => {
    (ada, (bo, bo_id)) = (signed_in("admin"), invited("bo", :admin))
    dead_codes = [invite(bo, "bea", :admin), invite(bo, "vic", :viewer)]
    max_code = invite(ada, "max", :manager)
    kill()
    start([])
    for is_admin in [false, true] {
      set_is_admin(ada, bo_id, how, is_admin)
      expect listed(ada) == ["Admin", "bo", "max"]
      expect not dead_codes.any(code => accepts(code))
    }

    people_screen = ada.open_tab("/people").screen()
    expect people_screen.contains("max@example.com") and not people_screen.contains("bea@")
    expect role_of(joined("bea")) is :waiting
    expect accepts(max_code) and role_of(signed_in("max")) is :manager
  })
}

test "an invitation stays if it was accepted, or another admin sent it again" with scenarios {
  role = each(Role.viewer, Role.admin)
  play(() => {
    (ada, (bo, bo_id)) = (signed_in("admin"), invited("bo", :admin))
    first_code = invite(bo, "bea", role)
    expect accepts(invite(bo, "cy", role))
    newer_code = invite(ada, "bea", role)
    ada.send(Server.people.set_disabled(bo_id, true))
    expect role_of(signed_in("cy")) == role
    expect not accepts(first_code)
    expect accepts(newer_code) and role_of(signed_in("bea")) == role
  })
}

test "an invitation that races its sender's removal doesn't outlast it" with scenarios {
  how = each(Removal.disabling, Removal.demoting)
  play(() => {
    (ada, (bo, bo_id)) = (signed_in("admin"), invited("bo", :admin))
    code = invite(bo, "bea", :admin)
    (_, is_accepted, _) = simulate(
      only: [],
      () => tasks.all(
        () => bo.send(Server.people.invite("cy", "cy@example.com", :admin)) succeeds,
        () => accepts(code),
        () => set_is_admin(ada, bo_id, how, false),
      ),
    )

    expect not accepts(code)
    expect listed(ada) == if is_accepted { ["Admin", "bea", "bo"] } else { ["Admin", "bo"] }
  })
}
