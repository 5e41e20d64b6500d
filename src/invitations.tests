// What becomes of an admin's invitations when they leave. Ada is the first admin, and Bo another.
import tasks
import test_tabs
import server/scenarios { TestClient, kill, start }
import ../share/roles { Role }
import ./account { joined, signed_in }
import ./main { play }
import ./people { accept_invitation, id_of, invited, send_invitation }

fn accepts(code: Str) -> Bool { accept_invitation(code) succeeds }

fn role_of(client: TestClient) -> Role { client.send(Server.account.me()).role }

fn listed(admin: TestClient) -> List<Text> {
  admin.send(Server.people.list()).map(it => copy it.name).sorted()
}

type Removal = disabling | demoting

fn set_is_admin(by: TestClient, id: Str, how: Removal, is_admin: Bool) {
  match how {
    :disabling => by.send(Server.people.set_disabled(id, not is_admin))
    :demoting => by.send(Server.people.set_role(id, if is_admin { :admin } else { :viewer }))
  }
}

test "an admin's open invitations go with them, and don't come back" with scenarios, test_tabs {
  how = each(Removal.disabling, Removal.demoting)
  play(() => {
    (ada, (bo, bo_id)) = (signed_in("admin"), invited("bo", :admin))
    dead_codes = [send_invitation(bo, "bea", :admin), send_invitation(bo, "vic", :viewer)]
    max_code = send_invitation(ada, "max", :manager)
    kill()
    start([])
    for is_admin in [false, true] {
      set_is_admin(ada, bo_id, how, is_admin)
      expect listed(ada) == ["Admin", "bo", "max"]
      expect not dead_codes.any(code => accepts(code))
    }

    people_screen = ada.open_tab("/people").screen()
    expect people_screen.contains("max@example.com") and not people_screen.contains("bea@")
    expect role_of(joined("bea")) is :waiting
    expect accepts(max_code) and role_of(signed_in("max")) is :manager
  })
}

test "an invitation stays if it was accepted, or another admin sent it again" with scenarios {
  role = each(Role.viewer, Role.admin)
  play(() => {
    (ada, (bo, bo_id)) = (signed_in("admin"), invited("bo", :admin))
    first_code = send_invitation(bo, "bea", role)
    expect accepts(send_invitation(bo, "cy", role))
    newer_code = send_invitation(ada, "bea", role)
    ada.send(Server.people.set_disabled(bo_id, true))
    expect role_of(signed_in("cy")) == role
    expect not accepts(first_code)
    expect accepts(newer_code) and role_of(signed_in("bea")) == role
  })
}

test "changing an invitation's role doesn't change whose it is" with scenarios {
  play(() => {
    (ada, (bo, bo_id)) = (signed_in("admin"), invited("bo", :admin))
    vic_code = send_invitation(ada, "vic", :viewer)
    bo.send(Server.people.set_role(id_of(bo, "vic"), :manager))
    bea_code = send_invitation(bo, "bea", :admin)
    ada.send(Server.people.set_role(id_of(ada, "bea"), :viewer))
    ada.send(Server.people.set_disabled(bo_id, true))
    expect accepts(vic_code) and role_of(signed_in("vic")) is :manager
    expect listed(ada) == ["Admin", "bo", "vic"] and not accepts(bea_code)
  })
}

test "an invitation that races its sender's removal doesn't outlast it" with scenarios {
  how = each(Removal.disabling, Removal.demoting)
  play(() => {
    (ada, (bo, bo_id)) = (signed_in("admin"), invited("bo", :admin))
    code = send_invitation(bo, "bea", :admin)
    (_, is_accepted, _) = simulate(
      only: [],
      () => tasks.all(
        () => bo.send(Server.people.invite("cy", "cy@example.com", :admin)) succeeds,
        () => accepts(code),
        () => set_is_admin(ada, bo_id, how, false),
      ),
    )

    expect not accepts(code)
    expect listed(ada) == if is_accepted { ["Admin", "bea", "bo"] } else { ["Admin", "bo"] }
  })
}

// ## Against a plain list

// Ada stays an admin, and does all but the inviting.
type Sender = ada | bo | cy
type Guest = gil | hal

type Deed =
  | invite(Sender, Guest, Role)
  | accept(Guest)
  | withdraw(Guest)
  | suspend(Guest)
  | set_disabled(Sender, Bool)
  | set_role(Sender, Role)

type Deeds = List<Deed> where it.size <= 10

data Account { id: Text, role: Role = :admin, is_disabled: Bool = false }
data Offer { sender: Sender, role: Role, code: Text, is_suspended: Bool = false }

fn Account.is_admin(self) -> Bool { @role is :admin and not @is_disabled }

test "a link works just while its last sender has been an admin ever since" (deeds: Deeds)
    with scenarios {
  set_time_limit(5m)
  play(() => {
    ada = signed_in("admin")
    ids = [id_of(ada, "admin"), invited("bo", :admin).1, invited("cy", :admin).1]
    var clients = [copy ada, signed_in("bo"), signed_in("cy")]
    var accounts = ids.map(id => Account { id })
    var open = Map<Guest, Offer>(), accepted = Map<Guest, Role>(), codes = List<Text>()
    opening: List<Deed> = [:invite(:bo, :gil, :admin), :invite(:cy, :hal, :viewer)]
    for deed in opening + deeds + [:accept(:gil), :accept(:hal)] {
      match deed {
        :invite(sender, guest, role) => {
          if not accounts[Int(sender)].is_admin() or accepted.has(guest) { continue }
          if open.get(guest)?.is_suspended == true { continue }
          open[guest] = Offer {
            sender,
            role,
            code: send_invitation(clients[Int(sender)], guest.name, role),
          }

          codes.push(open[guest].code)
        }
        :accept(guest) => {
          if open.get(guest)?.is_suspended != false { continue }
          offer = open.swap_remove(guest) else panic("it's open")
          expect accepts(offer.code)
          accepted[guest] = offer.role
        }
        :withdraw(guest) => if open.swap_remove(guest) is not none {
          ada.send(Server.people.withdraw(id_of(ada, guest.name)))
        }
        :suspend(guest) => if edit open.get(guest) is some(offer) {
          ada.send(Server.people.set_disabled(id_of(ada, guest.name), true))
          offer.is_suspended = true
        }
        :set_disabled(:ada, _) | :set_role(:ada, _) => continue
        :set_disabled(sender, is_disabled) => {
          ada.send(Server.people.set_disabled(ids[Int(sender)], is_disabled))
          accounts[Int(sender)].is_disabled = is_disabled
          if not is_disabled { clients[Int(sender)] = signed_in(sender.name) }
        }
        :set_role(sender, role) => {
          ada.send(Server.people.set_role(ids[Int(sender)], role))
          accounts[Int(sender)].role = role
        }
      }

      open.retain((_, offer) => accounts[Int(offer.sender)].is_admin())
      everyone = ada.send(Server.people.list())
      for guest in Guest.all {
        shown = everyone.first_where(it => it.name == guest.name)
        expect (shown?.is_invited == true) == open.has(guest)
        expect shown?.role
          == if open.has(guest) { open.get(guest)?.role } else { accepted.get(guest) }
      }
    }

    expect not codes.any(code => accepts(code))
  })
}
