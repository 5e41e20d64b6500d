import calls { Edit, Seen }
import server/access_test { Customer }
import server/request_search
import server/scenarios { anonymous }
import server/two_worlds
import ./account { joined, signed_in }
import ./main { play }
import ./people { id_of, invited, send_invitation }
import ./team {
  add_signed, assignment_of, confirm_terms, counsel, hold_closing, march, move_to, next_closing,
  send_terms_back, terms_of,
}
import ./pipeline
import ./register
import ./overview

// This fails if a user can see or change what's another's, or use what's only for admins. It finds
// each export by itself. What the team is meant to share is listed here.
test "each route keeps users apart" with scenarios {
  set_time_limit(5m)
  access_test.run(play_after_a_closing, set_up_users, [
    :shared("/_calls/account/join"),
    :shared("/_calls/reset/*"),
    :shared("/_calls/pipeline/list"),
    :shared("/_calls/pipeline/add"),
    :shared("/_calls/pipeline/managers"),
    :shared_input("/_calls/pipeline/hand_over", "manager_id"),
    :shared("/_calls/overview/read"),
    :shared("/_calls/dossier/open"),
    :shared("/_calls/review/queue"),
    :shared("/_calls/register/read"),
    :shared("/_calls/what_if/*"),
    :shared("GET /investors.csv"),
    :shared("GET /closings/:number/rows.csv"),
    :shared("/_calls/history/*"),
  ])
}

// The test above lets a `:shared` route send anything. This one plays a scene twice, changing only
// a secret, and fails if any route then sends an outsider something different.
test "only an admin can tell what a member's email address is" with scenarios {
  set_time_limit(5m)
  two_worlds.run(play, worlds => {
    (admin, (bo, _)) = (signed_in("admin"), invited("bo", :counsel))
    _ = worlds.secretly_either(
      owner: admin,
      outsiders: [bo, anonymous()],
      () => admin.post_call(Server.people.invite("Ann", "ann@example.com", :viewer)),
      () => admin.post_call(Server.people.invite("Ann", "amy@example.com", :viewer)),
    )
    terms = terms_of("Alder", 9)
    _ = bo.post_call(Server.pipeline.edit_terms("some-id", Edit.of(terms, terms)))
    _ = bo.post_call(Server.register.hold(Seen.of(next_closing(bo)), march(1)))
  })
}

test "nobody outside the team can tell what's been promised, or by whom" with scenarios {
  set_time_limit(5m)
  two_worlds.run(play, worlds => {
    (mia, stranger) = (invited("mia", :manager).0, joined("stranger"))
    id = add_signed(mia, counsel(), terms_of("Alder", 9))
    hold_closing(signed_in("admin"))
    draft = next_closing(mia)
    _ = worlds.secretly_either(
      owner: mia,
      outsiders: [copy stranger, anonymous()],
      () => mia.post_call(Server.pipeline.add(terms_of("Birch", 40, 25))),
      () => mia.post_call(Server.pipeline.add(terms_of("Cedar", 30))),
    )

    _ = stranger.post_call(Server.pipeline.hand_over(Seen.of(assignment_of(mia, id)), "someone"))
    fund = mia.send(Server.overview.read()).fund
    _ = stranger.post_call(Server.overview.set_fund(Edit.of(fund, fund)))
    _ = stranger.post_call(Server.register.hold(Seen.of(draft), march(1)))
    _ = stranger.post_call(Server.register.annul(1, "A slip"))

    // A name that's taken would give an investor away.
    _ = stranger.post_call(Server.pipeline.add(terms_of("Birch", 1)))
    _ = stranger.post_call(
      Server.pipeline.edit_terms(id, Edit.of(terms_of("Alder", 9), terms_of("Birch", 9)))
    )
  })
}

test "someone whose role is taken away is refused at once" with scenarios {
  play(() => {
    (mia, mia_id) = invited("mia", :manager)
    id = mia.send(Server.pipeline.add(terms_of("Alder", 9)))
    signed_in("admin").send(Server.people.set_role(mia_id, :waiting))
    change = Edit.of(terms_of("Alder", 9), terms_of("Alder", 1))
    expect mia.send(Server.pipeline.list()) fails e and e.kind is :forbidden
    expect mia.send(Server.pipeline.edit_terms(id, change)) fails e and e.kind is :forbidden
  })
}

test "no request breaks a rule, or panics" (seed: request_search.Seed) with scenarios {
  set_time_limit(5m)
  request_search.run(play, seed, set_up_for_search)
}

// A draft has the whole fund in it, so the two users' set-ups can't each hold the same one.
// This leaves two investors admitted, and a draft that would top one of them up.
fn play_after_a_closing(scene: fn()) {
  play(() => {
    (admin, lawyer) = (signed_in("admin"), counsel())
    _ = add_signed(admin, lawyer, terms_of("Oak", 3))
    _ = add_signed(admin, lawyer, terms_of("Pine", 8, 25))
    hold_closing(admin, march(0))
    _ = add_signed(admin, lawyer, terms_of("Yew", 3))
    scene()
  })
}

// The search replays its set-up, and wouldn't come upon an open invitation or a closing by chance.
fn set_up_for_search(name: Str) -> Customer {
  admin = signed_in("admin")
  _ = send_invitation(admin, "gone-{name}", :viewer)
  id = id_of(admin, "gone-{name}")
  admin.send(Server.people.set_role(id, :counsel))
  admin.send(Server.people.withdraw(id))
  _ = send_invitation(admin, "late-{name}", :viewer)
  customer = set_up_users(name)
  (user, lawyer) = (customer.people[0], customer.staff[1])
  _ = add_signed(user, lawyer, terms_of("{name} trust", 3))
  _ = add_signed(user, lawyer, terms_of("{name} bank", 8, 25))
  hold_closing(admin)
  _ = add_signed(user, lawyer, terms_of("{name} foundation", 3))
  customer
}

// Someone with no role may use only these, so a route that's added later has to refuse them too.
const only_for_team = """
  /investors.csv /closings/* /_calls/*
  except /_calls/account/* /_calls/reset/* /_calls/session /_calls/sign_out
  """

// This is called for each of two users, on one server. If the test can't make an export work, it
// prints a line to add here, and a release waits for that.
fn set_up_users(name: Str) -> Customer {
  (waiting, signed_out, admin) = (joined("new-{name}"), joined("old-{name}"), signed_in("admin"))
  expect signed_out.post("/_calls/sign_out", "").status() == 204
  ((user, _), (leaver, leaver_id)) = (invited(name, :manager), invited("left-{name}", :manager))
  lawyer = counsel("counsel-{name}")
  other_id = user.send(Server.pipeline.add(terms_of("{name} insurance", 5, 10)))
  user.send(Server.pipeline.hand_over(Seen.of(assignment_of(user, other_id)), leaver_id))
  id = user.send(Server.pipeline.add(terms_of("{name} pensions", 9)))
  move_to(user, id, :documents_out)
  confirm_terms(lawyer, id)
  send_terms_back(lawyer, id, "Ask {name}.")
  Customer {
    people: [user],
    staff: [copy admin, lawyer],
    staff_only: [
      "/_calls/people/*", "/_calls/review/confirm", "/_calls/review/send_back",
      "/_calls/overview/set_fund", "/_calls/register/hold", "/_calls/register/annul",
    ],
    refused: [(signed_out, "/_calls/account/me"), (waiting, only_for_team)],
    leavers: [(leaver, admin.new_call(Server.people.set_disabled(leaver_id, true)))],
  }
}
