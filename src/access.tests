import server/access_test { Customer }
import server/request_search
import server/scenarios { anonymous, wait }
import server/two_worlds
import ./account { joined, signed_in, use_password_routes }
import ./choices
import ./helpers { board_of, gathered, make_choice, make_choices, started }
import ./main { play }
import ./people { invited }
import ./leaving
import ./standbys

// This fails if a user can see or change what's another's, or use what's only for staff. It finds
// each export by itself. If the app is meant to share something, list that here.
test "each route keeps users apart" with scenarios {
  set_time_limit(5m)
  access_test.run(play, set_up_users, [
    :shared("/_calls/account/join"),
    :shared("/_calls/reset/*"),
    // A code is an invitation, so it works for whoever has it.
    :shared_input("/_calls/lobby/invitation", "code"),
    :shared_input("/_calls/lobby/join", "code"),
  ])
}

// These two play a scene twice, changing only a secret, and fail if any route then sends an
// outsider something different.
test "nobody can tell what a sheep has chosen while another is undecided" with scenarios {
  set_time_limit(5m)
  two_worlds.run(play, worlds => {
    (ann, bo, cy, di) = (joined("Ann"), joined("Bo"), joined("Cy"), joined("Di"))

    // These show the test how to send a sheep home, and how to leave, once Bo has chosen.
    for person in [bo, di] {
      other = started([ann, person])
      wait(2m)
      ann.send(Server.leaving.send_home(other, 1, board_of(person, other).my_id))
    }

    cy.send(Server.leaving.leave(started([ann, cy]), 1))
    code = started([ann, bo, cy, di])
    make_choice(cy, code, 1)
    wait(2m)
    _ = worlds.secretly_either(
      owner: bo,
      outsiders: [ann, cy, signed_in("admin"), anonymous()],
      () => bo.post_call(Server.choices.choose(code, 1, 0)),
      () => bo.post_call(Server.choices.choose(code, 1, 4)),
    )

    use_password_routes()
  })
}

test "only staff can tell what a member's email address is" with scenarios {
  set_time_limit(5m)
  two_worlds.run(play, worlds => {
    (admin, (bo, _)) = (signed_in("admin"), invited("bo"))
    _ = worlds.secretly_either(
      owner: admin,
      outsiders: [bo, anonymous()],
      () => admin.post_call(Server.people.invite("Ann", "ann@example.com", :member)),
      () => admin.post_call(Server.people.invite("Ann", "amy@example.com", :member)),
    )

    for person in admin.send(Server.people.list()) {
      expect bo.send(Server.people.withdraw(person.id)) fails e and e.kind is :forbidden
    }
  })
}

test "no request breaks a rule or gets a 500" (seed: request_search.Seed) with scenarios {
  set_time_limit(5m)
  request_search.run(play, seed, set_up_users)
}

// List what a lower role may use after `except`, so that a route that's added later is refused too.
const only_for_admins = """
  /_calls/people/* except /_calls/people/list /_calls/people/invite /_calls/people/withdraw
  /_calls/people/set_disabled
  """

// This is called for each of two users, on one server. If the test can't make an export work, it
// prints a line to add here, and a release waits for that.
fn set_up_users(name: Str) -> Customer {
  (user, signed_out, admin) = (joined(name), joined("old-{name}"), signed_in("admin"))
  expect signed_out.post("/_calls/sign_out", "").status() == 204
  ((clerk, _), (leaver, leaver_id)) =
    (invited("clerk-{name}", :staff), invited("left-{name}", :staff))

  friend = joined("friend-{name}")
  lobby_code = gathered([user, friend, leaver])
  user.send(Server.leaving.send_home(lobby_code, 0, board_of(leaver, lobby_code).my_id))
  make_choices([user, friend], started([user, friend], fence_count: 1), [0, 1])

  // The last person leaves a match that has a farm sheep, and one that was sent home.
  given_up = started([user, friend], farm_sheep: [:dolly])
  wait(2m)
  user.send(Server.leaving.send_home(given_up, 1, board_of(friend, given_up).my_id))
  user.send(Server.leaving.leave(given_up, 2, to_keep_place: true))

  // A fence of a timed match is played at its deadline, and the next is left with a choice in.
  timed = started([user, friend, leaver], fence_count: 3, clock: :half_minute)
  user.send(Server.standbys.change(timed, :follow))
  make_choice(friend, timed, 0)
  wait(32s)
  make_choice(user, timed, 1)

  code = started([user, friend, leaver])
  make_choices([user, friend, leaver, user], code, [0, 1, 3, 2])
  user.send(Server.choices.take_back(code, 2))

  // Changing a password ends a session. So a spare person does it, or a replay would stop the game.
  (spare, changing) =
    (joined("spare-{name}"), Server.account.change_password("a-password", "a-password"))
  Customer {
    people: [user, spare.with_login(spare.post_call(changing))],
    staff: [copy admin, copy clerk],  // They may see every user's data.
    staff_only: ["/_calls/people/*"],
    refused: [(signed_out, "/_calls/account/my_name"), (clerk, only_for_admins)],
    leavers: [(leaver, admin.new_call(Server.people.set_disabled(leaver_id, true)))],
  }
}
