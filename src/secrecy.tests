// These play a scene twice on the whole server, changing only what Bo chose or picked as his
// standby, and fail if any route then sends someone else something different. So they also cover
// exports that the proofs don't list.
import server/scenarios { Reply, TestClient, wait }
import server/two_worlds
import ./account { joined, signed_in, use_password_routes }
import ./choices
import ./helpers {
  board_of, gathered, make_choice, make_choices, revealed, send_home, started, timed_trio, walk_off,
}
import ./leaving
import ./lobby
import ./main { play }
import ./standbys

with scenarios

// Starts a match with two farm sheep, and plays the first of its three fences.
fn at_second_fence(people: [TestClient]) -> Text {
  code = started(people, fence_count: 3, farm_sheep: [:pip, :tally])
  make_choices(people, code, people.map(_ => 1))

  // This shows the test how to send a sheep home, and gives the host the right to try it.
  other = started(people)
  wait(2m)
  send_home(people[0], other, "Bo")
  code
}

fn post_choice(person: TestClient, code: Str, waits_for: Int) -> Reply {
  person.post_call(Server.choices.choose(code, board_of(person, code).turn, waits_for))
}

test "nobody can tell what a sheep has chosen at a later fence, beside farm sheep" {
  set_time_limit(5m)
  two_worlds.run(play, worlds => {
    (ann, bo, cy, di) = (joined("Ann"), joined("Bo"), joined("Cy"), joined("Di"))
    code = at_second_fence([ann, bo, cy, di])
    make_choice(cy, code, 0)
    _ = worlds.secretly_either(
      owner: bo,
      outsiders: [ann, cy, joined("Mal")],
      () => post_choice(bo, code, 0),
      () => post_choice(bo, code, 6),
    )

    use_password_routes()
  })
}

// Ann could play the fence by choosing, so a route that tried a choice out for her would tell.
test "the last sheep to choose learns nothing until it has" {
  set_time_limit(5m)
  two_worlds.run(
    play,
    worlds => {
      (ann, bo) = (joined("Ann"), joined("Bo"))
      code = at_second_fence([ann, bo])
      ann.send(Server.choices.take_back(code, 2))
      _ = worlds.secretly_either(
        owner: bo,
        outsiders: [ann],
        () => post_choice(bo, code, 0),
        () => post_choice(bo, code, 4),
      )

      use_password_routes()
    },
    except: ["POST /_calls/choices/choose"],
  )
}

test "a sheep that was sent home can't tell what another has chosen" {
  set_time_limit(5m)
  two_worlds.run(play, worlds => {
    (ann, bo, cy, di) = (joined("Ann"), joined("Bo"), joined("Cy"), joined("Di"))
    code = at_second_fence([ann, bo, cy, di])
    send_home(ann, code, "Cy")
    _ = worlds.secretly_either(
      owner: bo,
      outsiders: [cy, ann],
      () => post_choice(bo, code, 0),
      () => post_choice(bo, code, 5),
    )

    use_password_routes()
  })
}

type Undoing = replaced | taken_back | another_left | another_sent_home | left | sent_home

test "a choice that was never played stays secret, even after its fence has been" {
  set_time_limit(5m)
  undoing = Undoing.all[each(0..Undoing.all.size)]
  two_worlds.run(play, worlds => {
    (ann, bo, cy) = (joined("Ann"), joined("Bo"), joined("Cy"))
    code = at_second_fence([ann, bo, cy])
    (bo_id, cy_id) = (board_of(bo, code).my_id, board_of(cy, code).my_id)

    // Bo has to be able to tell the worlds apart, so he also chooses in a match that stays open.
    still_open = started([bo, joined("Di")])
    _ = worlds.secretly_either(
      owner: bo,
      outsiders: [ann, cy],
      () => {
        make_choice(bo, still_open, 0)
        post_choice(bo, code, 0)
      },
      () => {
        make_choice(bo, still_open, 2)
        post_choice(bo, code, 5)
      },
    )

    expect board_of(ann, code).undecided.map(sheep => sheep.name) == ["Ann", "Cy"]
    expect cy.send(Server.leaving.send_home(code, 2, bo_id)) fails e and e.kind is :forbidden
    match undoing {
      :replaced => make_choice(bo, code, 3)
      :taken_back => bo.send(Server.choices.take_back(code, 2))
      :another_left => cy.send(Server.leaving.leave(code, 2))
      :another_sent_home => ann.send(Server.leaving.send_home(code, 2, cy_id))
      :left => bo.send(Server.leaving.leave(code, 2))
      :sent_home => {
        bo.send(Server.choices.take_back(code, 2))
        ann.send(Server.leaving.send_home(code, 2, bo_id))
      }
    }

    staying = board_of(ann, code).flock.map(sheep => sheep.id)
    ann.send(Server.choices.take_back(code, board_of(ann, code).turn))
    make_choice(ann, code, 1)
    if staying.has(bo_id) { make_choice(bo, code, 2) }
    if staying.has(cy_id) { make_choice(cy, code, 1) }
    expect revealed(ann, code).size == 2
    use_password_routes()
  })
}

// ## Timed matches

test "nobody can tell that a standby was changed" {
  set_time_limit(5m)
  has_started = each(true, false)
  two_worlds.run(play, worlds => {
    (ann, bo, cy) = (joined("Ann"), joined("Bo"), joined("Cy"))
    code = gathered([ann, bo, cy], fence_count: 3, clock: :one_day)
    other = started([ann, cy])
    if has_started { ann.send(Server.lobby.start(code)) }

    // These show the test how to choose, and how to take a choice back.
    make_choice(cy, if has_started { code } else { other }, 1)
    cy.send(Server.choices.take_back(other, 1))
    _ = worlds.secretly(
      owner: bo,
      outsiders: [ann, cy, signed_in("admin")],
      () => bo.post_call(Server.standbys.change(code, :follow)),
    )

    use_password_routes()
  })
}

// Cy's standby is played, and Ann's and Bo's aren't. Ann's goes on into the rematch.
test "a deadline gives away no standby but those that it plays, and nor does a rematch" {
  set_time_limit(5m)
  is_over = each(false, true)
  two_worlds.run(play, worlds => {
    (ann, bo, cy, code) = timed_trio()
    _ = worlds.secretly(owner: ann, outsiders: [cy], () => {
      bo.send(Server.standbys.change(code, :follow))
      ann.post_call(Server.standbys.change(code, :lead))
    })

    make_choices([ann, bo], code, [0, 3])
    wait(32s)
    expect revealed(cy, code) == [[0, 3, 1]]

    // These show the test how to take a choice back, and how to leave, at a second fence.
    cy.send(Server.choices.take_back(code, 2))
    other = started([ann, cy])
    make_choices([ann, cy], other, [1, 1])
    walk_off(cy, other)
    if is_over {
      for _ in 0..2 { make_choices([ann, bo, cy], code, [1, 1, 1]) }
      for person in [ann, cy] { _ = person.send(Server.rematch.play_again(code)) }
    }

    use_password_routes()
  })
}

test "a deadline doesn't give away a choice that was taken back, or a leaver's standby" {
  set_time_limit(5m)
  two_worlds.run(play, worlds => {
    (ann, bo, cy, code) = timed_trio()
    still_open = started([bo, joined("Di")])
    _ = worlds.secretly_either(
      owner: bo,
      outsiders: [ann],
      () => {
        cy.send(Server.standbys.change(code, :lead))
        cy.send(Server.leaving.leave(code, 1))
        make_choice(bo, still_open, 1)
        post_choice(bo, code, 1)
      },
      () => {
        cy.send(Server.standbys.change(code, :stay_put))
        cy.send(Server.leaving.leave(code, 1))
        make_choice(bo, still_open, 2)
        post_choice(bo, code, 2)
      },
    )

    bo.send(Server.choices.take_back(code, 2))
    make_choice(ann, code, 1)
    wait(32s)
    expect revealed(ann, code) == [[1, 0]]
    use_password_routes()
  })
}
