// What happens when time runs out.
import tasks
import server/scenarios { TestClient, kill, move_clock, start, wait }
import ../share/fence { Pasture }
import ./account { joined }
import ./choices
import ./helpers {
  board_of, crowd_of, deadline_of, dozers, make_choice, make_choices, posted_clover, revealed,
  send_home, started, timed_trio, wait_until, walk_off,
}
import ./leaving
import ./main { play }
import ./standbys

with scenarios

const too_late = "Too late. Time ran out at that fence."

// To the nearest second.
fn seconds_left(person: TestClient, code: Str) -> Int {
  ((deadline_of(person, code) - Clock.now()).ms() + 500) / 1000
}

test "at the deadline, a sheep with no choice in plays its standby" {
  play(() => {
    (ann, bo, cy, code) = timed_trio()
    (began, Pasture { near, far }) = (Clock.now(), posted_clover(ann, code))
    make_choices([ann, bo], code, [0, 3])
    wait_until(began + 29s)
    expect revealed(cy, code).is_empty()
    wait_until(began + 32s)
    fates = board_of(cy, code).played[0].outcome().fates
    expect fates.map(fate => fate.wave) == [some(1), none, some(2)]
    expect fates.map(fate => fate.points) == [far / 2 - 1, near, far / 2]
    expect dozers(cy, code) == [["Cy"]] and seconds_left(cy, code) == 48
  })
}

test "the host dozes like anyone else, and a late choice counts nowhere" {
  play(() => {
    (ann, bo, cy, code) = timed_trio()
    (deadline, far) = (deadline_of(ann, code), posted_clover(ann, code).far)
    make_choices([cy, ann], code, [2, 1])
    wait_until(deadline - 10s)
    ann.send(Server.choices.take_back(code, 1))
    wait_until(deadline + each(0s, 5s))
    expect bo.send(Server.choices.choose(code, 1, 1)) fails e and e.message == too_late
    wait(2s)
    expect revealed(cy, code) == [[3, 0, 2]] and dozers(cy, code) == [["Ann", "Bo"]]
    expect board_of(cy, code).played[0].outcome().fates[1].points == far - 1
    expect board_of(ann, code).is_host and board_of(bo, code).my_choice is none
    make_choice(bo, code, 1)
    expect board_of(bo, code).my_choice == 1
  })
}

test "a fence that's played early leaves no deadline behind, and the next gets 20 seconds more" {
  play(() => {
    (ann, bo, cy, code) = timed_trio()
    began = Clock.now()
    make_choices([ann, bo], code, [1, 1])
    wait_until(began + 10s)
    make_choices([cy, ann], code, [1, 2])
    for seconds in [11, 32, 59] {
      wait_until(began + 1s * seconds)
      expect revealed(ann, code) == [[1, 1, 1]]
    }

    wait_until(began + 62s)
    expect revealed(ann, code) == [[1, 1, 1], [2, 0, 1]] and dozers(ann, code) == [[], ["Bo", "Cy"]]
  })
}

test "a flock with no choice in naps, until a choice starts the clock afresh" {
  play(() => {
    (ann, bo, cy, code) = timed_trio()
    posted = posted_clover(ann, code)
    wait(1h)
    expect board_of(ann, code).is_napping and revealed(ann, code).is_empty()
    expect posted_clover(ann, code) == posted

    make_choice(bo, code, 2)
    expect [ann, bo, cy].all(
      it => seconds_left(it, code) == 30 and not board_of(it, code).is_napping
    )
    wait(10s)
    seen = [ann, bo].map(it => board_of(it, code))
    cy.send(Server.standbys.change(code, :lead))
    expect [ann, bo].map(it => board_of(it, code)) == seen
    wait(22s)
    expect revealed(ann, code) == [[3, 2, 0]]

    // Nobody is back for the second fence, and waking it doesn't bring back its 20 seconds.
    wait(1h)
    make_choice(ann, code, 0)
    expect revealed(ann, code).size == 1 and seconds_left(ann, code) == 30
  })
}

test "a sheep's leaving starts the clock afresh, and the standbys of the rest stay" {
  play(() => {
    (ann, bo, cy, code) = timed_trio()
    (began, near) = (Clock.now(), posted_clover(ann, code).near)
    make_choice(ann, code, 0)
    wait_until(began + 25s)
    walk_off(cy, code)
    wait_until(began + 40s)
    expect revealed(ann, code).is_empty() and board_of(ann, code).my_choice is none
    make_choice(bo, code, 1)
    wait_until(began + 54s)
    expect revealed(ann, code).is_empty()
    wait_until(began + 57s)
    expect revealed(ann, code) == [[2, 1]] and dozers(ann, code) == [["Ann"]]
    expect board_of(ann, code).played[0].outcome().fates.map(it => it.points)
      == [near / 2, near / 2]
  })
}

test "leaving a later fence, napping or not, gives the rest the plain time" {
  play(() => {
    (ann, bo, cy, code) = timed_trio(:two_minutes)
    make_choices([ann, bo, cy], code, [0, 1, 2])
    expect seconds_left(ann, code) == 140
    wait(each(1s, 1h))
    walk_off(cy, code)
    expect seconds_left(ann, code) == 120
    walk_off(bo, code)
    expect board_of(ann, code).stage is :finished and board_of(ann, code).deadline is none
  })
}

test "a restart keeps a deadline, and one that passed meanwhile plays one fence" {
  play(() => {
    (ann, _, _, code) = timed_trio(:one_day)
    make_choice(ann, code, 0)
    deadline = deadline_of(ann, code)
    wait(1h)
    expect send_home(ann, code, "Bo") fails e and e.message.contains("has a clock")
    kill()
    start([])
    expect deadline_of(ann, code) == deadline

    kill()
    wait(72h)
    start([])
    expect revealed(ann, code) == [[0, 0, 1]] and dozers(ann, code) == [["Bo", "Cy"]]
    expect seconds_left(ann, code) == 86_420
  })
}

test "a standby of Never stays put though 11 others jump, and a deadline can end the match" {
  play(() => {
    people = crowd_of(12)
    code = started(people, fence_count: 1, clock: :half_minute)
    make_choices(people[1..], code, [0; 11])
    wait(32s)
    over = board_of(people[0], code)
    expect over.stage is :finished and over.played[0].outcome().near.sheep_count == 1
    expect people[0].send(Server.choices.choose(code, 1, 0)) fails e and e.message == too_late
  })
}

test "farm sheep never doze, and don't keep a flock awake" {
  play(() => {
    (ann, bo) = (joined("Ann"), joined("Bo"))
    code = started([ann, bo], clock: :half_minute, farm_sheep: [:bramble])
    wait(1m)
    expect board_of(ann, code).is_napping
    make_choice(bo, code, 1)
    wait(32s)
    expect dozers(ann, code) == [["Ann"]] and revealed(ann, code)[0][..2] == [3, 1]
  })
}

// ## At the deadline itself

// Moving the clock lets a call get in after the deadline, and before the job has noticed it.
test "nothing that arrives after the deadline changes how the fence is played" {
  play(() => {
    (ann, bo, _, code) = timed_trio()
    make_choice(ann, code, 2)
    (person, call, refusal) = each(
      (bo, Server.choices.choose(code, 1, 1), too_late),
      (ann, Server.choices.choose(code, 1, 1), too_late),
      (ann, Server.choices.take_back(code, 1), too_late),
      (bo, Server.standbys.change(code, :stay_put), "its time has run out"),
      (bo, Server.leaving.leave(code, 1), "The match moved on"),
    )
    move_clock(30s)
    expect person.send(call) fails e and e.message.contains(refusal)
    expect revealed(ann, code).is_empty()
    wait(2s)
    expect revealed(ann, code) == [[2, 0, 1]] and board_of(person, code).my_choice is none
  })
}

test "a choice that arrives just before a nap is saved wakes the flock, and plays nobody's standby" {
  play(() => {
    (ann, bo, _, code) = timed_trio()
    move_clock(30s)
    expect not board_of(ann, code).is_napping
    make_choice(bo, code, 1)
    wait(28s)
    expect revealed(ann, code).is_empty()
    wait(4s)
    expect revealed(ann, code) == [[3, 1, 1]]
  })
}

test "calls that race a deadline each count in full, or are refused" {
  set_time_limit(2m)
  head_start = each(0ms, 1ms, 3ms, 20ms)
  play(() => {
    (ann, bo, cy, code) = timed_trio()
    make_choice(ann, code, 0)
    racing = [
      ann.new_call(Server.choices.choose(code, 1, 1)),
      bo.new_call(Server.choices.choose(code, 1, 2)),
      cy.new_call(Server.standbys.change(code, :stay_put)),
    ]
    wait_until(deadline_of(ann, code) - head_start)
    statuses = simulate(only: [], () => tasks.map_index(3, i => racing[i].send().status()))
    wait(2s)
    expect statuses.all(status => status == 200 or status == 400)
    [[anns, bos, cys]] = revealed(ann, code) else panic("one fence is played")
    expect (anns, bos)
      == (if statuses[0] == 200 { 1 } else { 0 }, if statuses[1] == 200 { 2 } else { 0 })
    expect dozers(ann, code)[0].has("Bo") == (statuses[1] != 200)

    // A new standby is also accepted once the fence has been played, for the next.
    expect cys == 1 or (cys == 3 and statuses[2] == 200)
    expect board_of(ann, code).undecided.size == 3
  })
}

test "a deadline plays its fence once, even if the server crashes or its disk fails" {
  set_time_limit(2m)
  play(() => {
    (ann, _, _, code) = timed_trio()
    make_choice(ann, code, 2)
    wait(29s)
    simulate(() => wait(3s))
    wait(5m)
    expect revealed(ann, code) == [[2, 0, 1]] and board_of(ann, code).is_napping
  })
}
