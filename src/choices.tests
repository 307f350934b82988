import tasks
import test_tabs { css }
import server/scenarios { kill, start, wait }
import ../share/fence { Pasture }
import ./account { joined }
import ./helpers {
  board_of, gathered, lock_in, make_choice, make_choices, posted_clover, revealed, started,
}
import ./main { play }

with scenarios

test "the choices are revealed with the last one, however long that takes" {
  play(() => {
    (ann, bo, cy) = (joined("Ann"), joined("Bo"), joined("Cy"))
    code = started([ann, bo, cy])
    posted = board_of(ann, code).stage
    make_choices([cy, ann], code, [3, 0])
    wait(2h)
    kill()
    start([])
    waiting = board_of(bo, code)
    expect waiting.played.is_empty() and waiting.my_choice is none
    expect waiting.undecided.map(sheep => sheep.name) == ["Bo"]
    expect board_of(cy, code).my_choice == 3

    make_choice(bo, code, 1)
    next = board_of(cy, code)
    expect revealed(cy, code) == [[0, 1, 3]] and posted == :choosing(next.played[0].pasture)
    expect next.undecided.size == 3 and next.my_choice is none
  })
}

test "a match ends after as many fences as its host chose" {
  play(() => {
    (ann, bo, fence_count) = (joined("Ann"), joined("Bo"), each(1, 3))
    code = started([ann, bo], fence_count)
    for _ in 0..fence_count { make_choices([ann, bo], code, [1, 1]) }
    expect board_of(ann, code).stage is :finished and revealed(ann, code).size == fence_count
    expect make_choice(ann, code, 0) fails e and e.message.contains("This match is over.")
  })
}

test "a fence waits for a sheep that takes its choice back" {
  play(() => {
    (ann, bo) = (joined("Ann"), joined("Bo"))
    code = started([ann, bo])
    make_choice(ann, code, 0)
    ann.send(Server.choices.take_back(code, 1))
    make_choice(bo, code, 1)
    expect revealed(bo, code).is_empty()
    make_choice(ann, code, 2)
    expect revealed(bo, code) == [[2, 1]]
  })
}

test "a page that's a fence behind can't choose or take back" {
  play(() => {
    (ann, bo) = (joined("Ann"), joined("Bo"))
    code = started([ann, bo])
    make_choices([ann, bo, ann], code, [0, 1, 2])
    for call in [Server.choices.choose(code, 1, 0), Server.choices.take_back(code, 1)] {
      expect ann.send(call) fails e and e.message == "Too late. The flock has moved on."
    }

    expect revealed(ann, code) == [[0, 1]] and board_of(ann, code).my_choice == 2
  })
}

test "a choice is refused if it's too early, out of range or a stranger's" {
  play(() => {
    (ann, bo) = (joined("Ann"), joined("Bo"))
    expect make_choice(ann, gathered([ann, bo]), 0) fails e
      and e.message == "This match hasn't started yet."
    code = started([ann, bo])
    for wrong in [-1, 3] {
      expect make_choice(ann, code, wrong) fails e and e.message.contains("from 0 to 1 others")
    }

    expect joined("Mal").send(Server.choices.choose(code, 1, 0)) fails e and e.kind is :not_found
  })
}

test "sheep that all choose at once play the fence once" {
  play(() => {
    people = ["Ann", "Bo", "Cy", "Di"].map(name => joined(name))
    code = started(people)
    simulate(only: [], () => {
      _ = tasks.map_index(4, i => people[i].post_call(Server.choices.choose(code, 1, i)))
    })

    expect revealed(people[0], code) == [[0, 1, 2, 3]]
  })
}

test "a choice that's taken back just as the last is made is either secret or too late" {
  play(() => {
    people = [joined("Ann"), joined("Bo")]
    code = started(people)
    make_choice(people[0], code, 0)
    racing = [Server.choices.take_back(code, 1), Server.choices.choose(code, 1, 1)]
    replies = simulate(only: [], () => tasks.map_index(2, i => people[i].post_call(racing[i])))
    played = revealed(people[1], code)
    expect replies[1].status() == 200
    expect if replies[0].status() == 200 {
      played.is_empty()
    } else {
      replies[0].contains("Too late.") and played == [[0, 1]]
    }
  })
}

test "the last choice counts once, even if the server crashes or its disk fails" {
  play(() => {
    (ann, bo) = (joined("Ann"), joined("Bo"))
    code = started([ann, bo])
    make_choice(ann, code, 0)
    same_call = bo.with_header("idempotency-key", "last-choice")
    _ = simulate(() => same_call.post_call(Server.choices.choose(code, 1, 1)))
    same_call.send(Server.choices.choose(code, 1, 1))
    expect revealed(ann, code) == [[0, 1]] and board_of(ann, code).undecided.size == 2
  })
}

// ## Through the page

test "the open fence shows its clover, and what each side would pay" with test_tabs {
  play(() => {
    ann = joined("Ann")
    code = started([ann, joined("Bo"), joined("Cy")])
    Pasture { near, far } = posted_clover(ann, code)
    tab = ann.open_tab("/matches/{code}")
    expect near != far
    expect tab.texts(css(".sign"))
      == ["{near} clover on the near side", "{far} clover on the far side"]
    expect tab.texts(css(".payoffs td")).chunks(3).map(row => row.join(" "))
      == ["0 {near / 3} –", "1 {near / 2} {far}", "2 {near} {far / 2}", "3 – {far / 3}"]
    expect tab.texts(css(".option strong")) == ["0", "1", "2", "Never"]
  })
}

test "the others see that a sheep is ready, and only its owner can peek" with test_tabs {
  play(() => {
    people = [joined("Ann"), joined("Bo"), joined("Cy")]
    code = started(people)
    (ann, bo) = (people[0].open_tab("/matches/{code}"), people[1].open_tab("/matches/{code}"))
    lock_in(ann, "After 2")
    wait(1s)
    expect bo.texts(css(".bubble")) == ["Ready", "Hmm…", "Hmm…"]
    expect ann.is_visible("Waiting for Bo and Cy") and ann.is_visible("Your choice is locked in.")
    ann.click("Peek")
    expect ann.is_visible("You'll jump once 2 others have gone over.")

    ann.click("Change my mind")
    wait(1s)
    expect bo.texts(css(".bubble")) == ["Hmm…", "Hmm…", "Hmm…"]
    lock_in(ann, "Never")
    expect board_of(people[0], code).my_choice == 3
    ann.click("Peek")
    expect ann.is_visible("You'll stay put, whatever the others do.")
  })
}

test "a choice counts at one fence, whatever the network does" with test_tabs {
  play(() => {
    (ann, bo) = (joined("Ann"), joined("Bo"))
    code = started([ann, bo])
    make_choice(bo, code, 1)
    tab = ann.open_tab("/matches/{code}")
    tab.set_network(each(:lost_request(1), :lost_reply(1), :repeat(5s)))
    lock_in(tab, "Lead")
    wait(45s)
    expect revealed(ann, code) == [[0, 1]] and board_of(ann, code).my_choice is none
  })
}
