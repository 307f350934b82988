import test_tabs { css }
import server/scenarios { wait }
import ./account { joined }
import ./helpers { board_of, gathered, lock_in, make_choice, revealed, started, walk_off }
import ./lobby
import ./main { play }

test "a farm sheep only makes a choice that a person could" {
  (sheep, flock_size) = (FarmSheep.all[each(0..5)], each(2, 3, 12))
  for _ in 0..100 {
    expect 0 <= choose(sheep, Pasture { near: 20, far: 30 }, flock_size) <= flock_size
  }
}

fn choices_among_six(sheep: FarmSheep) -> List<Int> {
  made = List.filled_by(300, _ => choose(sheep, Pasture { near: 20, far: 30 }, 6))
  List.filled_by(7, i => i).filter(choice => made.has(choice))
}

test "each farm sheep keeps to its temperament" {
  expect choices_among_six(:bramble) == [0, 1]
  expect choices_among_six(:dolly) == [1, 2, 3]
  expect choices_among_six(:mutton) == [5, 6]
  expect choices_among_six(:pip) == [0, 1, 2, 3, 4, 5, 6]
}

test "Tally leads, follows or stays, by the clover" {
  expect [16, 15, 8].map(far => choose(:tally, Pasture { near: 8, far }, 4)) == [0, 1, 4]
}

test "only the host adds a farm sheep, once, and the fence still waits for every person"
    with scenarios {
  play(() => {
    (ann, bo) = (joined("Ann"), joined("Bo"))
    code = gathered([ann, bo])
    expect bo.send(Server.lobby.add_farm_sheep(code, :pip)) fails e and e.kind is :forbidden
    for _ in 0..2 { ann.send(Server.lobby.add_farm_sheep(code, :dolly)) }
    ann.send(Server.lobby.start(code))
    expect ann.send(Server.lobby.add_farm_sheep(code, :pip)) fails e
      and e.message.contains("already started")

    make_choice(ann, code, 0)
    expect revealed(ann, code).is_empty()
    expect board_of(ann, code).undecided.map(sheep => sheep.name) == ["Bo"]
    make_choice(bo, code, 3)
    expect revealed(ann, code) == [[0, 3, 1]]
  })
}

test "a farm sheep never becomes the host, or keeps a match going" with scenarios {
  play(() => {
    (ann, bo) = (joined("Ann"), joined("Bo"))
    code = gathered([ann], farm_sheep: [:dolly])
    bo.send(Server.lobby.join(code))
    ann.send(Server.lobby.start(code))
    make_choice(ann, code, 0)
    walk_off(ann, code)
    expect board_of(bo, code).is_host
    walk_off(bo, code)
    expect ann.send(Server.lobby.invitation(code)) fails e and e.kind is :not_found
  })
}

test "one person can play a match against farm sheep" with scenarios, test_tabs {
  play(() => {
    ann = joined("Ann")
    tab = ann.open_tab("/matches/{gathered([ann], fence_count: 1)}")
    tab.click("Add Dolly")
    tab.click("Add Old Mutton")
    tab.click("Start the match")
    expect tab.texts(css(".bubble")) == ["Hmm…", "Ready", "Ready"]
    lock_in(tab, "After 1")
    wait(4s)
    tab.click("See who won")
    expect tab.is_visible("Ann, Dolly and Old Mutton share the win!")
  })
}

test "clicking about at random never breaks the page" with scenarios, test_tabs {
  set_time_limit(2m)
  play(() => {
    ann = joined("Ann")
    code = started([ann], fence_count: 3, farm_sheep: [:pip])
    for _ in 0..each(0, 2, 3) { make_choice(ann, code, 0) }
    ann.open_tab("/matches/{code}").run_random_steps(40)
  })
}
