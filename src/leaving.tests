import tasks
import test_tabs { BrowserTab, css }
import server/scenarios { TestClient, wait }
import ./account { joined }
import ./board { Board }
import ./choices
import ./helpers {
  board_of, crowd_of, gathered, lock_in, make_choice, make_choices, revealed, send_home, started,
  walk_off,
}
import ./lobby
import ./main { play }
import ../share/sheep { FarmSheep }

with scenarios

test "sending the last undecided sheep home reveals nothing, and the rest choose again" {
  play(() => {
    (ann, bo, cy) = (joined("Ann"), joined("Bo"), joined("Cy"))
    code = started([ann, bo, cy])
    make_choices([ann, bo], code, [0, 2])
    seen = board_of(cy, code)
    wait(2m)
    sending = Server.leaving.send_home(code, seen.turn, seen.my_id)
    expect bo.send(sending) fails e and e.message == "Only the host can do that."
    ann.send(sending)
    expect ann.send(sending) fails e and e.message == "That sheep has already gone."
    expect revealed(cy, code).is_empty()

    afresh = board_of(bo, code)
    expect afresh.played.is_empty() and afresh.undecided.size == 2 and afresh.stage == seen.stage
    expect bo.send(Server.choices.choose(code, seen.turn, 2)) fails e
      and e.message.contains("Too late.")
    make_choices([ann, bo], code, [1, 0])
    expect revealed(ann, code) == [[1, 0]] and board_of(ann, code).leaver is none
  })
}

test "the next to join takes over from a host who leaves, and the last one out deletes the match" {
  play(() => {
    (ann, bo, cy) = (joined("Ann"), joined("Bo"), joined("Cy"))
    code = gathered([ann, bo, cy])
    walk_off(ann, code)
    expect board_of(bo, code).is_host and not board_of(cy, code).is_host
    for person in [cy, bo] { walk_off(person, code) }
    expect ann.send(Server.lobby.join(code)) fails e and e.kind is :not_found
  })
}

test "someone who goes before the start can join again, but not someone who goes after it" {
  play(() => {
    (ann, bo, cy) = (joined("Ann"), joined("Bo"), joined("Cy"))
    code = gathered([ann, bo, cy])
    bo_id = board_of(bo, code).my_id
    ann.send(Server.leaving.send_home(code, 0, bo_id))
    bo.send(Server.lobby.join(code))
    expect board_of(bo, code).flock.map(sheep => sheep.name) == ["Ann", "Cy", "Bo"]

    ann.send(Server.lobby.start(code))
    wait(2m)
    ann.send(Server.leaving.send_home(code, 1, bo_id))
    expect bo.send(Server.lobby.join(code)) fails e and e.message.contains("already started")
  })
}

test "a match that's down to one sheep ends, and then nobody can leave it" {
  play(() => {
    (ann, bo) = (joined("Ann"), joined("Bo"))
    code = started([ann, bo])
    walk_off(ann, code)
    expect board_of(bo, code).stage is :finished
    expect walk_off(bo, code) fails e and e.message.contains("results stand")
  })
}

test "if one sheep leaves as the last one chooses, the fence is played whole or not at all" {
  play(() => {
    people = [joined("Ann"), joined("Bo"), joined("Cy")]
    code = started(people)
    make_choices(people[1..], code, [1, 2])
    racing = [Server.choices.choose(code, 1, 0), Server.leaving.leave(code, 1)]
    replies = simulate(only: [], () => tasks.map_index(2, i => people[i].post_call(racing[i])))
    played = revealed(people[2], code)
    expect if replies[0].status() == 200 { played == [[0, 1, 2]] } else { played.is_empty() }

    // Whichever comes second is too late.
    expect replies.count(reply => reply.status() == 200) == 1
    expect board_of(people[2], code).undecided.size == 2 + played.size
  })
}

test "the host sends a dozing sheep home, and another leaves" with test_tabs {
  play(() => {
    people = [joined("Ann"), joined("Bo"), joined("Cy")]
    code = started(people)
    [ann, bo, cy] = people.map(person => person.open_tab("/matches/{code}"))[..] else never
    lock_in(bo, "After 2")
    ann.click("After 2")
    wait(2m)
    ann.click("Match options")
    ann.click("Send Cy home")
    ann.click("Send home")
    wait(2s)
    expect bo.is_visible("Cy has gone home, so everyone chooses afresh at this fence.")
    expect bo.texts(css(".option strong")) == ["0", "1", "Never"]
    expect ann.is_disabled("Lock it in")  // Her 2 would now mean never.
    expect cy.texts(css(".tag")) == ["Ann", "Bo"]

    bo.click("Match options")
    expect not bo.is_visible("Send Ann home")
    bo.click("Leave this match")
    bo.click("Leave")
    wait(2s)
    expect bo.address() == "/" and bo.is_visible("The meadow is quiet")
    expect ann.is_visible("Ann and Cy share the win!")
  })
}

test "a sheep that everyone else has left wins" with test_tabs {
  play(() => {
    (ann, bo) = (joined("Ann"), joined("Bo"))
    code = started([ann, bo])
    walk_off(bo, code)
    tab = ann.open_tab("/matches/{code}")
    expect tab.is_visible("Ann wins!")
      and tab.is_visible("The match ended early, since everyone else went home.")
  })
}

// ## The question that comes first

const plays_on = "There's no coming back, and the rest will choose again at this fence."
const ends_it = "That ends the match."
const deletes_it = "No other person is in it, so the match and its scores will be deleted."

test "the last person in a match is told that leaving deletes it" with test_tabs {
  play(() => {
    ann = joined("Ann")
    code = started([ann], farm_sheep: [:pip, :dolly])
    tab = ann.open_tab("/matches/{code}")
    tab.click("Match options")
    tab.click("Leave this match")
    expect tab.texts(css("dialog p")) == [deletes_it]
  })
}

type Way = host_leaves | last_leaves | last_is_sent_home

// Opens the question on the page of whoever decides, and returns that page and the button for yes.
fn ask(way: Way, people: [TestClient], code: Str) -> (BrowserTab, Text) {
  if way is :last_is_sent_home { wait(2m) }
  tab = people[if way is :last_leaves { people.size - 1 } else { 0 }].open_tab("/matches/{code}")
  tab.click("Match options")
  if way is :last_is_sent_home {
    last = board_of(people[0], code).flock.last_where(sheep => sheep.is_person())
    tab.click("Send {last?.name else ""} home")
    return (tab, "Send home")
  }

  tab.click("Leave this match")
  (tab, "Leave")
}

fn board_if_any(person: TestClient, code: Str) -> Board? {
  board_of(person, code) catch error {
    expect error.kind is :not_found
    return none
  }
}

// The warning that would have been true, going by what has become of a match that had started.
// `before` is the board of the sheep that went.
fn true_warning(is_sent: Bool, people: [TestClient], before: Board) -> Text {
  boards = people.filter_map(person => board_if_any(person, before.code))
  after = boards.first() else return deletes_it
  effect = if after.stage is :finished {
    ends_it
  } else if after.turn > before.turn {
    plays_on
  } else {
    "The rest will play on."
  }

  is_ranked = standings.contenders(after.flock, after.sent_home).any(it => it.id == before.my_id)
  expect boards.any(seen => seen.my_id == before.my_id) == is_ranked
  name = before.flock.first_where(it => it.id == before.my_id)?.name else ""
  fate = match (is_sent, is_ranked) {
    (_, false) => "You'll drop out of the standings, and won't see this match again."
    (false, true) => "You'll keep your points and your place."
    (true, true) => "{name} keeps their points, and can still see the match and win it."
  }

  "{effect} {fate}"
}

test "a sheep's going does what the warning said, in any flock" with test_tabs {
  set_time_limit(2m)
  (way, person_count, farm_count) = (Way.all[each(0..3)], each(1..=3), each(0..=2))
  if person_count + farm_count < 2 or (way is :last_is_sent_home and person_count < 2) { return }
  has_watcher = each(false, true)
  play(() => {
    people = crowd_of(person_count + Int(has_watcher))
    code = started(people, farm_sheep: FarmSheep.all[..farm_count])
    if has_watcher {
      wait(2m)
      send_home(people[0], code, "sheep{person_count}")
    }

    // The last to have joined is the watcher, if there is one, and it can't be sent home again.
    goer = people[
      match way {
        :host_leaves => 0
        :last_leaves => people.size - 1
        :last_is_sent_home => person_count - 1
      }
    ]
    before = board_of(goer, code)
    (tab, yes) = ask(way, people, code)
    warning = tab.texts(css("dialog p"))
    tab.click(yes)
    expect warning == [true_warning(way is :last_is_sent_home, people, before)]
  })
}

test "a yes to leaving the lobby doesn't count once the match has started" with test_tabs {
  play(() => {
    people = [joined("Ann"), joined("Bo"), joined("Cy")]
    code = gathered(people)
    (cy, yes) = ask(:last_leaves, people, code)
    people[0].send(Server.lobby.start(code))
    wait(2s)
    cy.click(yes)
    expect board_of(people[0], code).flock.size == 3
    expect cy.is_visible("The match moved on while you were deciding, so nobody has gone.")
  })
}

test "a sheep that wakes up while the host is deciding isn't sent home" with test_tabs {
  play(() => {
    people = [joined("Ann"), joined("Bo"), joined("Cy")]
    code = started(people)
    make_choices(people[..2], code, [0, 1])
    (ann, yes) = ask(:last_is_sent_home, people, code)
    make_choices(people[2..], code, [2])
    wait(2s)
    ann.click(yes)
    expect board_of(people[0], code).flock.size == 3

    // If it dozes off again, the host can still do it.
    wait(2m)
    for step in ["Match options", "Send Cy home", yes] { ann.click(step) }
    expect board_of(people[0], code).flock.size == 2
  })
}

// What the others do before a yes reaches the server, and whether it changes what was asked.
table Meanwhile     | is_in_lobby: Bool | moves_on: Bool {
  another_joins     | true              | false
  another_backs_out | true              | false
  match_starts      | true              | true
  another_chooses   | false             | false
  fence_is_played   | false             | true
  another_leaves    | false             | true
}

test "a yes to going counts unless the match has moved on, however late it comes" with test_tabs {
  set_time_limit(2m)
  (way, meanwhile, is_on_its_way) =
    (Way.all[each(0..3)], Meanwhile.all[each(0..Meanwhile.all.size)], each(false, true))
  play(() => {
    people = ["Ann", "Bo", "Cy", "Di"].map(name => joined(name))
    code = if meanwhile.is_in_lobby { gathered(people) } else { started(people) }
    goer = if way is :host_leaves { "Ann" } else { "Di" }
    (tab, yes) = ask(way, people, code)
    if is_on_its_way {
      tab.set_network(:offline)
      tab.click(yes)
    }

    match meanwhile {
      :another_joins => joined("Ed").send(Server.lobby.join(code))
      :match_starts => people[0].send(Server.lobby.start(code))
      :another_chooses => make_choice(people[1], code, 0)
      :fence_is_played => make_choices(people, code, [0, 1, 2, 3])
      :another_backs_out | :another_leaves => walk_off(people[1], code)
    }

    wait(2s)
    if is_on_its_way { tab.set_network(:ok) } else { tab.click(yes) }
    wait(20s)
    expect board_of(people[2], code).flock.any(sheep => sheep.name == goer) == meanwhile.moves_on
  })
}
