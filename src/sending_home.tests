// Sending a sheep home from a match that has started.
import tasks
import test_server
import test_tabs { BrowserTab, css }
import server/scenarios { TestClient, move_clock, wait }
import ../share/fence_clock { FenceClock }
import ../share/standings
import ./account { joined }
import ./choices
import ./helpers {
  board_of, gathered, make_choice, make_choices, posted_clover, revealed, send_home, started,
  wait_until, walk_off,
}
import ./leaving
import ./lobby
import ./main { play }
import ./matches
import ./rematch

with scenarios

const too_soon = "The flock has two minutes to choose, and they aren't up yet."

// Ann leads at two of three fences, which puts her two points behind Bo and Cy. Only Bo has chosen
// at the third.
fn at_third_fence() -> (TestClient, TestClient, TestClient, Text) {
  (ann, bo, cy) = (joined("Ann"), joined("Bo"), joined("Cy"))
  code = started([ann, bo, cy], fence_count: 3)
  for _ in 0..2 {
    wait(5m)
    make_choices([ann, bo, cy], code, [0, 1, 1])
  }

  make_choice(bo, code, 1)
  (ann, bo, cy, code)
}

test "only a sheep that has kept the flock waiting for two minutes can be sent home" {
  play(() => {
    (ann, bo, _, code) = at_third_fence()
    before = board_of(bo, code)
    wait(119s)
    expect send_home(ann, code, "Cy") fails e and e.message == too_soon
    wait(1s)
    expect send_home(ann, code, "Bo") fails e
      and e.message == "That sheep has chosen, so it isn't keeping anyone waiting."
    expect board_of(bo, code) == before and before.my_choice == 1

    send_home(ann, code, "Cy")
    expect board_of(bo, code).flock.map(sheep => sheep.name) == ["Ann", "Bo"]
  })
}

// Ann hosts Bo and Dolly for three fences, and they play one.
fn with_dolly() -> (TestClient, TestClient, Text) {
  (ann, bo) = (joined("Ann"), joined("Bo"))
  code = started([ann, bo], fence_count: 3, farm_sheep: [:dolly])
  make_choices([ann, bo], code, [0, 3])
  (ann, bo, code)
}

test "the host can't send herself or a farm sheep home" {
  play(() => {
    (ann, _, code) = with_dolly()
    wait(5m)
    expect send_home(ann, code, "Dolly") fails e
      and e.message == "A farm sheep never keeps anyone waiting."
    expect send_home(ann, code, "Ann") fails e
      and e.message == "You can't send yourself home, but you can leave."
    expect board_of(ann, code).flock.size == 3
  })
}

test "if a sheep chooses just as it's sent home, only one of the two happens" {
  play(() => {
    (ann, _, cy, code) = at_third_fence()
    wait(2m)
    racing = [
      (ann, Server.leaving.send_home(code, 3, board_of(cy, code).my_id)),
      (cy, Server.choices.choose(code, 3, 1)),
    ]
    replies = simulate(only: [], () => tasks.map_index(2, i => racing[i].0.post_call(racing[i].1)))
    expect replies.count(reply => reply.status() == 200) == 1
    expect board_of(ann, code).flock.size == (if replies[0].status() == 200 { 2 } else { 3 })
  })
}

// ## What a sheep that's sent home keeps

fn with_cy_sent_home() -> (TestClient, TestClient, TestClient, Text) {
  (ann, bo, cy, code) = at_third_fence()
  wait(2m)
  send_home(ann, code, "Cy")
  (ann, bo, cy, code)
}

test "a losing host can't win by sending the leaders home" {
  play(() => {
    (ann, bo, cy, code) = with_cy_sent_home()
    expect board_of(bo, code).my_choice is none
    wait(119s)
    expect send_home(ann, code, "Bo") fails e and e.message == too_soon
    wait(1s)
    send_home(ann, code, "Bo")

    for (person, place) in [(ann, 3), (bo, 1), (cy, 1)] {
      listed = person.send(Server.matches.past())
      expect listed.map(game => game.winners.map(sheep => sheep.name)) == [["Bo", "Cy"]]
      expect listed[0].sheep_count == 3 and listed[0].place == place
    }

    expect board_of(cy, cy.send(Server.rematch.play_again(code))).is_host
  })
}

// Each sheep's points at each fence.
fn scores(person: TestClient, code: Str) -> Map<Text, List<Int>> {
  seen = board_of(person, code)
  ranked = standings.after(standings.contenders(seen.flock, seen.sent_home), seen.played)
  Map.of(ranked, standing => (standing.sheep.name, standing.points))
}

test "a sheep that was sent home watches the rest play, and can't join in" {
  play(() => {
    (ann, bo, cy, code) = with_cy_sent_home()
    (before, far) = (scores(cy, code), posted_clover(cy, code).far)
    make_choice(ann, code, 0)
    seen = board_of(cy, code)
    expect seen.undecided.map(sheep => sheep.name) == ["Bo"]
    expect seen.my_choice is none and seen.played.size == 2
    turn = seen.turn
    for call in [Server.choices.choose(code, turn, 1), Server.choices.take_back(code, turn)] {
      expect cy.send(call) fails e and e.message == "You were sent home, so you can only watch."
    }

    expect cy.send(Server.lobby.join(code)) fails e and e.message.contains("already started")
    expect make_choice(bo, code, 3) fails e and e.message.contains("from 0 to 1 others")
    make_choice(bo, code, 1)
    for person in [ann, bo, cy] {
      expect revealed(person, code)[2] == [0, 1]
      after = scores(person, code)
      expect after.get("Ann")?.last() == far / 2 - 1 and after.get("Bo")?.last() == far / 2
      expect after.get("Cy")?.sum() == before.get("Cy")?.sum() and after.has("Cy")
    }
  })
}

test "a sheep that was sent home can leave, and the choices stand" {
  play(() => {
    (ann, bo, cy, code) = with_cy_sent_home()
    make_choice(ann, code, 0)
    walk_off(cy, code)
    expect board_of(cy, code) fails e and e.kind is :not_found
    expect cy.send(Server.matches.current()).is_empty()
    expect scores(ann, code).keys() == ["Bo", "Ann"]
    make_choice(bo, code, 1)
    expect revealed(ann, code)[2] == [0, 1]
  })
}

test "the last person's leaving ends the match if a sheep that was sent home is in it" {
  play(() => {
    (ann, bo, code) = with_dolly()
    before = scores(ann, code)
    wait(5m)
    send_home(ann, code, "Bo")
    walk_off(ann, code)
    for person in [ann, bo] {
      expect board_of(person, code).stage is :finished
      expect walk_off(person, code) fails e and e.message.contains("results stand")
      expect person.send(Server.lobby.invitation(code)).sheep_count == 3
      expect scores(person, code) == before and before.size == 3
    }
  })
}

test "it deletes the match if the other person has left, sent home or not" {
  play(() => {
    (ann, bo, code) = with_dolly()
    wait(5m)
    if each(true, false) { send_home(ann, code, "Bo") }
    for person in [bo, ann] { walk_off(person, code) }
    expect ann.send(Server.lobby.invitation(code)) fails e and e.kind is :not_found
  })
}

// ## On the page

// Each line's place, name and any mark, and total.
fn standings_on(tab: BrowserTab, column_count: Int) -> List<Text> {
  tab.texts(css(".standings td")).chunks(column_count).map(row => row[..3].join(" "))
}

test "a sheep that was sent home follows the match from its home screen" with test_tabs {
  play(() => {
    (ann, bo, cy, code) = with_cy_sent_home()
    total = board_of(cy, code).played.sum(fence => fence.pasture.far / 3)
    make_choice(ann, code, 0)
    tab = cy.open_tab("/")
    expect tab.texts(css(".match .badge")) == ["Sent home"]
    for step in [css(".match"), "Fence 3"] { tab.click(step) }
    expect tab.is_visible(
      "You were sent home at fence 3. You keep your points, and can watch the rest."
    )
    expect tab.texts(css(".bubble")) == ["Ready", "Hmm…"] and not tab.is_visible("Lock it in")
    expect standings_on(tab, 3)
      == ["1 Bo {total}", "1 Cy Sent home at fence 3 {total}", "3 Ann {total - 2}"]

    make_choice(bo, code, 1)
    wait(10s)
    expect tab.texts(css(".over .tag")) == ["Ann", "Bo"]
    expect standings_on(tab, 3).any(line => line.ends_with("Cy Sent home at fence 3 {total}"))
  })
}

test "the results place the sheep that were sent home, and mark them" with test_tabs {
  play(() => {
    (ann, bo, cy, code) = with_cy_sent_home()
    total = board_of(cy, code).played.sum(fence => fence.pasture.far / 3)
    wait(2m)
    send_home(ann, code, "Bo")
    for person in [ann, bo, cy] {
      tab = person.open_tab("/matches/{code}")
      expect tab.is_visible("Bo and Cy share the win!")
      expect tab.is_visible("Hosted by Ann · 3 sheep · 3 fences")
      expect tab.is_visible("The match ended early, since too few were left to play on.")
      expect standings_on(tab, 5) == [
        "1 Bo Sent home at fence 3 {total}",
        "1 Cy Sent home at fence 3 {total}",
        "3 Ann {total - 2}",
      ]
    }
  })
}

// ## The menu

fn menu_items(tab: BrowserTab) -> List<Text> {
  tab.click("Match options")
  items = tab.texts(css("[role=menuitem]"))
  tab.press("escape")
  items
}

test "the menu says who can be sent home, whatever the device's clock says" with test_tabs {
  play(() => {
    move_clock(each(0s, 1h, -1h))
    (ann, _, _, code) = at_third_fence()
    wait(1m)
    tab = ann.open_tab("/matches/{code}")
    wait(58s)
    too_early = "Send Cy home Gets two minutes to choose"
    expect menu_items(tab) == ["Send Bo home Has chosen", too_early, "Leave this match"]
    tab.click("Match options")
    expect tab.is_disabled(too_early)

    wait(3s)
    expect tab.is_disabled("Send Bo home Has chosen")
    for step in ["Send Cy home", "Send home"] { tab.click(step) }
    wait(118s)
    expect menu_items(tab) == ["Send Bo home Gets two minutes to choose", "Leave this match"]
    wait(3s)
    expect menu_items(tab) == ["Send Bo home", "Leave this match"]
  })
}

test "a menu that can't get the server's time waits the whole two minutes" with test_tabs {
  play(() => {
    (ann, bo) = (joined("Ann"), joined("Bo"))
    code = started([ann, bo])
    wait(90s)
    tab = ann.open_tab("/how-to-play")
    tab.set_network(:lost_request(test_server.every_time), only: "server_time")
    tab.visit("/matches/{code}")
    opened = Clock.now()
    wait_until(opened + 1m)
    expect menu_items(tab) == ["Send Bo home Gets two minutes to choose", "Leave this match"]
    wait_until(opened + 3m)
    expect menu_items(tab) == ["Send Bo home", "Leave this match"]
  })
}

test "only the host of a match with no clock is told of the menu, once she has chosen"
    with test_tabs {
  clock = each(none, some(FenceClock.two_minutes))
  play(() => {
    (ann, bo) = (joined("Ann"), joined("Bo"))
    code = started([ann, bo, joined("Cy")], clock: clock)
    make_choices([ann, bo], code, [0, 1])
    tabs = [ann, bo].map(person => person.open_tab("/matches/{code}"))
    hint = "If someone hasn't chosen after two minutes, you can send them home from the ⋯ menu."
    expect tabs.all(tab => tab.is_visible("Your choice is locked in."))
    expect tabs.map(tab => tab.is_visible(hint)) == [clock is none, false]
  })
}

test "the menu offers a farm sheep before the start, and not after it" with test_tabs {
  play(() => {
    ann = joined("Ann")
    code = gathered([ann], farm_sheep: [:pip, :dolly])
    tab = ann.open_tab("/matches/{code}")
    for step in ["Match options", "Send Pip home", "Send home", "Start the match"] {
      tab.click(step)
    }

    wait(5m)
    expect menu_items(tab) == ["Send Dolly home Farm sheep never dawdle", "Leave this match"]
  })
}

test "a yes doesn't send home a sheep that has chosen since the question" with test_tabs {
  play(() => {
    (ann, _, cy, code) = at_third_fence()
    wait(2m)
    tab = ann.open_tab("/matches/{code}")
    for step in ["Match options", "Send Cy home"] { tab.click(step) }
    make_choice(cy, code, 1)
    wait(2s)
    tab.click("Send home")
    expect tab.is_visible("That sheep has chosen, so it isn't keeping anyone waiting.")
    expect board_of(cy, code).my_choice == 1
  })
}

test "a yes to ending the match doesn't delete it, if the last watcher has left since"
    with test_tabs {
  play(() => {
    (ann, bo, code) = with_dolly()
    wait(5m)
    send_home(ann, code, "Bo")
    tab = ann.open_tab("/matches/{code}")
    for step in ["Match options", "Leave this match"] { tab.click(step) }
    expect tab.is_visible("That ends the match. You'll keep your points and your place.")
    walk_off(bo, code)
    wait(2s)
    tab.click("Leave")
    expect tab.is_visible("The match moved on while you were deciding, so nobody has gone.")
    expect board_of(ann, code).stage is :choosing(_)
  })
}
