// The standby that repeats its owner's last choice.
import test_tabs { BrowserTab, css }
import server/scenarios { TestClient, kill, start, wait }
import ../share/standby { Standby }
import ./account { joined }
import ./choices
import ./helpers {
  board_of, deadline_of, dozers, make_choice, make_choices, posted_clover, revealed, started,
  wait_until, walk_off,
}
import ./lobby
import ./main { play }
import ./matches
import ./rematch
import ./standbys

with scenarios

// Their standbys are Never, Lead and Same again, and the match has just started.
fn with_cy_repeating() -> (TestClient, TestClient, TestClient, Text) {
  (ann, bo, cy) = (joined("Ann"), joined("Bo"), joined("Cy"))
  picked: [Standby] = [:stay_put, :lead, :same_again]
  code = started([ann, bo, cy], fence_count: 3, clock: :half_minute, standbys: picked)
  (ann, bo, cy, code)
}

// Only these people choose, and then time runs out.
fn time_out(people: [TestClient], code: Str, choices: [Int]) {
  make_choices(people, code, choices)
  wait_until(deadline_of(people[0], code) + 2s)
}

// Each sheep's wave and points at the last fence that was played.
fn last_fates(person: TestClient, code: Str) -> List<(Int?, Int)> {
  last = board_of(person, code).played.last() else panic("a fence has been played")
  last.outcome().fates.map(fate => (fate.wave, fate.points))
}

test "Same again repeats its owner's last choice, for as long as they doze" {
  play(() => {
    (ann, bo, cy, code) = with_cy_repeating()
    make_choices([ann, bo, cy], code, [0, 1, 2])
    third = posted_clover(ann, code).far / 3
    time_out([ann], code, [1])
    expect last_fates(ann, code) == [(some(2), third), (some(1), third - 1), (some(3), third)]

    kill()
    start([])
    clover = posted_clover(ann, code)
    time_out([ann], code, [3])
    expect last_fates(ann, code)
      == [(none, clover.near / 2), (some(1), clover.far - 1), (none, clover.near / 2)]
    expect revealed(ann, code) == [[0, 1, 2], [1, 0, 2], [3, 0, 2]]
    expect dozers(ann, code) == [[], ["Bo", "Cy"], ["Bo", "Cy"]]
  })
}

test "it plays Never until there's a choice to repeat, and pays to lead like any choice" {
  play(() => {
    (ann, bo, cy, code) = with_cy_repeating()
    near = posted_clover(ann, code).near
    time_out([ann, bo], code, [0, 1])
    expect last_fates(ann, code)[2] == (none, near)

    make_choices([ann, bo, cy], code, [0, 0, 0])
    third = posted_clover(ann, code).far / 3
    time_out([ann], code, [2])
    expect revealed(ann, code) == [[0, 1, 3], [0, 0, 0], [2, 0, 0]]
    expect last_fates(ann, code) == [(some(2), third), (some(1), third - 1), (some(1), third - 1)]
  })
}

test "it repeats what another standby played" {
  play(() => {
    (ann, bo, cy, code) = with_cy_repeating()
    time_out([ann, cy], code, [1, 1])
    bo.send(Server.standbys.change(code, :same_again))
    far = posted_clover(ann, code).far
    time_out([ann, cy], code, [3, 3])
    expect revealed(ann, code) == [[1, 0, 1], [3, 0, 3]]
    expect last_fates(ann, code)[1] == (some(1), far - 1)
  })
}

test "a rematch brings it along, with nothing to repeat yet" {
  play(() => {
    (ann, bo, cy, code) = with_cy_repeating()
    for _ in 0..3 { make_choices([ann, bo, cy], code, [1, 1, 0]) }
    next = cy.send(Server.rematch.play_again(code))
    expect board_of(cy, next).my_standby == :same_again
    expect ann.send(Server.rematch.play_again(code)) == next
    cy.send(Server.lobby.start(next))
    time_out([ann], next, [0])
    expect revealed(ann, next) == [[2, 0]] and dozers(ann, next) == [["Cy"]]
  })
}

test "it takes no notice of a later choice in another match" {
  play(() => {
    (ann, bo, cy, code) = with_cy_repeating()
    make_choices([ann, bo, cy], code, [0, 1, 2])
    other = started([ann, cy], clock: :half_minute)
    make_choices([ann, cy], other, [1, 0])
    time_out([ann], code, [1])
    expect revealed(ann, code)[1] == [1, 0, 2]
  })
}

// Bo's leaving also moves Cy up the flock, to where Bo's choice was.
test "once a sheep has left, a choice that the flock is too small for is repeated as Never" {
  (chosen, repeated) = each((0, 0), (1, 1), (2, 2), (3, 2))
  play(() => {
    (ann, bo, cy, code) = with_cy_repeating()
    make_choices([ann, bo, cy], code, [3 - chosen, 3 - chosen, chosen])
    walk_off(bo, code)
    for _ in 0..2 { time_out([ann], code, [0]) }
    expect revealed(ann, code)[1..] == [[0, repeated], [0, repeated]]
  })
}

test "it doesn't give away a choice that was taken back or set aside" {
  (has_played, is_set_aside) = (each(true, false), each(true, false))
  play(() => {
    (ann, bo, cy, code) = with_cy_repeating()
    if has_played { make_choices([ann, bo, cy], code, [0, 0, 1]) }
    make_choice(cy, code, 0)
    if is_set_aside {
      walk_off(bo, code)
    } else {
      cy.send(Server.choices.take_back(code, board_of(cy, code).turn))
    }

    time_out([ann], code, [0])
    never_jumps = board_of(ann, code).flock.size
    expect revealed(ann, code).last()?.last() == (if has_played { 1 } else { never_jumps })
  })
}

// ## Through the page

const offered: List<Text> = ["Lead (0)", "Follow the first sheep (1)", "Never", "Same again"]
const with_none_yet = "If there's none yet, it plays Never."

fn pick_on_the_way_in(tab: BrowserTab, button: Str) {
  expect tab.texts(css("[name=standby] option")) == ["Pick one…"] + offered
  expect tab.value("Your standby") == "" and tab.screen().contains(with_none_yet)
  tab.type("Your standby", "Same again")
  tab.click(button)
}

test "hosting and the invitation offer it last, explain it, and start with none picked"
    with test_tabs {
  play(() => {
    (ann, bo) = (joined("Ann"), joined("Bo"))
    tab = ann.open_tab("/")
    tab.type("Match name", "Friday")
    tab.type("Clock on each fence", "30 seconds")
    pick_on_the_way_in(tab, "Gather a flock")
    code = ann.send(Server.matches.current())[0].code
    pick_on_the_way_in(bo.open_tab("/join/{code}"), "Join this flock")
    expect [ann, bo].all(it => board_of(it, code).my_standby == :same_again)
  })
}

test "the match offers it last and explains it, and the fence shows what it played" with test_tabs {
  play(() => {
    (ann, bo, cy, code) = with_cy_repeating()
    tab = ann.open_tab("/matches/{code}")
    tab.click("See or change")
    expect tab.texts(css(".standby option")) == offered
    expect tab.has_text(css(".standby"), with_none_yet)
    tab.type(css(".standby select"), "Same again")
    wait(1s)
    expect board_of(ann, code).my_standby == :same_again

    make_choices([ann, bo, cy], code, [0, 1, 2])
    time_out([ann], code, [1])
    tab.click("Fence 2")
    expect tab.texts(css(".bubble")) == ["After 1", "Lead", "After 2"]
    expect tab.texts(css(".figure:has(.dozed) .tag")) == ["Bo", "Cy"]
  })
}
