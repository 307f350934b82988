// What the page shows of a timed match's clock.
import test_tabs { BrowserTab, css }
import server/scenarios { host, kill, start, wait }
import ../share/limits { Title }
import ../share/standby { Standby }
import ./account { joined }
import ./board { count_in_view, expect_fence_in_view }
import ./helpers {
  board_of, crowd_of, deadline_of, gathered, lock_in, make_choice, make_choices, revealed, started,
  timed_trio, wait_until, walk_off,
}
import ./lobby
import ./main { play }
import ./standbys

with scenarios, test_tabs

const napping = "The flock is napping until someone chooses."
const not_counted = "doesn't count until it's locked in."

fn clock_bar(tab: BrowserTab) -> List<Text> { tab.texts(css(".clock-bar")) }

test "the time left counts down, also while an earlier fence is being watched" {
  play(() => {
    (ann, bo, _, code) = timed_trio()
    deadline = deadline_of(ann, code)
    tab = bo.open_tab("/matches/{code}")
    make_choice(ann, code, 0)
    wait_until(deadline - 12s)
    expect clock_bar(tab) == ["0:12 left at fence 1"]
    wait_until(deadline + 1s)
    expect tab.is_visible("Skip") and clock_bar(tab) == ["0:49 left at fence 2"]
    wait(40s)
    expect tab.is_visible("Watch again") and clock_bar(tab) == ["Hurry! 0:09 left at fence 2"]
  })
}

test "the home screen counts down each timed match, and no other" {
  play(() => {
    (ann, bo, _, code) = timed_trio(:one_day)
    deadline = deadline_of(ann, code)
    quick = gathered([ann, bo], fence_count: 3, clock: :half_minute)
    untimed = started([ann, bo])
    tab = bo.open_tab("/")
    wait_until(deadline - 24h + 100s)
    ann.send(Server.lobby.start(quick))
    wait(5s)
    expect tab.texts(css(".match small")) == [
      "2 sheep · fence 1 of 2",
      "2 sheep · fence 1 of 3 · 0:25 left",
      "3 sheep · fence 1 of 3 · 23:58:15 left",
    ]
    expect clock_bar(bo.open_tab("/matches/{untimed}")).is_empty()
  })
}

test "the match and the home screen say that the flock is napping, until a choice wakes it" {
  play(() => {
    (ann, bo, _, code) = timed_trio()
    (home, tab) = (ann.open_tab("/"), bo.open_tab("/matches/{code}"))
    tab.click("After 2")
    wait(1m)
    expect clock_bar(tab) == [napping] and home.texts(css(".match .badge")) == ["Napping"]
    expect home.count(css(".time-left")) == 0

    tab.click("Lock it in")
    wait(300ms)
    expect clock_bar(tab) == ["0:30 left at fence 1"]
    wait(2s)
    expect home.texts(css(".match .badge")) == ["Your move"]
    expect home.texts(css(".time-left")) == ["0:28 left"]
  })
}

test "the last ten seconds stand out in the match and at home, and warn whoever has only picked" {
  (option, face) = each(("Lead", "0"), ("After 2", "2"), ("Never", "Never"))
  play(() => {
    (ann, bo, _, code) = timed_trio()
    deadline = deadline_of(ann, code)
    (home, tab) = (ann.open_tab("/"), bo.open_tab("/matches/{code}"))
    wait_until(deadline - 11s)
    expect [home, tab].all(it => it.texts(css(".time-left")) == ["0:11 left"])
    wait_until(deadline - 10s)
    expect [home, tab].all(it => it.texts(css(".urgent")) == ["Hurry! 0:10 left"])
    expect not tab.screen().contains(not_counted)
    tab.click(option)
    expect tab.texts(css(".promise[role=status]")) == ["Your {face} {not_counted}"]

    tab.click("Lock it in")
    wait(1s)
    expect tab.count(css(".urgent")) == 1 and not tab.screen().contains(not_counted)
    wait_until(deadline + 2s)
    expect [home, tab].all(it => it.count(css(".urgent")) == 0)
  })
}

test "a nap ends the hurry, and keeps what was picked" {
  play(() => {
    (ann, _, _, code) = timed_trio()
    tab = ann.open_tab("/matches/{code}")
    tab.click("After 2")
    wait(25s)
    expect tab.screen().contains(not_counted)
    wait(7s)
    expect clock_bar(tab) == [napping]
    expect tab.is_visible("You'll jump once 2 others have gone over.")
  })
}

test "the time is right on a device whose clock is wrong" {
  error = each(1h, -1h)
  play(() => {
    (ann, _, _, code) = timed_trio()
    phone = host("phone")
    phone.move_clock(error)
    (home, tab) = phone.run_function(() => (ann.open_tab("/"), ann.open_tab("/matches/{code}")))
    wait(10s)
    expect clock_bar(tab) == ["0:20 left at fence 1"]
    expect home.texts(css(".time-left")) == ["0:20 left"]
    expect [home, tab].all(it => it.count(css(".urgent")) == 0)
  })
}

test "the time goes on counting while the server is down" {
  play(() => {
    (ann, _, _, code) = timed_trio(:two_minutes)
    (deadline, tab) = (deadline_of(ann, code), ann.open_tab("/matches/{code}"))
    wait(1s)
    kill()
    wait_until(deadline - 45s)
    expect clock_bar(tab) == ["0:45 left at fence 1"]
    start([])
    wait_until(deadline - 5s)
    expect clock_bar(tab) == ["Hurry! 0:05 left at fence 1"]
  })
}

test "someone whose choice is held up past the deadline is told why it didn't count" {
  play(() => {
    (ann, bo, _, code) = timed_trio()
    make_choice(ann, code, 0)
    tab = bo.open_tab("/matches/{code}")
    wait_until(deadline_of(ann, code) - 2s)
    tab.set_network(:late_request(5s), only: "choose")
    lock_in(tab, "After 1")
    wait(7s)
    expect tab.screen().contains("Too late. Time ran out at that fence.")
    expect board_of(bo, code).my_choice is none
  })
}

test "an open page is sent nothing when someone else changes their standby" {
  play(() => {
    (ann, _, cy, code) = timed_trio(:two_minutes)
    tab = ann.open_tab(each("/", "/matches/{code}"))
    wait(3s)
    before = tab.received_text()
    cy.send(Server.standbys.change(code, :lead))
    wait(3s)
    expect tab.received_text() == before
  })
}

test "a fence marks who dozed, whenever it's watched" {
  play(() => {
    (ann, bo, cy, code) = timed_trio()
    make_choices([ann, bo], code, [0, 3])
    wait(32s)
    make_choices([ann, bo, cy, ann, bo, cy], code, [1; 6])
    tab = bo.open_tab("/matches/{code}")
    tab.click("Fence 1")
    expect tab.is_visible("Time ran out…")
    expect tab.texts(css(".figure:has(.dozed) .tag")) == ["Cy"]
    expect tab.texts(css(".bubble")) == ["Lead", "Never", "After 1"]
    tab.click("Skip")
    expect tab.texts(css(".figure .dozed")) == ["Dozed"]
    expect tab.texts(css(".picks td:has(.dozed) .name")) == ["Cy"]

    tab.click("Fence 2")
    expect tab.is_visible("Everyone has chosen…") and not tab.screen().contains("Dozed")
  })
}

// ## Fitting the window

pub fn expect_time_in_view(tab: BrowserTab, width: Int) {
  expect count_in_view(tab, ".clock-bar", width) == 1
  bar = tab.bounding_box(css(".clock-bar"))
  expect not tab.bounding_boxes(css("h1, [role=tab], .sign, .option")).any(box => box.overlaps(bar))
}

test "a timed fence opens with the time left in view, beside all that it takes to choose" {
  set_time_limit(5m)
  (width, sheep_count) = (each(1280, 390), each(3, 12))
  title: Title = each("Friday", "The grand autumn championship of the Lower Meadow flock 2027")
  play(() => {
    people = crowd_of(sheep_count)
    code = gathered(people, fence_count: 12, title: title, clock: :half_minute)
    tab = people[0].open_tab("/matches/{code}")
    tab.resize(width, 800)
    tab.click("Start the match")
    expect_fence_in_view(tab, width, sheep_count)
    expect_time_in_view(tab, width)

    // Watching a fence to its end scrolls the page.
    make_choices(people, code, List.filled_by(sheep_count, i => i))
    wait(1s)
    expect_time_in_view(tab, width)
    tab.click("Skip")
    tab.focus("On to fence 2")
    expect count_in_view(tab, ".clock-bar", width) == 1
    tab.click("On to fence 2")
    expect_fence_in_view(tab, width, sheep_count)
    expect_time_in_view(tab, width)

    walk_off(people[1], code)
    expect_fence_in_view(tab, width, sheep_count - 1)
    expect_time_in_view(tab, width)
    wait(30s)
    expect_fence_in_view(tab, width, sheep_count - 1)
    expect_time_in_view(tab, width)
    expect clock_bar(tab) == [napping]
  })
}

test "the warning of the last ten seconds is in view with the rest, and moves no choice" {
  set_time_limit(5m)
  width = each(1280, 390)
  title: Title = each("Friday", "The grand autumn championship of the Lower Meadow flock 2027")
  play(() => {
    people = crowd_of(12)
    code = gathered(people, fence_count: 12, title: title, clock: :half_minute)
    tab = people[0].open_tab("/matches/{code}")
    tab.resize(width, 800)
    tab.click("Start the match")
    deadline = deadline_of(people[0], code)
    make_choice(people[1], code, 0)
    tab.click("After 3")
    wait_until(deadline - 15s)
    expect clock_bar(tab) == ["0:15 left at fence 1"] and tab.count(css(".urgent")) == 0
    expect not tab.screen().contains(not_counted)
    controls = tab.bounding_boxes(css(".picker button"))
    calm = tab.bounding_box(css(".time-left"))

    wait_until(deadline - 9s)
    expect clock_bar(tab) == ["Hurry! 0:09 left at fence 1"]
    expect tab.bounding_box(css(".time-left")).height > calm.height
    expect tab.is_visible("Your 3 {not_counted}") and count_in_view(tab, ".promise", width) == 1
    expect tab.bounding_boxes(css(".picker button")) == controls
    expect_fence_in_view(tab, width, 12)
    expect_time_in_view(tab, width)

    wait_until(deadline + 2s)
    expect revealed(people[0], code)[0][0] == 12
  })
}

fn expect_marks_clear(tab: BrowserTab, width: Int, dozer_count: Int) {
  expect count_in_view(tab, ".figure .dozed", width, covers: [".clock-bar"]) == dozer_count
  meadow = tab.bounding_box(css(".meadow"))
  marks = tab.bounding_boxes(css(".figure .dozed"))
  others = tab.bounding_boxes(css(".figure .sheep-art, .tag, .bubble, .sign"))
  for mark in marks {
    expect not others.any(other => other.overlaps(mark))
    expect marks.count(other => other.overlaps(mark)) == 1
    expect mark.y + mark.height <= meadow.y + meadow.height
  }
}

test "each dozer's mark shows, and covers no sheep, name or choice, on either side of the fence" {
  set_time_limit(5m)
  (width, sheep_count) = (each(1280, 390), each(4, 12))
  title: Title = "The grand autumn championship of the Lower Meadow flock 2027"
  play(() => {
    people = List.filled_by(sheep_count, i => joined("WoollyWanda{i}"))
    code =
      started(people, fence_count: 12, title: title, clock: :half_minute, standbys: Standby.all)
    make_choice(people[0], code, sheep_count - 1)
    tab = people[0].open_tab("/matches/{code}")
    tab.resize(width, 800)
    tab.set_reduced_motion(true)
    wait_until(deadline_of(people[0], code) + 2s)
    expect tab.is_visible("Time ran out…")
    expect_marks_clear(tab, width, sheep_count - 1)
    wait(10s)
    expect tab.is_visible("Watch again")
    expect_marks_clear(tab, width, sheep_count - 1)
  })
}
