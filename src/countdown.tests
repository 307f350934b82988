// What the page shows of a timed match's clock.
import test_tabs { css }
import server/scenarios { host, kill, start, wait }
import ./helpers {
  board_of, clock_bar, deadline_of, gathered, lock_in, make_choice, make_choices, started,
  timed_trio, wait_until,
}
import ./lobby
import ./main { play }
import ./standbys

with scenarios, test_tabs

const napping = "The flock is napping until someone chooses."
const not_counted = "doesn't count until it's locked in."

test "the time left counts down, also while an earlier fence is being watched" {
  play(() => {
    (ann, bo, _, code) = timed_trio()
    deadline = deadline_of(ann, code)
    tab = bo.open_tab("/matches/{code}")
    make_choice(ann, code, 0)
    wait_until(deadline - 12s)
    expect clock_bar(tab) == ["0:12 left at fence 1"]
    wait_until(deadline + 1s)
    expect tab.is_visible("Skip") and clock_bar(tab) == ["0:49 left at fence 2"]
    wait(40s)
    expect tab.is_visible("Watch again") and clock_bar(tab) == ["Hurry! 0:09 left at fence 2"]
  })
}

test "the home screen counts down each timed match, and no other" {
  play(() => {
    (ann, bo, _, code) = timed_trio(:one_day)
    deadline = deadline_of(ann, code)
    quick = gathered([ann, bo], fence_count: 3, clock: :half_minute)
    untimed = started([ann, bo])
    tab = bo.open_tab("/")
    wait_until(deadline - 24h + 100s)
    ann.send(Server.lobby.start(quick))
    wait(5s)
    expect tab.texts(css(".match small")) == [
      "2 sheep · fence 1 of 2",
      "2 sheep · fence 1 of 3 · 0:25 left",
      "3 sheep · fence 1 of 3 · 23:58:15 left",
    ]
    expect clock_bar(bo.open_tab("/matches/{untimed}")).is_empty()
  })
}

test "the match and the home screen say that the flock is napping, until a choice wakes it" {
  play(() => {
    (ann, bo, _, code) = timed_trio()
    (home, tab) = (ann.open_tab("/"), bo.open_tab("/matches/{code}"))
    tab.click("After 2")
    wait(1m)
    expect clock_bar(tab) == [napping] and home.texts(css(".match .badge")) == ["Napping"]
    expect home.count(css(".time-left")) == 0

    tab.click("Lock it in")
    wait(300ms)
    expect clock_bar(tab) == ["0:30 left at fence 1"]
    wait(2s)
    expect home.texts(css(".match .badge")) == ["Your move"]
    expect home.texts(css(".time-left")) == ["0:28 left"]
  })
}

test "the last ten seconds stand out in the match and at home, and warn whoever has only picked" {
  (option, face) = each(("Lead", "0"), ("After 2", "2"), ("Never", "Never"))
  play(() => {
    (ann, bo, _, code) = timed_trio()
    deadline = deadline_of(ann, code)
    (home, tab) = (ann.open_tab("/"), bo.open_tab("/matches/{code}"))
    wait_until(deadline - 11s)
    expect [home, tab].all(it => it.texts(css(".time-left")) == ["0:11 left"])
    wait_until(deadline - 10s)
    expect [home, tab].all(it => it.texts(css(".urgent")) == ["Hurry! 0:10 left"])
    expect not tab.screen().contains(not_counted)
    tab.click(option)
    expect tab.texts(css(".promise[role=status]")) == ["Your {face} {not_counted}"]

    tab.click("Lock it in")
    wait(1s)
    expect tab.count(css(".urgent")) == 1 and not tab.screen().contains(not_counted)
    wait_until(deadline + 2s)
    expect [home, tab].all(it => it.count(css(".urgent")) == 0)
  })
}

test "a nap ends the hurry, and keeps what was picked" {
  play(() => {
    (ann, _, _, code) = timed_trio()
    tab = ann.open_tab("/matches/{code}")
    tab.click("After 2")
    wait(25s)
    expect tab.screen().contains(not_counted)
    wait(7s)
    expect clock_bar(tab) == [napping]
    expect tab.is_visible("You'll jump once 2 others have gone over.")
  })
}

test "the time is right on a device whose clock is wrong" {
  error = each(1h, -1h)
  play(() => {
    (ann, _, _, code) = timed_trio()
    phone = host("phone")
    phone.move_clock(error)
    (home, tab) = phone.run_function(() => (ann.open_tab("/"), ann.open_tab("/matches/{code}")))
    wait(10s)
    expect clock_bar(tab) == ["0:20 left at fence 1"]
    expect home.texts(css(".time-left")) == ["0:20 left"]
    expect [home, tab].all(it => it.count(css(".urgent")) == 0)
  })
}

test "the time goes on counting while the server is down" {
  play(() => {
    (ann, _, _, code) = timed_trio(:two_minutes)
    (deadline, tab) = (deadline_of(ann, code), ann.open_tab("/matches/{code}"))
    wait(1s)
    kill()
    wait_until(deadline - 45s)
    expect clock_bar(tab) == ["0:45 left at fence 1"]
    start([])
    wait_until(deadline - 5s)
    expect clock_bar(tab) == ["Hurry! 0:05 left at fence 1"]
  })
}

test "someone whose choice is held up past the deadline is told why it didn't count" {
  play(() => {
    (ann, bo, _, code) = timed_trio()
    make_choice(ann, code, 0)
    tab = bo.open_tab("/matches/{code}")
    wait_until(deadline_of(ann, code) - 2s)
    tab.set_network(:late_request(5s), only: "choose")
    lock_in(tab, "After 1")
    wait(7s)
    expect tab.screen().contains("Too late. Time ran out at that fence.")
    expect board_of(bo, code).my_choice is none
  })
}

test "an open page is sent nothing when someone else changes their standby" {
  play(() => {
    (ann, _, cy, code) = timed_trio(:two_minutes)
    tab = ann.open_tab(each("/", "/matches/{code}"))
    wait(3s)
    before = tab.received_text()
    cy.send(Server.standbys.change(code, :lead))
    wait(3s)
    expect tab.received_text() == before
  })
}

test "a fence marks who dozed, whenever it's watched" {
  play(() => {
    (ann, bo, cy, code) = timed_trio()
    make_choices([ann, bo], code, [0, 3])
    wait(32s)
    make_choices([ann, bo, cy, ann, bo, cy], code, [1; 6])
    tab = bo.open_tab("/matches/{code}")
    tab.click("Fence 1")
    expect tab.is_visible("Time ran out…")
    expect tab.texts(css(".figure:has(.dozed) .tag")) == ["Cy"]
    expect tab.texts(css(".bubble")) == ["Lead", "Never", "After 1"]
    tab.click("Skip")
    expect tab.texts(css(".figure .dozed")) == ["Dozed"]
    expect tab.texts(css(".picks td:has(.dozed) .name")) == ["Cy"]

    tab.click("Fence 2")
    expect tab.is_visible("Everyone has chosen…") and not tab.screen().contains("Dozed")
  })
}
