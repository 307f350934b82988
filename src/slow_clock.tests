// The time left, on a connection that's slow for a while.
import test_server { NetworkMode }
import test_tabs { BrowserTab, css }
import server/scenarios { wait }
import ./account { joined }
import ./helpers { deadline_of, gathered, make_choice, make_choices, timed_trio, walk_off }
import ./lobby
import ./main { play }

with scenarios, test_tabs

const between_looks = 100ms

// Gives none while the page shows no time.
fn time_shown(tab: BrowserTab) -> Duration? {
  text = try tab.texts(css(".time-left")).first()
  (minutes, seconds) = (try text.replace("Hurry! ", "").strip_suffix(" left")).cut(':')
  1m * (try minutes.to_int()) + 1s * (try (try seconds).to_int())
}

fn expect_no_false_promise(tab: BrowserTab, deadline: Moment) {
  if time_shown(tab) is some(shown) { expect shown - max(0s, deadline - Clock.now()) <= 1s }
}

fn watch_until(end: Moment, tab: BrowserTab, deadline: Moment) {
  while Clock.now() < end {
    expect_no_false_promise(tab, deadline)
    wait(min(between_looks, end - Clock.now()))
  }
}

// Holds the page's next request for the time, or the reply to it, until `end`.
fn hold_the_time(tab: BrowserTab, holds_reply: Bool, end: Moment) {
  delay = end - Clock.now()
  mode: NetworkMode = if holds_reply { :late_reply(delay) } else { :late_request(delay) }
  tab.set_network(mode, only: "server_time", optional: true)
}

test "a stall as a fence opens leaves the countdown right, in the match and at home" {
  (holds_reply, is_home) = (each(true, false), each(false, true))
  play(() => {
    (ann, bo, cy) = (joined("Ann"), joined("Bo"), joined("Cy"))
    code = gathered([ann, bo, cy], clock: :half_minute)
    tab = ann.open_tab(if is_home { "/" } else { "/matches/{code}" })
    stall_end = Clock.now() + 6s
    hold_the_time(tab, holds_reply, stall_end)
    ann.send(Server.lobby.start(code))
    deadline = deadline_of(ann, code)
    make_choice(bo, code, 0)
    while Clock.now() < stall_end {
      hold_the_time(tab, holds_reply, stall_end)
      watch_until(Clock.now() + between_looks, tab, deadline)
    }

    tab.set_network(:ok)
    if not is_home { tab.click("Never") }
    watch_until(deadline - 9s, tab, deadline)
    expect tab.texts(css(".urgent")) == ["Hurry! 0:09 left"]
    expect is_home or tab.is_visible("Your Never doesn't count until it's locked in.")
    watch_until(deadline, tab, deadline)
  })
}

// ## Any bad connection

fn expect_right_within_five_seconds(tab: BrowserTab, deadline: Moment) {
  tab.set_network(:ok)
  watch_until(Clock.now() + 5s, tab, deadline)
  expect time_shown(tab) is some(shown) and -1s <= shown - (deadline - Clock.now()) <= 1s
}

type Trouble = slow_replies | slow_requests | lost_replies | outage
type Tenths = Int where 1 <= it <= 120

// A slow request or reply takes the `delay`, even if that outlasts the spell.
data Spell { trouble: Trouble, delay: Tenths, length: Tenths, comes_back_to_tab: Bool }
type Spells = List<Spell> where 1 <= it.size <= 3

fn cause(tab: BrowserTab, spell: Spell) {
  end = Clock.now() + 100ms * spell.delay
  match spell.trouble {
    :slow_replies => hold_the_time(tab, holds_reply: true, end)
    :slow_requests => hold_the_time(tab, holds_reply: false, end)
    :lost_replies => tab.set_network(:lost_reply(1), only: "server_time", optional: true)
    :outage => tab.set_network(:offline)
  }
}

test "the countdown never shows a second too much, and is right soon after any trouble" (
  spells: Spells,
  is_home: Bool,
  is_later_fence: Bool,
) {
  set_time_limit(5m)
  play(() => {
    (ann, bo, cy) = (joined("Ann"), joined("Bo"), joined("Cy"))
    code = gathered([ann, bo, cy], clock: :two_minutes)
    tab = ann.open_tab(if is_home { "/" } else { "/matches/{code}" })
    cause(tab, spells[0])
    ann.send(Server.lobby.start(code))
    if is_later_fence { make_choices([ann, bo, cy], code, [1, 1, 1]) }
    deadline = deadline_of(ann, code)
    for spell in spells {
      if spell.comes_back_to_tab {
        tab.hide()
        cause(tab, spell)
        tab.show()
      }

      for _ in 0..spell.length {
        cause(tab, spell)
        watch_until(Clock.now() + between_looks, tab, deadline)
      }

      expect_right_within_five_seconds(tab, deadline)
    }

    // What was held the longest arrives by then.
    watch_until(Clock.now() + 8s, tab, deadline)
  })
}

// A leaving starts the clock afresh, without the 20 seconds that a later fence gets for watching.
test "a page that's cut off doesn't promise time that a leaving has taken away" {
  (is_home, is_offline, start) = (each(false, true), each(true, false), each(1s, 12s))
  play(() => {
    (ann, bo, cy, code) = timed_trio()
    make_choices([ann, bo, cy], code, [1, 1, 1])
    tab = ann.open_tab(if is_home { "/" } else { "/matches/{code}" })
    wait(start)
    if is_offline {
      tab.set_network(:offline)
    } else {
      tab.set_network(:lost_reply(test_server.every_time), only: "/_calls/")

      // This gets the reply to the request that was already waiting out of the way.
      make_choice(bo, code, 1)
    }

    walk_off(cy, code)
    deadline = deadline_of(ann, code)

    // No page can know at once that it's been cut off.
    wait(2.2s)
    watch_until(deadline - 10s, tab, deadline)
    expect_right_within_five_seconds(tab, deadline)
  })
}

test "a page that was cut off as a fence was played soon has the next one's time" {
  is_home = each(false, true)
  play(() => {
    (ann, bo, _, code) = timed_trio()
    tab = ann.open_tab(if is_home { "/" } else { "/matches/{code}" })
    tab.set_network(:lost_reply(test_server.every_time), only: "/")
    make_choice(bo, code, 1)
    wait(each(35s, 42s, 49s, 56s))
    expect_right_within_five_seconds(tab, deadline_of(ann, code))
  })
}

// The device may have slept meanwhile, with its clock stopped.
test "a tab that's shown again gives no time until the server has answered" {
  play(() => {
    (ann, _, _, code) = timed_trio(:two_minutes)
    (deadline, tab) = (deadline_of(ann, code), ann.open_tab("/matches/{code}"))
    tab.hide()
    wait(1m)
    hold_the_time(tab, holds_reply: true, Clock.now() + 6s)
    tab.show()
    expect time_shown(tab) is none
    expect_right_within_five_seconds(tab, deadline)
  })
}
