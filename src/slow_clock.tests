// The time left, on a connection that's slow for a while.
import test_server { NetworkMode }
import test_tabs { BrowserTab, css }
import server/scenarios { wait }
import ./account { joined }
import ./choices { make_choice }
import ./deadlines { deadline_of, wait_until }
import ./lobby
import ./main { play }
import ./timed_matches { gathered_timed }

with scenarios, test_tabs

const between_looks = 100ms

// Gives none while the page shows no time.
fn time_shown(tab: BrowserTab) -> Duration? {
  text = try tab.texts(css(".time-left")).first()
  (minutes, seconds) = (try text.replace("Hurry! ", "").strip_suffix(" left")).cut(':')
  1m * (try minutes.to_int()) + 1s * (try (try seconds).to_int())
}

fn expect_no_false_promise(tab: BrowserTab, deadline: Moment) {
  if time_shown(tab) is some(shown) { expect shown - max(0s, deadline - Clock.now()) <= 1s }
}

fn watch_until(end: Moment, tab: BrowserTab, deadline: Moment) {
  while Clock.now() < end {
    expect_no_false_promise(tab, deadline)
    wait(min(between_looks, end - Clock.now()))
  }
}

// Holds the page's next request for the time, or the reply to it, until `end`.
fn hold_the_time(tab: BrowserTab, holds_reply: Bool, end: Moment) {
  delay = end - Clock.now()
  mode: NetworkMode = if holds_reply { :late_reply(delay) } else { :late_request(delay) }
  tab.set_network(mode, only: "server_time", optional: true)
}

test "a stall as a fence opens leaves the countdown right, in the match and at home" {
  (holds_reply, is_home) = (each(true, false), each(false, true))
  play(() => {
    (ann, bo, cy) = (joined("Ann"), joined("Bo"), joined("Cy"))
    code = gathered_timed([ann, bo, cy])
    tab = ann.open_tab(if is_home { "/" } else { "/matches/{code}" })
    stall_end = Clock.now() + 6s
    hold_the_time(tab, holds_reply, stall_end)
    ann.send(Server.lobby.start(code))
    deadline = deadline_of(ann, code)
    make_choice(bo, code, 0)
    while Clock.now() < stall_end {
      hold_the_time(tab, holds_reply, stall_end)
      watch_until(Clock.now() + between_looks, tab, deadline)
    }

    tab.set_network(:ok)
    if not is_home { tab.click("Never") }
    watch_until(deadline - 9s, tab, deadline)
    expect tab.texts(css(".urgent")) == ["Hurry! 0:09 left"]
    expect is_home or tab.is_visible("Your Never doesn't count until it's locked in.")
    watch_until(deadline, tab, deadline)
  })
}
