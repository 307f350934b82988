// The choice that's played is the one that its owner's page showed.
import test_server { NetworkMode }
import test_tabs { BrowserTab, css, role }
import server/scenarios { wait }
import ../share/standby { Standby }
import ./account { joined }
import ./helpers {
  board_of, crowd_of, gathered, lock_in, make_choice, make_choices, on_device, revealed, started,
  timed_trio, wait_until,
}
import ./main { play }
import ./matches
import ./leaving

with scenarios, test_tabs

// A person can press a control that's disabled, to no effect, but a test's click can't.
fn try_to_click(tab: BrowserTab, label: Str) {
  is_busy = tab.count(css("button[aria-busy=true]", text: label)) > 0
  button = role(:button, label)
  if tab.is_visible(button) and tab.is_enabled(button) and not is_busy { tab.click(button) }
}

fn highlighted(tab: BrowserTab) -> List<Text> {
  tab.texts(css(".option[aria-pressed=true] strong"))
}

test "a pick can't be changed while it's on its way to the server" {
  play(() => {
    (ann, bo, cy) = (joined("Ann"), joined("Bo"), joined("Cy"))
    code = started([ann, bo, cy], fence_count: 3)
    make_choices([bo, cy], code, [3, 3])
    tab = ann.open_tab("/matches/{code}")
    tab.set_network(:late_request(1.5s))
    lock_in(tab, "Lead")
    for label in ["Never", "Lock it in"] { try_to_click(tab, label) }
    expect highlighted(tab) == ["0"] and not tab.screen().contains("You'll stay put")
    expect tab.is_visible("Your 0 is being locked in…")

    wait(10s)
    expect revealed(ann, code) == [[0, 3, 3]] and tab.is_visible("Ann leads, and pays a point.")
  })
}

test "a pick outlasts an outage, and can then be taken back with one press" {
  play(() => {
    (ann, bo, cy) = (joined("Ann"), joined("Bo"), joined("Cy"))
    code = started([ann, bo, cy], fence_count: 3)
    make_choice(bo, code, 3)
    tab = ann.open_tab("/matches/{code}")
    tab.set_network(:offline)
    lock_in(tab, "Lead")
    for _ in 0..8 {
      expect tab.is_disabled("Never") and highlighted(tab) == ["0"]
      wait(1s)
    }

    tab.set_network(:ok)
    tab.click("Peek")
    expect tab.is_visible("You'll jump first, and pay a point for it.")
    wait(3s)
    tab.click("Change my mind")
    lock_in(tab, "Never")
    make_choice(cy, code, 0)
    expect revealed(ann, code) == [[3, 3, 0]]
  })
}

test "a pick that fails or is refused is reported, and another can then be locked in" {
  is_refused = each(false, true)
  play(() => {
    (ann, bo, cy) = (joined("Ann"), joined("Bo"), joined("Cy"))
    code = started([ann, bo, cy])
    tab = ann.open_tab("/matches/{code}")
    tab.set_network(if is_refused { :lost_request(1) } else { :offline })
    lock_in(tab, "Lead")
    if is_refused { cy.send(Server.leaving.leave(code, 1)) }
    wait(35s)
    tab.set_network(:ok)
    wait(5s)
    expect tab.screen().contains(if is_refused { "Too late." } else { "can't be reached." })
    expect board_of(ann, code).my_choice is none and not tab.screen().contains("being locked in")

    lock_in(tab, "After 1")
    expect board_of(ann, code).my_choice == 1
  })
}

test "the button that sent a pick keeps the focus, and one that's drawn afresh can't send it again" {
  looks_away = each(false, true)
  play(() => {
    (ann, bo) = (joined("Ann"), joined("Bo"))
    code = started([ann, bo])
    make_choices([ann, bo], code, [1, 1])
    tab = ann.open_tab("/matches/{code}")
    tab.click("Fence 2")
    tab.set_network(:offline)
    lock_in(tab, "Lead")
    if looks_away {
      for label in ["Fence 1", "Fence 2"] { tab.click(label) }
    }

    expect highlighted(tab) == ["0"]
    expect if looks_away { tab.is_disabled("Lock it in") } else { tab.is_focused("Lock it in") }

    // The call has failed by then.
    wait(40s)
    expect highlighted(tab).is_empty() == looks_away and tab.is_disabled("Lock it in") == looks_away
  })
}

// ## Any fidgeting, on any bad connection

const options: [Str] = ["Lead", "After 1", "After 2", "Never"]
const faces: [Str] = ["0", "1", "2", "Never"]

const faults: [NetworkMode] = [
  :late_request(1.5s),
  :late_reply(1.5s),
  :lost_request(2),
  :lost_reply(2),
  :offline,
]

type Pick = Int where 0 <= it <= 3
type Fidget = pick(Pick) | press | look_at_last_fence | pause
type Fidgets = List<Fidget> where it.size <= 6
type Fault = Int where 0 <= it < 5

test "the pick that's played is the only one shown since the press" (
  fault: Fault,
  pressed: Pick,
  fidgets: Fidgets,
) {
  set_time_limit(5m)
  play(() => {
    (ann, bo, cy) = (joined("Ann"), joined("Bo"), joined("Cy"))
    code = started([ann, bo, cy])
    make_choices([ann, bo, cy, bo, cy], code, [3; 5])
    tab = ann.open_tab("/matches/{code}")
    tab.click("Fence 2")
    tab.set_network(faults[fault])
    lock_in(tab, options[pressed])
    for fidget in fidgets {
      match fidget {
        :pick(other) => try_to_click(tab, options[other])
        :press => try_to_click(tab, "Lock it in")
        :look_at_last_fence => for label in ["Fence 1", "Fence 2"] { tab.click(label) }
        :pause => wait(700ms)
      }

      if tab.count(css(".option")) > 0 {
        expect highlighted(tab) == [faces[pressed]] and tab.screen().contains("being locked in")
      }
    }

    tab.set_network(:ok)
    wait(20s)
    expect revealed(ann, code)[1] == [pressed, 3, 3]
  })
}

test "the standby that's saved is the one that its form last showed" {
  (is_hosting, fault) = (each(true, false), faults[each(0..faults.size)])
  play(() => {
    ann = joined("Ann")
    (address, button) = if is_hosting {
      (Text("/"), "Gather a flock")
    } else {
      ("/join/{gathered([joined("Bo")], clock: :half_minute)}", "Join this flock")
    }

    tab = ann.open_tab(address)
    if is_hosting {
      tab.type("Match name", "Friday")
      tab.type("Clock on each fence", "1 day")
    }

    tab.type("Your standby", Standby.lead.label)
    tab.set_network(fault)
    tab.click(button)
    if tab.is_enabled("Your standby") { tab.type("Your standby", Standby.stay_put.label) }
    shown = Standby.from_name(tab.value("Your standby"))
    tab.set_network(:ok)
    wait(20s)
    expect board_of(ann, ann.send(Server.matches.current())[0].code).my_standby == shown
  })
}

// ## A second tap

fn middle_of(tab: BrowserTab, label: Str) -> (F64, F64) {
  box = tab.bounding_box(label)
  (box.x + box.width / 2.0, box.y + box.height / 2.0)
}

// Presses whatever is at this point of the window.
fn press_at(tab: BrowserTab, point: (F64, F64), is_by_finger: Bool = true) {
  page = tab.bounding_box(css("html"))
  (x, y) = (point.0 - page.x, point.1 - page.y)
  if is_by_finger {
    tab.finger_down(css("html"), x, y)
    tab.finger_up()
  } else {
    tab.point_at(css("html"), x, y)
    tab.pointer_down()
    tab.pointer_up()
  }
}

test "a second tap on the same spot leaves a choice locked in, in any flock" {
  set_time_limit(5m)
  sheep_count = each(2..=12)
  play(() => {
    people = crowd_of(sheep_count)
    for gap in [100ms, 600ms, 1.5s] {
      code = started(people, fence_count: 3, clock: :two_minutes)
      tab = on_device(people[1], "/matches/{code}", 390, has_touch_screen: true)
      tab.tap("Never")
      spot = middle_of(tab, "Lock it in")
      press_at(tab, spot)
      wait(gap)
      press_at(tab, spot)
      wait(3s)
      expect board_of(people[1], code).my_choice == sheep_count
      tab.close()
    }
  })
}

type StrayDelay = Int where 0 <= it <= 1_900  // in milliseconds

// Every button is pressed, so it doesn't matter which of them a layout puts under the finger.
test "no press undoes a choice for two seconds after it shows as locked in, and then one does" (
  is_slow: Bool,
  delay: StrayDelay,
) {
  set_time_limit(5m)
  play(() => {
    (ann, _, _, code) = timed_trio(:one_day)
    tab = ann.open_tab("/matches/{code}")

    // The second time round, she has already changed her mind once.
    for _ in 0..2 {
      if is_slow { tab.set_network(:late_request(1.5s)) }
      lock_in(tab, "Never")
      while not tab.is_visible("Your choice is locked in.") { wait(50ms) }
      shown = Clock.now()
      wait(Duration.from_ms(delay))
      for label in tab.texts(css("[role=tabpanel] button")) { try_to_click(tab, label) }
      wait_until(shown + 2s)
      expect board_of(ann, code).my_choice == 3 and tab.is_enabled("Change my mind")
      tab.click("Change my mind")
      expect board_of(ann, code).my_choice is none
    }
  })
}

test "a choice that was already in when its page opened can be taken back at once" {
  play(() => {
    (ann, _, _, code) = timed_trio()
    make_choice(ann, code, 3)
    expect ann.open_tab("/matches/{code}").is_enabled("Change my mind")
  })
}
