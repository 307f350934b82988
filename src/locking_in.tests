// The choice that's played is the one that its owner's page showed.
import test_tabs { BrowserTab, css }
import server/scenarios { wait }
import ./account { joined }
import ./choices { lock_in, make_choice, make_choices, revealed }
import ./lobby { board_of, started }
import ./main { play }

with scenarios, test_tabs

// A person can press a control that's disabled, to no effect, but a test's click can't.
fn try_to_click(tab: BrowserTab, label: Str) {
  is_busy = tab.count(css("button[aria-busy=true]", text: label)) > 0
  if tab.is_visible(label) and tab.is_enabled(label) and not is_busy { tab.click(label) }
}

fn highlighted(tab: BrowserTab) -> List<Text> {
  tab.texts(css(".option[aria-pressed=true] strong"))
}

test "a pick can't be changed while it's on its way to the server" {
  play(() => {
    (ann, bo, cy) = (joined("Ann"), joined("Bo"), joined("Cy"))
    code = started([ann, bo, cy], fence_count: 3)
    make_choices([bo, cy], code, [3, 3])
    tab = ann.open_tab("/matches/{code}")
    tab.set_network(:late_request(1.5s))
    lock_in(tab, "Lead")
    for label in ["Never", "Lock it in"] { try_to_click(tab, label) }
    expect highlighted(tab) == ["0"] and not tab.screen().contains("You'll stay put")
    expect tab.is_visible("Your 0 is being locked in…")

    wait(10s)
    expect revealed(ann, code) == [[0, 3, 3]] and tab.is_visible("Ann leads, and pays a point.")
  })
}

test "a pick outlasts an outage, and can then be taken back with one press" {
  play(() => {
    (ann, bo, cy) = (joined("Ann"), joined("Bo"), joined("Cy"))
    code = started([ann, bo, cy], fence_count: 3)
    make_choice(bo, code, 3)
    tab = ann.open_tab("/matches/{code}")
    tab.set_network(:offline)
    lock_in(tab, "Lead")
    for _ in 0..8 {
      expect tab.is_disabled("Never") and highlighted(tab) == ["0"]
      wait(1s)
    }

    tab.set_network(:ok)
    tab.click("Peek")
    expect tab.is_visible("You'll jump first, and pay a point for it.")
    wait(3s)
    tab.click("Change my mind")
    lock_in(tab, "Never")
    make_choice(cy, code, 0)
    expect revealed(ann, code) == [[3, 3, 0]]
  })
}
