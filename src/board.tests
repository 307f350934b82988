// What the match's screen shows once fences have been played. The clover is random, so each figure
// is worked out here from what was posted.
import test_tabs { BrowserTab, css, open_tab }
import server/scenarios { wait }
import ../share/fence { Pasture }
import ./account { joined }
import ./helpers { lock_in, make_choice, make_choices, posted_clover, started }
import ./main { play }

with scenarios, test_tabs

fn rows(tab: BrowserTab, cells: Str, width: Int) -> List<Text> {
  tab.texts(css(cells)).chunks(width).map(row => row.join(" "))
}

fn over_the_fence(tab: BrowserTab) -> List<Text> { tab.texts(css(".over .tag")) }

test "a fence plays out a wave at a time, and the points come last" {
  play(() => {
    (ann, bo, cy) = (joined("Ann"), joined("Bo"), joined("Cy"))
    code = started([ann, bo, cy])
    Pasture { near, far } = posted_clover(ann, code)
    tab = ann.open_tab("/matches/{code}")
    lock_in(tab, "After 1")
    make_choices([bo, cy], code, [3, 0])
    wait(2s)
    expect tab.texts(css(".bubble")) == ["After 1", "Never", "Lead"]
      and over_the_fence(tab).is_empty()
    wait(1.4s)
    expect over_the_fence(tab) == ["Cy"]
    wait(1.4s)
    expect over_the_fence(tab) == ["Ann", "Cy"] and not tab.is_visible("After fence 1")
    expect not tab.is_visible("At this fence") and tab.texts(css(".tag.mine")) == ["Ann"]
    wait(1.4s)
    expect tab.is_visible("The flock splits.") and tab.is_visible("After fence 1")

    points = tab.texts(css(".bubble"))
    expect points.filter_map(it => it.to_int()) == [far / 2, near, far / 2 - 1]
    expect rows(tab, ".picks td", 3)
      == ["Ann After 1 {points[0]}", "Bo Never {points[1]}", "Cy Lead {points[2]}"]
    commentary = tab.texts(css(".commentary dd"))
    expect commentary[..3]
      == ["Cy leads, and pays a point.", "Ann follows.", "One sheep eats all {near} clover."]
    expect commentary[3].starts_with("{far} clover ÷ 2 sheep = {far / 2} each")

    tab.click("On to fence 2")
    expect tab.is_disabled("Lock it in") and over_the_fence(tab).is_empty()
  })
}

test "someone who comes back sees the fence that they missed before its points count" {
  play(() => {
    (ann, bo) = (joined("Ann"), joined("Bo"))
    code = started([ann, bo], fence_count: 4)
    first = posted_clover(ann, code).near / 2
    make_choices([ann, bo], code, [1, 1])
    total = first + posted_clover(ann, code).far / 2
    make_choices([ann, bo], code, [0, 1])

    tab = ann.open_tab("/matches/{code}")
    expect rows(tab, ".standings td", 3) == ["1 Ann {first}", "1 Bo {first}"]
    tab.click("Skip")
    expect rows(tab, ".standings td", 3) == ["1 Bo {total}", "2 Ann {total - 1}"]

    make_choice(ann, code, 0)
    tab.reload()
    expect tab.is_visible("Waiting for Bo") and tab.is_disabled("Fence 4")
    tab.click("Fence 1")
    wait(3s)
    tab.click("Watch again")
    expect tab.texts(css(".bubble")) == ["After 1", "After 1"]
    wait(3s)
    expect tab.is_visible("Standoff! Nobody led, so nobody moved.")
  })
}

test "the last fence leads to the winner and the scorecard" {
  play(() => {
    (ann, bo) = (joined("Ann"), joined("Bo"))
    code = started([ann, bo])
    first = posted_clover(ann, code).near / 2
    make_choices([ann, bo], code, [2, 1])
    second = posted_clover(ann, code).far / 2
    make_choice(ann, code, 0)
    tab = ann.open_tab("/matches/{code}")
    make_choice(bo, code, 1)
    wait(10s)
    expect tab.is_visible("Stampede! The whole flock went over.")

    tab.click("See who won")
    total = first + second
    expect tab.is_visible("Bo wins!") and tab.is_visible("{total} points from 2 fences")
    expect tab.texts(css(".standings .name")) == ["Bo", "Ann"]
    figures = tab.texts(css(".standings td")).filter_map(cell => cell.to_int())
    expect figures == [1, total, first, second, 2, total - 1, first, second - 1]
  })
}

test "sheep with the same points share the win" {
  play(() => {
    (ann, bo) = (joined("Ann"), joined("Bo"))
    code = started([ann, bo], fence_count: 1)
    make_choices([ann, bo], code, [1, 1])
    expect bo.open_tab("/matches/{code}").is_visible("Ann and Bo share the win!")
  })
}

test "a visitor can try out choices in the practice field" {
  play(() => {
    tab = open_tab("/")
    tab.click("See how to play")
    wait(10s)
    expect over_the_fence(tab) == ["Ada", "Ben", "Cleo"]
    expect tab.texts(css(".bubble")) == ["+5", "+6", "+6", "+9"]

    tab.type("Ada's choice", "After 1")
    wait(10s)
    expect tab.texts(css(".commentary dd"))
      == ["9 clover ÷ 4 sheep = 2 each, with 1 discarded.", "Nobody is there to eat its 20 clover."]
  })
}

test "a sheep that has jumped is drawn beyond the fence" {
  play(() => {
    tab = open_tab("/")
    middle = tab.bounding_box(css(".fence")).x + tab.bounding_box(css(".fence")).width / 2.0
    expect tab.bounding_box(css(".tag", text: "Cleo")).x > middle
    expect tab.bounding_box(css(".tag", text: "Dev")).x < middle
  })
}
