// What has to be in view at once, in a window that's 800 high and either 1280 or 390 wide.
import test_tabs { BrowserTab, css }
import server/scenarios { TestClient, wait }
import ../share/fence_clock { FenceClock }
import ../share/limits { FenceCount, Title }
import ../share/standby { Standby }
import ./account { joined, joined_as }
import ./helpers {
  board_of, clock_bar, crowd_of, deadline_of, gathered, make_choice, make_choices, on_device,
  revealed, send_home, started, wait_until, walk_off,
}
import ./lobby
import ./main { play }
import ./rematch

with scenarios, test_tabs

const long_title = "The grand autumn championship of the Lower Meadow flock 2027"

// How many of these are whole in the window, and not behind its bars or any of the `covers`.
fn count_in_view(tab: BrowserTab, selector: Str, width: Int, covers: [Str] = []) -> Int {
  bars: List<Str> = [".shell > header", ".shell nav"]
  hidden = (bars + covers).map(cover => tab.bounding_box(css(cover)))
  tab.bounding_boxes(css(selector)).count(box => {
    0.0 <= box.x
      and box.x + box.width <= F64(width)
      and 0.0 <= box.y
      and box.y + box.height <= 800.0
      and not hidden.any(cover => cover.overlaps(box))
  })
}

fn expect_time_in_view(tab: BrowserTab, width: Int) {
  expect count_in_view(tab, ".clock-bar", width) == 1
  bar = tab.bounding_box(css(".clock-bar"))
  expect not tab.bounding_boxes(css("h1, [role=tab], .sign, .option")).any(box => box.overlaps(bar))
}

fn expect_fence_in_view(tab: BrowserTab, width: Int, sheep_count: Int, is_timed: Bool = false) {
  wait(1s)
  expect count_in_view(tab, "h1", width) == 1
  expect count_in_view(tab, ".sign", width, covers: [".card:has(.options)"]) == 2
  expect count_in_view(tab, ".option", width) == sheep_count + 1
  expect count_in_view(tab, ".card:has(.options) .primary", width) == 1
  expect not tab.overflows_horizontally(css(".option"))
  if is_timed { expect_time_in_view(tab, width) }
}

// ## In any flock

test "every fence opens with any time left and all that it takes to choose in view, in any flock" {
  set_time_limit(5m)
  width = each(1280, 390)
  title: Title = each("Friday", long_title)
  (sheep_count, fence_count, clock): (Int, FenceCount, FenceClock?) = each(
    (3, 12, none),
    (6, 12, none),
    (9, 12, none),
    (12, 12, none),
    (12, 5, none),
    (3, 12, :half_minute),
    (12, 12, :half_minute),
  )

  is_timed = clock is not none
  play(() => {
    people = crowd_of(sheep_count)
    code = gathered(people, fence_count, title, clock)
    tab = people[0].open_tab("/matches/{code}")
    tab.resize(width, 800)
    tab.click("Start the match")
    expect_fence_in_view(tab, width, sheep_count, is_timed)

    // Each wave is a line of commentary, so watching a fence to its end scrolls the page.
    make_choices(people, code, List.filled_by(sheep_count, i => i))
    wait(1s)
    if is_timed { expect_time_in_view(tab, width) }
    tab.click("Skip")
    tab.focus("On to fence 2")
    if is_timed { expect count_in_view(tab, ".clock-bar", width) == 1 }
    tab.click("On to fence 2")
    expect_fence_in_view(tab, width, sheep_count, is_timed)

    walk_off(people[1], code)
    expect_fence_in_view(tab, width, sheep_count - 1, is_timed)
    if is_timed {
      wait(30s)
      expect_fence_in_view(tab, width, sheep_count - 1, is_timed)
      expect clock_bar(tab) == ["The flock is napping until someone chooses."]
    }
  })
}

test "the warning of the last ten seconds is in view with the rest, and moves no choice" {
  set_time_limit(5m)
  width = each(1280, 390)
  title: Title = each("Friday", long_title)
  not_counted = "doesn't count until it's locked in."
  play(() => {
    people = crowd_of(12)
    code = gathered(people, fence_count: 12, title: title, clock: :half_minute)
    tab = people[0].open_tab("/matches/{code}")
    tab.resize(width, 800)
    tab.click("Start the match")
    deadline = deadline_of(people[0], code)
    make_choice(people[1], code, 0)
    tab.click("After 3")
    wait_until(deadline - 15s)
    expect clock_bar(tab) == ["0:15 left at fence 1"] and tab.count(css(".urgent")) == 0
    expect not tab.screen().contains(not_counted)
    controls = tab.bounding_boxes(css(".picker button"))
    calm = tab.bounding_box(css(".time-left"))

    wait_until(deadline - 9s)
    expect clock_bar(tab) == ["Hurry! 0:09 left at fence 1"]
    expect tab.bounding_box(css(".time-left")).height > calm.height
    expect tab.is_visible("Your 3 {not_counted}") and count_in_view(tab, ".promise", width) == 1
    expect tab.bounding_boxes(css(".picker button")) == controls
    expect_fence_in_view(tab, width, 12, is_timed: true)

    wait_until(deadline + 2s)
    expect revealed(people[0], code)[0][0] == 12
  })
}

fn expect_marks_clear(tab: BrowserTab, width: Int, dozer_count: Int) {
  expect count_in_view(tab, ".figure .dozed", width, covers: [".clock-bar"]) == dozer_count
  meadow = tab.bounding_box(css(".meadow"))
  marks = tab.bounding_boxes(css(".figure .dozed"))
  others = tab.bounding_boxes(css(".figure .sheep-art, .tag, .bubble, .sign"))
  for mark in marks {
    expect not others.any(other => other.overlaps(mark))
    expect marks.count(other => other.overlaps(mark)) == 1
    expect mark.y + mark.height <= meadow.y + meadow.height
  }
}

test "each dozer's mark shows, and covers no sheep, name or choice, on either side of the fence" {
  set_time_limit(5m)
  (width, sheep_count) = (each(1280, 390), each(4, 12))
  play(() => {
    people = List.filled_by(sheep_count, i => joined("WoollyWanda{i}"))
    code = started(
      people,
      fence_count: 12,
      title: long_title,
      clock: :half_minute,
      standbys: Standby.all,
    )
    make_choice(people[0], code, sheep_count - 1)
    tab = people[0].open_tab("/matches/{code}")
    tab.resize(width, 800)
    tab.set_reduced_motion(true)
    wait_until(deadline_of(people[0], code) + 2s)
    expect tab.is_visible("Time ran out…")
    expect_marks_clear(tab, width, sheep_count - 1)
    wait(10s)
    expect tab.is_visible("Watch again")
    expect_marks_clear(tab, width, sheep_count - 1)
  })
}

// ## With any names

const longest_name = "Wolfeschlegelsteinhausen ".repeat(4)

// The widest letter, the widest character, words that wrap badly, emoji, tall stacks of accents,
// and writing that runs right to left.
const awkward_texts: [Str] = [
  "W",
  "\u{fdfd}",
  "WWWWWWWWWW ",
  "🐑",
  "W\u{30d}\u{30d}\u{30d}\u{30d}",
  "דנה ",
]

fn filled_with(piece: Str, char_count: Int) -> Text {
  var text = ""
  for c in piece.repeat(char_count).chars {
    if text.char_count() < char_count { text.push_char(c) }
  }

  text
}

fn awkward_title(piece: Str) -> Title { Title.of(filled_with(piece, 60)) else panic("it fits") }

// The first of them will host, and the second is the one who'll go.
fn named_people(size: Int, host_name: Str, leaver_name: Str) -> List<TestClient> {
  List.filled_by(size, i => {
    joined_as("sheep{i}", if i == 0 { host_name } else if i == 1 { leaver_name } else { "Sam" })
  })
}

fn expect_told_to_choose_afresh(tab: BrowserTab, width: Int) {
  expect tab.has_text(css(".alert"), "has gone home, so everyone chooses afresh at this fence.")
  expect count_in_view(tab, ".alert", width, covers: [".picker"]) == 1
  expect not tab.overflows_horizontally(css("html, .alert"))
}

// The flock reaches its first fence, and then its second sheep leaves.
fn expect_fit_before_and_after_leaving(
  people: [TestClient],
  title: Title,
  clock: FenceClock,
  width: Int,
  has_touch_screen: Bool,
) {
  code = started(people, fence_count: 12, title: title, clock: clock)
  tab = on_device(people[2], "/matches/{code}", width, has_touch_screen)
  expect_fence_in_view(tab, width, people.size, is_timed: true)

  walk_off(people[1], code)
  expect_fence_in_view(tab, width, people.size - 1, is_timed: true)
  expect_told_to_choose_afresh(tab, width)
}

test "long names leave the clover in view, as a fence opens and after a leaving" {
  set_time_limit(5m)
  (width, has_touch_screen) = (each(390, 1280), each(true, false))
  (host_name, leaver_name) = each(
    ("Alexandria Catherine Montgomery-Fitzgerald", "Maria de los Angeles Fernandez Rodriguez"),
    (longest_name[..], longest_name[..]),
  )

  play(() => {
    people = named_people(12, host_name, leaver_name)
    expect_fit_before_and_after_leaving(people, long_title, :two_minutes, width, has_touch_screen)
  })
}

// A touch screen leaves less room, so this always has one.
test "an open fence fits the window with the longest names and title, however they're written" {
  set_time_limit(10m)
  (width, piece) = (each(390, 1280), awkward_texts[each(0..awkward_texts.size)])
  play(() => {
    (name, title) = (filled_with(piece, 100), awkward_title(piece))
    people = named_people(12, name, name)
    expect_fit_before_and_after_leaving(people, title, :one_day, width, has_touch_screen: true)
  })
}

test "a sheep's going brings the fence back into view, for someone who had scrolled down" {
  set_time_limit(10m)
  (width, has_touch_screen) = each((390, true), (390, false), (1280, false))
  (sheep_count, is_sent_home) = each((3, true), (7, false), (12, true), (12, false))
  play(() => {
    name = filled_with("W", 100)
    people = named_people(sheep_count, name, name)
    clock: FenceClock? = if is_sent_home { none } else { :two_minutes }
    code = started(people, fence_count: 12, title: awkward_title("W"), clock: clock)
    make_choices(people, code, List.filled(sheep_count, 1))
    make_choice(people[0], code, 1)
    if is_sent_home { wait(2m) }
    tab = on_device(people[0], "/matches/{code}", width, has_touch_screen)
    tab.focus("Peek")
    tab.scroll_by("Peek", 0.0, 400.0)
    if is_sent_home {
      send_home(people[0], code, board_of(people[0], code).flock[1].name)
    } else {
      walk_off(people[1], code)
    }

    expect_fence_in_view(tab, width, sheep_count - 1)
    expect_told_to_choose_afresh(tab, width)
  })
}

// ## On a phone

// On a phone, each line is about 24 pixels high.
fn title_lines(tab: BrowserTab) -> Int {
  wait(1s)
  (tab.bounding_box(css("h1")).height / 24.0).round().to_int() else panic("it has a height")
}

// Once the match is over, the title has the menu's room too.
test "on a phone, a long title is only cut short while its match is being played" {
  set_time_limit(2m)
  (title, whole_at_first, whole_at_end): (Title, Int, Int) =
    each((long_title, 3, 2), (awkward_title("WWWWWWWWWW "), 5, 5))
  play(() => {
    (ann, bo, cy) = (joined("Ann"), joined("Bo"), joined("Cy"))
    code = gathered([ann, bo, cy], fence_count: 1, title: title)
    tab = on_device(bo, "/matches/{code}", 390, has_touch_screen: true)
    expect title_lines(tab) == whole_at_first
    ann.send(Server.lobby.start(code))
    expect title_lines(tab) == 2
    walk_off(cy, code)
    expect title_lines(tab) == 1
    make_choices([ann, bo], code, [0, 1])
    expect title_lines(tab) == whole_at_end
  })
}

test "a long name leaves the rest of a button or a menu's item in view, on a phone" {
  set_time_limit(5m)
  name = each("Alexandria Catherine Montgomery-Fitzgerald", filled_with("W", 100))
  play(() => {
    people = named_people(2, "Ann", name)
    code = started(people, fence_count: 12)
    tab = on_device(people[0], "/matches/{code}", 390, has_touch_screen: true)
    tab.click("Match options")
    expect count_in_view(tab, ".reason", 390) == 1
    expect not tab.overflows_horizontally(css("[role=menu], [role=menuitem]"))
    tab.press("escape")

    for _ in 0..12 { make_choices(people, code, [1, 1]) }
    _ = people[1].send(Server.rematch.play_again(code))
    tab.reload()
    tab.focus(css(".podium button"))  // It may be below the winners' names.
    expect count_in_view(tab, ".podium button", 390) == 1
    expect not tab.overflows_horizontally(css("html, .podium, .podium button"))
  })
}

test "a long match with long names fits a phone" {
  set_time_limit(2m)
  play(() => {
    people = [joined("Ann"), joined("W".repeat(60))]
    code = started(people, fence_count: 12)
    make_choice(people[0], code, 0)
    tab = people[0].open_tab("/matches/{code}")
    tab.resize(360, 740)
    expect not tab.overflows_horizontally(css("html"))
    for _ in 0..12 { make_choices(people, code, [0, 1]) }
    wait(10s)
    expect tab.is_visible("At this fence") and not tab.overflows_horizontally(css("html"))
    for next in ["Results", "Matches"] {
      tab.click(next)
      expect not tab.overflows_horizontally(css("html"))
    }
  })
}
