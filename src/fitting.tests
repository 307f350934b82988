// An open fence has to fit the window, whatever its sheep and its match are called.
import test_tabs { BrowserTab, css }
import server/scenarios { TestClient, wait }
import ../share/fence_clock { FenceClock }
import ../share/limits { Title }
import ./account { joined, joined_as }
import ./board { count_in_view, expect_fence_in_view }
import ./countdown { expect_time_in_view }
import ./helpers {
  board_of, gathered, make_choice, make_choices, on_device, send_home, started, walk_off,
}
import ./main { play }
import ./rematch
import ./lobby

with scenarios, test_tabs

const long_title = "The grand autumn championship of the Lower Meadow flock 2027"
const longest_name = "Wolfeschlegelsteinhausen ".repeat(4)

// The first of them will host, and the second is the one who'll go.
fn named_people(size: Int, host_name: Str, leaver_name: Str) -> List<TestClient> {
  List.filled_by(size, i => {
    joined_as("sheep{i}", if i == 0 { host_name } else if i == 1 { leaver_name } else { "Sam" })
  })
}

fn expect_told_to_choose_afresh(tab: BrowserTab, width: Int) {
  expect tab.has_text(css(".alert"), "has gone home, so everyone chooses afresh at this fence.")
  expect count_in_view(tab, ".alert", width, covers: [".picker"]) == 1
  expect not tab.overflows_horizontally(css("html, .alert"))
}

test "long names leave the clover in view, as a fence opens and after a leaving" {
  set_time_limit(5m)
  (width, has_touch_screen) = (each(390, 1280), each(true, false))
  (host_name, leaver_name) = each(
    ("Alexandria Catherine Montgomery-Fitzgerald", "Maria de los Angeles Fernandez Rodriguez"),
    (longest_name[..], longest_name[..]),
  )

  play(() => {
    people = named_people(12, host_name, leaver_name)
    code = started(people, fence_count: 12, title: long_title, clock: :two_minutes)
    tab = on_device(people[2], "/matches/{code}", width, has_touch_screen)
    expect_fence_in_view(tab, width, 12)
    expect_time_in_view(tab, width)

    walk_off(people[1], code)
    expect_fence_in_view(tab, width, 11)
    expect_time_in_view(tab, width)
    expect_told_to_choose_afresh(tab, width)
  })
}

// On a phone, each line is about 24 pixels high.
fn title_lines(tab: BrowserTab) -> Int {
  wait(1s)
  (tab.bounding_box(css("h1")).height / 24.0).round().to_int() else panic("it has a height")
}

// Once the match is over, the title has the menu's room too.
test "on a phone, a long title is only cut short while its match is being played" {
  set_time_limit(2m)
  (title, whole_at_first, whole_at_end): (Title, Int, Int) =
    each((long_title, 3, 2), (awkward_title("WWWWWWWWWW "), 5, 5))
  play(() => {
    (ann, bo, cy) = (joined("Ann"), joined("Bo"), joined("Cy"))
    code = gathered([ann, bo, cy], fence_count: 1, title: title)
    tab = on_device(bo, "/matches/{code}", 390, has_touch_screen: true)
    expect title_lines(tab) == whole_at_first
    ann.send(Server.lobby.start(code))
    expect title_lines(tab) == 2
    walk_off(cy, code)
    expect title_lines(tab) == 1
    make_choices([ann, bo], code, [0, 1])
    expect title_lines(tab) == whole_at_end
  })
}

// ## The worst that the app accepts

// The widest letter, the widest character, words that wrap badly, emoji, tall stacks of accents,
// and writing that runs right to left.
const awkward_texts: [Str] = [
  "W",
  "\u{fdfd}",
  "WWWWWWWWWW ",
  "🐑",
  "W\u{30d}\u{30d}\u{30d}\u{30d}",
  "דנה ",
]

fn filled_with(piece: Str, char_count: Int) -> Text {
  var text = ""
  for c in piece.repeat(char_count).chars {
    if text.char_count() < char_count { text.push_char(c) }
  }

  text
}

fn awkward_title(piece: Str) -> Title { Title.of(filled_with(piece, 60)) else panic("it fits") }

test "an open fence fits the window with the longest names and title, however they're written" {
  set_time_limit(10m)
  (width, piece) = (each(390, 1280), awkward_texts[each(0..awkward_texts.size)])
  play(() => {
    name = filled_with(piece, 100)
    people = named_people(12, name, name)
    code = started(people, fence_count: 12, title: awkward_title(piece), clock: :one_day)

    // A touch screen leaves less room.
    tab = on_device(people[2], "/matches/{code}", width, has_touch_screen: true)
    expect_fence_in_view(tab, width, 12)
    expect_time_in_view(tab, width)

    walk_off(people[1], code)
    expect_fence_in_view(tab, width, 11)
    expect_time_in_view(tab, width)
    expect_told_to_choose_afresh(tab, width)
  })
}

test "a sheep's going brings the fence back into view, for someone who had scrolled down" {
  set_time_limit(10m)
  (width, has_touch_screen) = each((390, true), (390, false), (1280, false))
  (sheep_count, is_sent_home) = each((3, true), (7, false), (12, true), (12, false))
  play(() => {
    name = filled_with("W", 100)
    people = named_people(sheep_count, name, name)
    clock: FenceClock? = if is_sent_home { none } else { :two_minutes }
    code = started(people, fence_count: 12, title: awkward_title("W"), clock: clock)
    make_choices(people, code, List.filled(sheep_count, 1))
    make_choice(people[0], code, 1)
    if is_sent_home { wait(2m) }
    tab = on_device(people[0], "/matches/{code}", width, has_touch_screen)
    tab.focus("Peek")
    tab.scroll_by("Peek", 0.0, 400.0)
    if is_sent_home {
      send_home(people[0], code, board_of(people[0], code).flock[1].name)
    } else {
      walk_off(people[1], code)
    }

    expect_fence_in_view(tab, width, sheep_count - 1)
    expect_told_to_choose_afresh(tab, width)
  })
}

test "a long name leaves the rest of a button or a menu's item in view, on a phone" {
  set_time_limit(5m)
  name = each("Alexandria Catherine Montgomery-Fitzgerald", filled_with("W", 100))
  play(() => {
    people = named_people(2, "Ann", name)
    code = started(people, fence_count: 12)
    tab = on_device(people[0], "/matches/{code}", 390, has_touch_screen: true)
    tab.click("Match options")
    expect count_in_view(tab, ".reason", 390) == 1
    expect not tab.overflows_horizontally(css("[role=menu], [role=menuitem]"))
    tab.press("escape")

    for _ in 0..12 { make_choices(people, code, [1, 1]) }
    _ = people[1].send(Server.rematch.play_again(code))
    tab.reload()
    tab.focus(css(".podium button"))  // It may be below the winners' names.
    expect count_in_view(tab, ".podium button", 390) == 1
    expect not tab.overflows_horizontally(css("html, .podium, .podium button"))
  })
}
