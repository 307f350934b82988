// An open fence has to fit the window, whatever its sheep and its match are called.
import test_tabs { BrowserTab, css }
import server/scenarios { TestClient, wait }
import ../share/fence_clock { FenceClock }
import ../share/limits { Title }
import ../share/standby { Standby }
import ./account { joined_as }
import ./board { count_in_view, expect_fence_in_view, on_device }
import ./countdown { expect_time_in_view }
import ./leaving { walk_off }
import ./lobby
import ./main { play }
import ./matches

with scenarios, test_tabs

const long_title = "The grand autumn championship of the Lower Meadow flock 2027"
const longest_name = "Wolfeschlegelsteinhausen ".repeat(4)

// The first of them hosts a match of 12 fences, and the second is the one who'll go.
fn flock_of(size: Int, host_name: Str, leaver_name: Str) -> List<TestClient> {
  List.filled_by(size, i => {
    joined_as("sheep{i}", if i == 0 { host_name } else if i == 1 { leaver_name } else { "Sam" })
  })
}

fn started_as(people: [TestClient], title: Title, clock: FenceClock?) -> Text {
  standby = clock.map(_ => Standby.lead)
  code = people[0].send(Server.matches.host(title, 12, clock, standby))
  for person in people[1..] { person.send(Server.lobby.join(code, standby)) }
  people[0].send(Server.lobby.start(code))
  code
}

fn expect_told_to_choose_afresh(tab: BrowserTab, width: Int) {
  expect tab.has_text(css(".alert"), "has gone home, so everyone chooses afresh at this fence.")
  expect count_in_view(tab, ".alert", width, covers: [".picker"]) == 1
  expect not tab.overflows_horizontally(css("html, .alert"))
}

test "long names leave the clover in view, as a fence opens and after a leaving" {
  set_time_limit(5m)
  (width, has_touch_screen) = (each(390, 1280), each(true, false))
  (host_name, leaver_name) = each(
    ("Alexandria Catherine Montgomery-Fitzgerald", "Maria de los Angeles Fernandez Rodriguez"),
    (longest_name[..], longest_name[..]),
  )

  play(() => {
    people = flock_of(12, host_name, leaver_name)
    code = started_as(people, long_title, :two_minutes)
    tab = on_device(people[2], "/matches/{code}", width, has_touch_screen)
    expect_fence_in_view(tab, width, 12)
    expect_time_in_view(tab, width)

    walk_off(people[1], code)
    expect_fence_in_view(tab, width, 11)
    expect_time_in_view(tab, width)
    expect_told_to_choose_afresh(tab, width)
  })
}
