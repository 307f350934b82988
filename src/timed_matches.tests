// Setting up a match that has a clock.
import test_tabs { css }
import server/scenarios { Reply, TestClient, wait }
import ../share/fence_clock { FenceClock }
import ./account { joined }
import ./choices { make_choice, make_choices }
import ./lobby { board_of }
import ./main { play }
import ./sending_home { send_home }
import ./matches
import ./rematch
import ../share/limits { FenceCount }

with scenarios

// The first person hosts, and the rest join. Returns the match's code.
pub fn gathered_timed(
  people: [TestClient],
  clock: FenceClock = :half_minute,
  fence_count: FenceCount = 3,
) -> Text {
  code = people[0].send(Server.matches.host("Friday", fence_count, clock))
  for person in people[1..] { person.send(Server.lobby.join(code)) }
  code
}

// The ticket's usual match, which has just started.
pub fn ann_bo_and_cy(
  clock: FenceClock = :half_minute,
) -> (TestClient, TestClient, TestClient, Text) {
  (ann, bo, cy) = (joined("Ann"), joined("Bo"), joined("Cy"))
  code = gathered_timed([ann, bo, cy], clock)
  ann.send(Server.lobby.start(code))
  (ann, bo, cy, code)
}

// Sends what the page's types wouldn't let it.
fn post_raw(person: TestClient, call: Str, fields: [Str]) -> Reply {
  caller = person.with_header("idempotency-key", "key-{Random.below(1 << 40)}")
  caller.post("/_calls/{call}", "\{" + fields.join(",") + "}")
}

fn post_hosting(person: TestClient, fields: [Str]) -> Reply {
  usual: List<Str> = [`"title":"Friday"`, `"fence_count":3`]
  post_raw(person, "matches/host", usual + fields)
}

test "a match has no clock unless it's given one of the three" {
  play(() => {
    ann = joined("Ann")
    for wrong in [`"clock":45`, `"clock":45000`, `"clock":"45 seconds"`] {
      expect post_hosting(ann, [wrong]).status() == 400
    }

    expect ann.send(Server.matches.current()).is_empty()
    expect post_hosting(ann, [`"clock":"half_minute"`]).status() == 200
    expect board_of(ann, ann.send(Server.matches.host("Friday", 3))).clock is none
  })
}

test "the invitation and the match both show the clock" with test_tabs {
  (clock, shown) = each(
    (FenceClock.half_minute, "30 seconds"),
    (FenceClock.two_minutes, "2 minutes"),
    (FenceClock.one_day, "1 day"),
  )
  play(() => {
    ann = joined("Ann")
    code = gathered_timed([ann], clock)
    byline = "Hosted by Ann · 1 sheep · 3 fences · {shown} a fence"
    expect joined("Dee").open_tab("/join/{code}").is_visible(byline)
    expect ann.open_tab("/matches/{code}").is_visible(byline)
  })
}

test "a rematch has the same clock" {
  play(() => {
    (ann, bo, cy, code) = ann_bo_and_cy(:two_minutes)
    for _ in 0..3 { make_choices([ann, bo, cy], code, [0, 1, 2]) }
    expect board_of(bo, bo.send(Server.rematch.play_again(code))).clock == :two_minutes
  })
}

test "a sheep can be sent home before a timed match starts, and not after" with test_tabs {
  play(() => {
    (ann, bo, cy, code) = ann_bo_and_cy(:one_day)
    send_home(ann, gathered_timed([ann, bo, cy]), "Bo")
    make_choice(ann, code, 0)
    wait(1h)
    expect send_home(ann, code, "Bo") fails e
      and e.message == "This match has a clock, so nobody can be sent home."

    tab = ann.open_tab("/matches/{code}")
    expect not tab.screen().contains("two minutes")
    tab.click("Match options")
    expect tab.is_disabled("Send Bo home The clock keeps it moving")
  })
}
