// Setting up a match that has a clock.
import test_tabs { css, open_tab }
import server/scenarios { Reply, TestClient, stored_rows, wait }
import ../share/fence_clock { FenceClock }
import ./account { joined }
import ./helpers { board_of, gathered, make_choice, make_choices, send_home, timed_trio, walk_off }
import ./lobby
import ./main { play }
import ./matches
import ./rematch
import ./standbys

with scenarios

const needs_standby = "Pick a standby, for any fence that you miss."

// Sends what the page's types wouldn't let it.
fn post_raw(person: TestClient, call: Str, fields: [Str]) -> Reply {
  caller = person.with_header("idempotency-key", "key-{Random.below(1 << 40)}")
  caller.post("/_calls/{call}", "\{" + fields.join(",") + "}")
}

fn post_hosting(person: TestClient, fields: [Str]) -> Reply {
  usual: List<Str> = [`"title":"Friday"`, `"fence_count":3`]
  post_raw(person, "matches/host", usual + fields)
}

test "a match has no clock unless it's given one of the three" {
  play(() => {
    ann = joined("Ann")
    for wrong in [`"clock":45`, `"clock":45000`, `"clock":"45 seconds"`] {
      expect post_hosting(ann, [wrong, `"standby":"lead"`]).status() == 400
    }

    expect ann.send(Server.matches.current()).is_empty()
    expect post_hosting(ann, [`"clock":"half_minute"`, `"standby":"lead"`]).status() == 200
    expect board_of(ann, ann.send(Server.matches.host("Friday", 3))).clock is none
  })
}

test "the invitation and the match both show the clock" with test_tabs {
  (clock, shown) = each(
    (FenceClock.half_minute, "30 seconds"),
    (FenceClock.two_minutes, "2 minutes"),
    (FenceClock.one_day, "1 day"),
  )
  play(() => {
    ann = joined("Ann")
    code = gathered([ann], fence_count: 3, clock: clock)
    byline = "Hosted by Ann · 1 sheep · 3 fences · {shown} a fence"
    expect joined("Dee").open_tab("/join/{code}").is_visible(byline)
    expect ann.open_tab("/matches/{code}").is_visible(byline)
  })
}

test "a rematch has the same clock, and each who asks brings their standby as it last was" {
  clock = each(FenceClock.half_minute, FenceClock.one_day)
  play(() => {
    (ann, bo, cy, code) = timed_trio(clock)
    bo.send(Server.standbys.change(code, :stay_put))
    ann.send(Server.standbys.change(code, :follow))
    for _ in 0..3 { make_choices([ann, bo, cy], code, [0, 1, 2]) }
    next = bo.send(Server.rematch.play_again(code))
    expect board_of(bo, next).clock == clock and board_of(bo, next).my_standby == :stay_put
    expect ann.send(Server.rematch.play_again(code)) == next
    expect board_of(ann, next).my_standby == :follow

    // Cy comes by the code, and asking afterward doesn't undo what he picked.
    expect cy.send(Server.lobby.join(next)) fails e and e.message == needs_standby
    cy.send(Server.lobby.join(next, :lead))
    _ = cy.send(Server.rematch.play_again(code))
    expect board_of(cy, next).my_standby == :lead
  })
}

test "a sheep can be sent home before a timed match starts, and not after" with test_tabs {
  play(() => {
    (ann, bo, cy, code) = timed_trio(:one_day)
    send_home(ann, gathered([ann, bo, cy], clock: :half_minute), "Bo")
    make_choice(ann, code, 0)
    wait(1h)
    expect send_home(ann, code, "Bo") fails e
      and e.message == "This match has a clock, so nobody can be sent home."

    tab = ann.open_tab("/matches/{code}")
    expect not tab.screen().contains("two minutes")
    tab.click("Match options")
    expect tab.is_disabled("Send Bo home The clock keeps it moving")
  })
}

test "nobody hosts or joins a timed match without one of the four standbys" {
  play(() => {
    (ann, bo) = (joined("Ann"), joined("Bo"))
    code = gathered([ann], clock: :half_minute)
    expect bo.send(Server.matches.host("Friday", 3, :one_day)) fails e
      and e.message == needs_standby
    expect bo.send(Server.lobby.join(code)) fails e and e.message == needs_standby
    code_field = `"code":"` + code + `"`
    for wrong in [`"standby":2`, `"standby":"2"`, `"standby":null`] {
      expect post_hosting(bo, [`"clock":"one_day"`, wrong]).status() == 400
      expect post_raw(bo, "lobby/join", [code_field, wrong]).status() == 400
      expect post_raw(ann, "standbys/change", [code_field, wrong]).status() == 400
    }

    expect bo.send(Server.matches.current()).is_empty()
    expect board_of(ann, code).my_standby == :stay_put
    expect post_raw(bo, "lobby/join", [code_field, `"standby":"lead"`]).status() == 200
  })
}

test "a person sees and changes their own standby, until the match ends" {
  play(() => {
    (ann, bo) = (joined("Ann"), joined("Bo"))
    code = gathered([ann, bo], fence_count: 1, clock: :half_minute)
    bo.send(Server.standbys.change(code, :follow))
    bo.send(Server.lobby.join(code, :lead))
    expect [ann, bo].map(it => board_of(it, code).my_standby) == [:stay_put, :follow]
    expect joined("Mal").send(Server.standbys.change(code, :lead)) fails e and e.kind is :not_found

    ann.send(Server.lobby.start(code))
    make_choices([ann, bo], code, [0, 1])
    expect bo.send(Server.standbys.change(code, :lead)) fails e
      and e.message == "Too late. This match is over."
  })
}

test "a match with no clock has no standbys" {
  play(() => {
    (ann, bo) = (joined("Ann"), joined("Bo"))
    code = gathered([ann])
    bo.send(Server.lobby.join(code, :lead))
    if each(false, true) { ann.send(Server.lobby.start(code)) }
    expect bo.send(Server.standbys.change(code, :lead)) fails e
      and e.message == "This match has no clock, so it needs no standby."
    expect board_of(bo, code).my_standby is none
  })
}

test "a standby goes with its sheep, who picks again to come back" {
  play(() => {
    (ann, bo, cy) = (joined("Ann"), joined("Bo"), joined("Cy"))
    code = gathered([ann, bo, cy], clock: :half_minute)
    expect stored_rows("standbys").size == 3
    walk_off(bo, code)
    send_home(ann, code, "Cy")
    expect bo.send(Server.lobby.join(code)) fails e and e.message == needs_standby
    walk_off(ann, code)
    expect stored_rows("standbys").is_empty()
  })
}

// ## Through the page

test "hosting with a clock asks for a standby, and none is picked beforehand" with test_tabs {
  play(() => {
    ann = joined("Ann")
    tab = ann.open_tab("/")
    expect not tab.is_visible("Your standby")
    tab.type("Match name", "Friday")
    tab.type("Clock on each fence", "2 minutes")
    tab.click("Gather a flock")
    expect tab.is_visible(needs_standby) and ann.send(Server.matches.current()).is_empty()

    tab.type("Your standby", "Follow the first sheep (1)")
    tab.click("Gather a flock")
    hosted = board_of(ann, ann.send(Server.matches.current())[0].code)
    expect hosted.clock == :two_minutes and hosted.my_standby == :follow
  })
}

test "typing a timed match's code leads to its invitation, which asks for a standby"
    with test_tabs {
  play(() => {
    dee = joined("Dee")
    code = gathered([joined("Ann")], clock: :half_minute)
    tab = dee.open_tab("/")
    tab.type("Match code", code)
    tab.click("Join")
    expect tab.address() == "/join/{code}"
    tab.click("Join this flock")
    expect tab.is_visible(needs_standby) and dee.send(Server.matches.current()).is_empty()

    tab.type("Your standby", "Never")
    tab.click("Join this flock")
    expect tab.address() == "/matches/{code}" and board_of(dee, code).my_standby == :stay_put
  })
}

test "a standby is covered until its owner asks, in the lobby or at a fence" with test_tabs {
  play(() => {
    (ann, bo) = (joined("Ann"), joined("Bo"))
    code = gathered([ann, bo], fence_count: 1, clock: :half_minute)
    if each(true, false) { ann.send(Server.lobby.start(code)) }
    tab = bo.open_tab("/matches/{code}")
    expect tab.count(css(".standby select")) == 0
    tab.click("See or change")
    expect tab.value(css(".standby select")) == "lead"
    tab.type(css(".standby select"), "Never")
    wait(1s)
    expect board_of(bo, code).my_standby == :stay_put
    expect tab.value(css(".standby select")) == "stay_put"
  })
}

test "a visitor can read about the clock, the standby and the nap" with test_tabs {
  play(() => {
    expect open_tab("/how-to-play").texts(css("section h3"))
      == ["The clock", "Your standby", "Same again", "The nap"]
  })
}
