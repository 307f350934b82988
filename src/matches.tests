import test_tabs { css }
import server/scenarios { TestClient, anonymous, kill, start, wait }
import ./account { joined }
import ./choices
import ./helpers { gathered, make_choices, posted_clover, send_home, started, walk_off }
import ./lobby
import ./main { play, play_at_usual_pace }
import ./rematch

with scenarios

test "a person's matches are listed newest first, and nobody else's are" with test_tabs {
  play(() => {
    (ann, bo) = (joined("Ann"), joined("Bo"))
    _ = ann.send(Server.matches.host("Monday", 1))
    _ = bo.send(Server.matches.host("Tuesday", 2))
    _ = ann.send(Server.matches.host("Friday", 7))
    tab = ann.open_tab("/")
    expect tab.texts(css(".match h2")) == ["Friday", "Monday"]
    expect tab.texts(css(".match small")) == ["1 sheep · 7 fences", "1 sheep · 1 fence"]
    expect anonymous().send(Server.matches.current()) fails e and e.kind is :signed_out
  })
}

test "a match is made once, even if the call is sent again after a restart" {
  play(() => {
    ann = joined("Ann")
    same_call = ann.with_header("idempotency-key", "first-match")
    code = same_call.send(Server.matches.host("Friday", 3))
    kill()
    start([])
    expect same_call.send(Server.matches.host("Friday", 3)) == code
    expect ann.send(Server.matches.current()).size == 1
  })
}

test "the home screen says whose move it is, and how each finished match went" with test_tabs {
  play(() => {
    (ann, bo) = (joined("Ann"), joined("Bo"))
    finished = started([ann, bo], fence_count: 1)
    points = posted_clover(ann, finished).far / 2 - 1
    make_choices([ann, bo], finished, [0, 1])
    make_choices([ann, bo, bo], started([ann, bo], fence_count: 3), [1, 1, 1])
    make_choices([ann], started([ann, bo]), [1])
    _ = gathered([bo, ann])

    tab = ann.open_tab("/")
    expect tab.texts(css(".match .badge")) == ["Gathering", "Waiting for others", "Your move"]
    expect tab.texts(css(".match small"))[2] == "2 sheep · fence 2 of 3"
    expect tab.texts(css(".past td")) == ["Friday", "Mar 1, 2027", "Bo", "2 of 2", "{points}"]
  })
}

test "the 50 newest finished matches are listed, and don't count toward a person's 20" {
  set_time_limit(2m)
  play(() => {
    (ann, bo) = (joined("Ann"), joined("Bo"))
    var newest_first = List<Text>()
    for _ in 0..51 {
      code = started([ann, bo], fence_count: 1)
      make_choices([ann, bo], code, [0, 1])
      newest_first.insert(0, code)
    }

    expect ann.send(Server.matches.past()).map(game => game.code) == newest_first[..50]
  })
}

test "a slow match is listed first when it ends, though 50 newer ones ended before it" {
  set_time_limit(2m)
  play(() => {
    bo = joined("Bo")
    codes = List.filled_by(51, i => {
      title: Title = if i == 0 { "Slow" } else { "Quick" }
      code = started([bo], fence_count: 1, title: title, farm_sheep: [:dolly])
      if i > 0 { make_choices([bo], code, [0]) }
      code
    })

    make_choices([bo], codes[0], [0])
    listed = bo.send(Server.matches.past())
    expect listed[0].title == "Slow"
    expect listed[1..].map(game => game.code) == codes[2..].reversed()
  })
}

type Ending = last_fence | other_leaves | other_is_sent_home | host_gives_up

// When each match ends, as a rank among them, and how.
type Endings = List<(u8, Ending)> where it.size <= 6

fn start_for(ending: Ending, ann: TestClient, bo: TestClient) -> Text {
  started([ann, bo], fence_count: 1, farm_sheep: if ending is :host_gives_up { [:pip] } else { [] })
}

fn end_by(ending: Ending, ann: TestClient, bo: TestClient, code: Str) {
  match ending {
    :last_fence => make_choices([ann, bo], code, [0, 1])
    :other_leaves => walk_off(bo, code)
    :other_is_sent_home | :host_gives_up => send_home(ann, code, "Bo")
  }

  if ending is :host_gives_up { walk_off(ann, code) }
}

test "finished matches are listed as they ended, latest first" (endings: Endings) {
  set_time_limit(2m)
  play(() => {
    (ann, bo) = (joined("Ann"), joined("Bo"))
    games = endings.map(((rank, ending)) => (rank, ending, start_for(ending, ann, bo)))
    wait(2m)
    var latest_first = List<Text>()
    for (_, ending, code) in games.sorted_by(game => game.0) {
      end_by(ending, ann, bo, code)
      latest_first.insert(0, code)
    }

    // A rematch saves the finished match again, which mustn't move it.
    if latest_first.last() is some(code) { _ = ann.send(Server.rematch.play_again(code)) }
    expect ann.send(Server.matches.past()).map(game => game.code) == latest_first
  })
}

test "a match needs a name, and from 1 to 12 fences" with test_tabs {
  play(() => {
    ann = joined("Ann")
    tab = ann.open_tab("/")
    tab.type("Match name", " ")
    tab.click("Gather a flock")
    expect tab.is_visible("Name the match, in up to 60 characters.")

    for count in [0, 12, 13] {
      caller = ann.with_header("idempotency-key", "fences-{count}")
      reply =
        caller.post("/_calls/matches/host", `{"title":"Friday","fence_count":` + "{count}" + `}`)
      expect (reply.status() == 200) == (count == 12)
    }
  })
}

test "a match's name can have 60 characters, however many bytes they take" with test_tabs {
  play(() => {
    ann = joined("Ann")
    tab = ann.open_tab("/")
    tab.type("Match name", "🐑".repeat(61))
    tab.click("Gather a flock")
    expect tab.is_visible("Name the match, in up to 60 characters.")
    tab.type("Match name", "🐑".repeat(60))
    tab.click("Gather a flock")
    expect ann.send(Server.matches.current()).map(game => game.title) == ["🐑".repeat(60)]
  })
}

// Nobody plays faster than this: one fence against a farm sheep, and then a rematch at once.
test "a person can play 200 matches in a day, and then has to wait" {
  set_time_limit(5m)
  play_at_usual_pace(() => {
    (ann, bo) = (joined("Ann"), joined("Bo"))
    var code = gathered([ann], fence_count: 1, farm_sheep: [:pip])
    for number in 1..=200 {
      if number > 1 { code = ann.send(Server.rematch.play_again(code)) }
      ann.send(Server.lobby.start(code))
      ann.send(Server.choices.choose(code, 1, 0))
      wait(5s)
    }

    refusal = "You've been in 200 matches in the last 24 hours. Come back later."
    friends = gathered([bo])
    wait(23h)
    expect gathered([ann]) fails e and e.message == refusal
    expect ann.send(Server.rematch.play_again(code)) fails e and e.message == refusal
    expect ann.send(Server.lobby.join(friends)) fails e and e.message == refusal

    // By now only the first few are over a day old.
    wait(44m)
    ann.send(Server.lobby.join(friends))
  })
}
