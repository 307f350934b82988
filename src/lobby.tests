import tasks
import test_tabs { css, open_tab }
import server/scenarios { TestClient, anonymous, checkpoint, wait }
import ./account { join_by_form, joined, mailed_code, signed_in }
import ./helpers { board_of, crowd_of, gathered, make_choices, started }
import ./main { play, play_at_usual_pace }
import ./people
import ./reset

with scenarios

test "joining twice makes one sheep, and a wrong code is explained" {
  play(() => {
    (ann, bo) = (joined("Ann"), joined("Bo"))
    code = gathered([ann, bo, bo])
    expect board_of(bo, code).flock.map(sheep => sheep.name) == ["Ann", "Bo"]
    for wrong in ["W".repeat(0), "W".repeat(8), "🐑".repeat(5_000)] {
      expect bo.send(Server.lobby.join(wrong)) fails e and e.message == "No match has that code."
    }
  })
}

test "only the host sets a match up, and not once it has started" {
  play(() => {
    (ann, bo) = (joined("Ann"), joined("Bo"))
    code = gathered([ann, bo])
    setting_up = [Server.lobby.set_fence_count(code, 7), Server.lobby.start(code)]
    for call in setting_up {
      expect bo.send(call) fails e and e.message == "Only the host can do that."
    }

    for call in setting_up { ann.send(call) }
    expect board_of(bo, code).fence_count == 7 and board_of(bo, code).stage is :choosing(_)
    for call in setting_up {
      expect ann.send(call) fails e and e.message.contains("already started")
    }
  })
}

test "a host can't start alone, and nobody joins after the start" {
  play(() => {
    (ann, bo, cy) = (joined("Ann"), joined("Bo"), joined("Cy"))
    expect ann.send(Server.lobby.start(gathered([ann]))) fails e and e.message.contains("two sheep")
    code = started([ann, bo])
    expect cy.send(Server.lobby.join(code)) fails e and e.message.contains("already started")
  })
}

test "a stranger can't see or start a match, even if they're an admin" {
  play(() => {
    code = gathered([joined("Ann"), joined("Bo")])
    for stranger in [joined("Mal"), signed_in("admin")] {
      expect board_of(stranger, code) fails e and e.kind is :not_found
      expect stranger.send(Server.lobby.start(code)) fails e and e.kind is :not_found
    }
  })
}

test "of three people who race for the last place, one gets it" {
  play(() => {
    people = crowd_of(14)
    code = gathered(people[..11])
    replies = tasks.map_index(3, i => people[11 + i].post_call(Server.lobby.join(code)))
    expect replies.count(reply => reply.contains("This flock is full.")) == 2
    expect board_of(people[0], code).flock.size == 12
    expect people[0].send(Server.lobby.add_farm_sheep(code, :pip)) fails e
      and e.message == "This flock is full."
  })
}

test "a person can be in 20 unfinished matches, and no more" {
  play(() => {
    (ann, code) = (joined("Ann"), gathered([joined("Bo")]))
    for _ in 0..20 { _ = gathered([ann]) }
    expect gathered([ann]) fails e and e.message.contains("20 matches already")
    expect ann.send(Server.lobby.join(code)) fails e and e.message.contains("20 matches already")
  })
}

// ## Through the page

test "a host gathers one friend by the code, and a newcomer by the link" with test_tabs {
  play(() => {
    (ann, bo) = (joined("Ann").open_tab("/"), joined("Bo").open_tab("/"))
    ann.type("Match name", "Friday")
    ann.click("Gather a flock")
    expect ann.is_disabled("Start the match")

    bo.type("Match code", "nope")
    bo.click("Join")
    expect bo.is_visible("No match has that code.")
    bo.type("Match code", ann.texts(css(".code"))[0].lower_ascii())
    bo.click("Join")
    expect bo.is_visible("Waiting for Ann to start the match.")
      and not bo.is_visible("Start the match")

    ann.click("Copy invite link")
    (link, path) = (ann.copied() else "", ann.address().replace("matches", "join"))
    expect link.starts_with("http") and link.ends_with(path)
    cy = open_tab(path)
    join_by_form(cy, "Cy")
    expect cy.is_visible("Hosted by Ann · 2 sheep · 5 fences")
    cy.click("Join this flock")

    ann.type("Fences", "3")
    wait(1s)
    expect bo.texts(css(".flock .name")) == ["Ann", "Bo", "Cy"]
    expect cy.is_visible("Hosted by Ann · 3 sheep · 3 fences")
  })
}

test "a host who is alone can start once she has added a farm sheep" with test_tabs {
  play(() => {
    ann = joined("Ann")
    tab = ann.open_tab("/matches/{gathered([ann])}")
    too_few = "It takes two sheep to make a flock."
    expect tab.is_disabled("Start the match") and tab.is_visible(too_few)
    tab.click("Add Dolly")
    expect tab.is_enabled("Start the match") and not tab.is_visible(too_few)
    expect tab.is_disabled("Add Dolly")
  })
}

test "an invitation leads its own sheep to the match, and tells others that it's over"
    with test_tabs {
  play(() => {
    (ann, bo) = (joined("Ann"), joined("Bo"))
    code = gathered([ann, bo], fence_count: 1)
    expect_way_back_in(bo, code)
    ann.send(Server.lobby.start(code))
    make_choices([ann, bo], code, [0, 1])
    expect_way_back_in(bo, code)

    tab = joined("Di").open_tab("/join/{code}")
    expect tab.is_visible("Hosted by Ann · 2 sheep · 1 fence")
      and tab.is_visible("This match is over.")
    expect tab.count(css(".invitation button, .invitation a")) == 0
  })
}

fn expect_way_back_in(person: TestClient, code: Str) {
  tab = person.open_tab("/join/{code}")
  expect tab.texts(css(".invitation button, .invitation a")) == ["Go to the match"]
  tab.click("Go to the match")
  expect tab.address() == "/matches/{code}"
}

test "someone who comes late to a match's own address is told that it has started" with test_tabs {
  play(() => {
    code = started([joined("Ann"), joined("Bo")])
    tab = joined("Cy").open_tab("/matches/{code}")
    tab.click("See its invitation")
    expect tab.is_visible("This match has already started.")
      and not tab.is_visible("Join this flock")
  })
}

test "a host's right-to-left name is kept apart from the numbers after it" with test_tabs {
  play(() => {
    since = checkpoint()
    signed_in("admin").send(Server.people.invite("דנה", "dana@example.com", :member))
    anonymous().send(Server.reset.set_password(mailed_code("dana", since), "a-password"))
    dana = signed_in("dana")
    tab = dana.open_tab("/{each("matches", "join")}/{gathered([dana])}")
    expect tab.texts(css("p bdi")) == ["דנה"]
  })
}

test "a quick player with many tabs open is never told to slow down" with test_tabs {
  set_time_limit(2m)
  play_at_usual_pace(() => {
    ann = joined("Ann")
    code = started([ann], fence_count: 12, farm_sheep: [:pip])
    tabs = List.filled_by(8, _ => ann.open_tab("/matches/{code}"))
    for number in 1..=12 {
      for step in ["Fence {number}", "Lead", "Lock it in", "Skip"] { tabs[0].click(step) }
    }

    wait(2s)
    expect board_of(ann, code).stage is :finished
    expect tabs.all(
      tab => tab.is_visible("Results") and not tab.received_text().contains("too_many")
    )
  })
}

test "one account can't try codes quickly, and its trying holds nobody else up" {
  set_time_limit(2m)
  is_joining = each(true, false)
  play_at_usual_pace(() => {
    (ann, bo, mal) = (joined("Ann"), joined("Bo"), joined("Mal"))
    (code, began) = (gathered([ann]), Clock.now())
    replies = List.filled_by(1_000, i => {
      if is_joining {
        mal.post_call(Server.lobby.join("{i}"))
      } else {
        mal.post_call(Server.lobby.invitation("{i}"))
      }
    })

    // That's 50 a second, after a burst of five seconds' worth.
    answered = replies.count(reply => reply.status() == 404)
    expect 250 <= answered <= 250 + (Clock.now() - began).ms() / 20
    expect replies.count(reply => reply.status() == 429) == 1_000 - answered
    bo.send(Server.lobby.join(code))
  })
}
