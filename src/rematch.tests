import tasks
import test_tabs { css }
import server/scenarios { TestClient, wait }
import ./account { joined }
import ./helpers { board_of, make_choices, started }
import ./lobby
import ./main { play }
import ./leaving

with scenarios

// They play one fence with Pip. Returns the match's code.
fn finished(people: [TestClient]) -> Text {
  code = started(people, fence_count: 1, farm_sheep: [:pip])
  make_choices(people, code, people.map(_ => 1))
  code
}

test "people who ask for a rematch at once end up in the same one" {
  play(() => {
    people = [joined("Ann"), joined("Bo"), joined("Cy")]
    code = finished(people)
    codes = tasks.map_index(3, i => people[i].send(Server.rematch.play_again(code)))
    expect Set.of(codes).size == 1 and board_of(people[0], codes[0]).flock.size == 4
  })
}

test "a rematch has the name and all the fences of a match that ended early" {
  play(() => {
    (ann, bo) = (joined("Ann"), joined("Bo"))
    code = started([ann, bo], fence_count: 7)
    make_choices([ann, bo], code, [0, 1])
    ann.send(Server.leaving.leave(code, 2))
    next = board_of(bo, bo.send(Server.rematch.play_again(code)))
    expect next.title == "Friday" and next.fence_count == 7
  })
}

test "a rematch is only for the sheep of a match that's over" {
  play(() => {
    (ann, bo) = (joined("Ann"), joined("Bo"))
    expect ann.send(Server.rematch.play_again(started([ann, bo]))) fails e
      and e.message == "Finish this match first."
    expect bo.send(Server.rematch.play_again(finished([ann]))) fails e and e.kind is :not_found
  })
}

test "once a rematch has started or been abandoned, asking again makes another" {
  play(() => {
    (ann, bo) = (joined("Ann"), joined("Bo"))
    code = finished([ann, bo])
    first = ann.send(Server.rematch.play_again(code))
    ann.send(each(Server.lobby.start(first), Server.leaving.leave(first, 0)))
    second = bo.send(Server.rematch.play_again(code))
    expect second != first and board_of(bo, second).is_host
  })
}

test "the others are offered the rematch that one sheep asks for" with test_tabs {
  play(() => {
    people = [joined("Ann"), joined("Bo")]
    code = finished(people)
    (ann, bo) = (people[0].open_tab("/matches/{code}"), people[1].open_tab("/matches/{code}"))
    bo.click("Play again")
    wait(2s)
    ann.click("Join Bo's rematch")
    expect ann.address() == bo.address() and ann.is_visible("Hosted by Bo · 3 sheep · 1 fence")
    expect ann.texts(css(".flock .name")) == ["Pip", "Bo", "Ann"]
  })
}
