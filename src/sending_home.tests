// Sending a sheep home from a match that has started.
import server/scenarios { TestClient, wait }
import ./account { joined }
import ./choices { make_choice, make_choices }
import ./leaving
import ./lobby { board_of, started }
import ./main { play }

with scenarios

const too_soon = "The flock has two minutes to choose, and they aren't up yet."

fn send_home(host: TestClient, code: Str, name: Str) {
  seen = board_of(host, code)
  sheep = seen.flock.first_where(it => it.name == name) else panic("it's in the flock")
  host.send(Server.leaving.send_home(code, seen.turn, sheep.id))
}

// Ann leads at two of three fences, which puts her two points behind Bo and Cy. Only Bo has chosen
// at the third.
fn at_third_fence() -> (TestClient, TestClient, TestClient, Text) {
  (ann, bo, cy) = (joined("Ann"), joined("Bo"), joined("Cy"))
  code = started([ann, bo, cy], fence_count: 3)
  for _ in 0..2 {
    wait(5m)
    make_choices([ann, bo, cy], code, [0, 1, 1])
  }

  make_choice(bo, code, 1)
  (ann, bo, cy, code)
}

test "only a sheep that has kept the flock waiting for two minutes can be sent home" {
  play(() => {
    (ann, bo, _, code) = at_third_fence()
    before = board_of(bo, code)
    wait(119s)
    expect send_home(ann, code, "Cy") fails e and e.message == too_soon
    wait(1s)
    expect send_home(ann, code, "Bo") fails e
      and e.message == "That sheep has chosen, so it isn't keeping anyone waiting."
    expect board_of(bo, code) == before and before.my_choice == 1

    send_home(ann, code, "Cy")
    expect board_of(bo, code).flock.map(sheep => sheep.name) == ["Ann", "Bo"]
  })
}
