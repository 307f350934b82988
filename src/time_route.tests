import json
import server/scenarios { TestClient, anonymous }
import ./account { joined }
import ./helpers { board_of, deadline_of, gathered, make_choices, wait_until }
import ./lobby
import ./main { play }

with scenarios

fn deadlines_told(person: TestClient) -> List<Deadline> {
  json.decode<ServerTime>(person.get("/server_time").body).deadlines
}

test "the server's time comes with a person's own deadlines, and says which are firm" {
  play(() => {
    (ann, bo, di) = (joined("Ann"), joined("Bo"), joined("Di"))
    code = gathered([ann, bo], fence_count: 3, clock: :half_minute)
    expect deadlines_told(bo).is_empty()
    ann.send(Server.lobby.start(code))
    expect deadlines_told(bo) == [Deadline { time: deadline_of(bo, code), is_firm: true }]

    make_choices([ann, bo], code, [0, 1])
    (opened, time) = (Clock.now(), deadline_of(bo, code))
    expect 49.5s < time - opened <= 50s
    wait_until(opened + 19s)
    expect deadlines_told(bo) == [Deadline { time, is_firm: false }]
    wait_until(opened + 21s)
    expect deadlines_told(bo) == [Deadline { time, is_firm: true }]
    expect deadlines_told(di).is_empty() and anonymous().get("/server_time").status() == 401

    wait_until(time + 2s)
    expect board_of(bo, code).is_napping and deadlines_told(bo).is_empty()
  })
}
