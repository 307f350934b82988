// What a rival learns from when his replies come, if he follows queries as a page does.
import tasks
import server/scenarios { TestClient, served_routes }
import ../share/standby { Standby }
import ./helpers { board_of, timed_trio, wait_until }
import ./main { play }
import ./standbys

with scenarios

const time_followed = 15s
const changes: [(Duration, Standby)] = [(3.3s, :lead), (8.1s, :stay_put), (12.9s, :follow)]

// A query's path, and its arguments as JSON.
data Query { path: Text, arguments: Text }

// `at` is in tenths of a second, since replies that are ready together are sent one at a time.
data Heard { at: Int, reply: Text }

fn escaped(text: Str) -> Text { text.bytes.map(byte => "%{Int(byte).hex(2)}").join("") }

// Repeats the request by which a page follows changes. A reply is a stamp, and then the query's
// status, with a hash and the result if that has changed. It has just the stamp for a path that
// can't be followed.
fn follow(person: TestClient, id: Str, query: Query, began: Moment) -> List<Heard> {
  var stamp = "none", hash = "unknown", heard = List<Heard>()
  while Clock.now() - began < time_followed {
    reply = person.with_timeout(1m)
      .with_header("stet-owner", id)
      .with_header("stet-unattended", "1")
      .with_header("prefer", "wait=15")
      .with_header("stet-stamp", stamp)
      .with_header("stet-queries", "{escaped(query.path)} {escaped(query.arguments)} {hash}")
      .post("/_calls/live", "")
    expect reply.status() == 200
    (new_stamp, result) = reply.body.cut('\u{1e}')
    said = result else panic("a reply has a stamp")
    if said.is_empty() { break }
    heard.push(Heard { at: (Clock.now() - began).ms() / 100, reply: said })
    stamp = new_stamp
    if said.words().list() is [_, new_hash, ..] { hash = new_hash }
  }

  heard
}

// What Bo hears of each query, while Cy changes his standby or does nothing.
fn overheard(
  bo: TestClient,
  cy: TestClient,
  code: Str,
  queries: [Query],
  is_changed: Bool,
) -> List<List<Heard>> {
  (id, began) = (board_of(bo, code).my_id, Clock.now())
  heard = tasks.map_index(queries.size + 1, i => {
    if i < queries.size { return follow(bo, id, queries[i], began) }
    for (time, standby) in changes {
      wait_until(began + time)
      if is_changed { cy.send(Server.standbys.change(code, standby)) }
    }

    List<Heard>()
  })

  heard[..queries.size]
}

// The server runs each followed query again after every save, and replies if its result has
// changed. So one that changes by itself, as the time does, gives away when anything is saved.
test "whatever a rival follows, a change of standby neither alters a reply nor brings one early" {
  set_time_limit(2m)
  play(() => {
    (_, bo, cy, code) = timed_trio(:one_day)
    shapes: List<Text> = ["\{}", "\{\"code\":\"{code}\"}"]
    queries =
      served_routes().flat_map(((_, path)) => shapes.map(arguments => Query { path, arguments }))
    quiet = overheard(bo, cy, code, queries, is_changed: false)
    changed = overheard(bo, cy, code, queries, is_changed: true)
    var followed = Set<Text>(), answered = Set<Text>()
    for i, query in queries {
      expect (query.path, changed[i]) == (query.path, quiet[i])
      first = quiet[i].first() else continue
      followed.add(query.path)
      if first.reply.starts_with("200") { answered.add(query.path) }
    }

    // If a new query fails this, add its arguments to `shapes`.
    expect answered.has("/_calls/board/of_match") and answered.size == followed.size
  })
}
