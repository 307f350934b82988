// What the scenes share. `play`, which runs one, is in main.tests, and the people for it come from
// account.tests and people.tests, as Stet's guides expect.
import test_tabs { BrowserTab, css, open_blank_tab }
import server/scenarios { TestClient, wait }
import ../share/fence { Pasture }
import ../share/fence_clock { FenceClock }
import ../share/limits { FenceCount, Title }
import ../share/sheep { FarmSheep }
import ../share/standby { Standby }
import ./account { joined }
import ./board { Board }
import ./choices
import ./leaving
import ./lobby
import ./matches

// ## Setting up a match

const usual_standbys: [Standby] = [:stay_put, :lead, :follow]

// The first person hosts a match, the rest join it, and then the farm sheep are added. If it has a
// clock, the people take the standbys in turn. Returns its code.
pub fn gathered(
  people: [TestClient],
  fence_count: FenceCount = 2,
  title: Title = "Friday",
  clock: FenceClock? = none,
  standbys: [Standby] = usual_standbys,
  farm_sheep: [FarmSheep] = [],
) -> Text {
  picked = List.filled_by(people.size, i => clock.map(_ => standbys[i % standbys.size]))
  code = people[0].send(Server.matches.host(title, fence_count, clock, picked[0]))
  for i in 1..people.size { people[i].send(Server.lobby.join(code, picked[i])) }
  for sheep in farm_sheep { people[0].send(Server.lobby.add_farm_sheep(code, sheep)) }
  code
}

// The same match, at its first fence.
pub fn started(
  people: [TestClient],
  fence_count: FenceCount = 2,
  title: Title = "Friday",
  clock: FenceClock? = none,
  standbys: [Standby] = usual_standbys,
  farm_sheep: [FarmSheep] = [],
) -> Text {
  code = gathered(people, fence_count, title, clock, standbys, farm_sheep)
  people[0].send(Server.lobby.start(code))
  code
}

// Ann, Bo and Cy at the first of three fences, with the standbys Never, Lead and Follow.
pub fn timed_trio(clock: FenceClock = :half_minute) -> (TestClient, TestClient, TestClient, Text) {
  (ann, bo, cy) = (joined("Ann"), joined("Bo"), joined("Cy"))
  (ann, bo, cy, started([ann, bo, cy], fence_count: 3, clock: clock))
}

// People called sheep0, sheep1 and so on.
pub fn crowd_of(size: Int) -> List<TestClient> { List.filled_by(size, i => joined("sheep{i}")) }

// ## Making moves

pub fn make_choice(person: TestClient, code: Str, waits_for: Int) {
  person.send(Server.choices.choose(code, board_of(person, code).turn, waits_for))
}

pub fn make_choices(people: [TestClient], code: Str, choices: [Int]) {
  for i, person in people { make_choice(person, code, choices[i]) }
}

pub fn walk_off(person: TestClient, code: Str) {
  person.send(Server.leaving.leave(code, board_of(person, code).turn))
}

pub fn send_home(host: TestClient, code: Str, name: Str) {
  seen = board_of(host, code)
  sheep = seen.flock.first_where(it => it.name == name) else panic("it's in the flock")
  host.send(Server.leaving.send_home(code, seen.turn, sheep.id))
}

// Each call takes a little time, so this goes by the clock and doesn't add up waits.
pub fn wait_until(time: Moment) { wait(time - Clock.now()) }

// ## Reading a match back

pub fn board_of(person: TestClient, code: Str) -> Board { person.send(Server.board.of_match(code)) }

pub fn posted_clover(person: TestClient, code: Str) -> Pasture {
  :choosing(pasture) = board_of(person, code).stage else panic("no fence is open")
  pasture
}

pub fn deadline_of(person: TestClient, code: Str) -> Moment {
  board_of(person, code).deadline else panic("the clock is running")
}

// The choices at each fence that has been played.
pub fn revealed(person: TestClient, code: Str) -> List<List<Int>> {
  board_of(person, code).played.map(fence => fence.picks.map(pick => pick.waits_for))
}

// Who is marked at each fence.
pub fn dozers(person: TestClient, code: Str) -> List<List<Text>> {
  board_of(person, code).played
    .map(fence => fence.picks.filter(it => it.has_dozed).map(it => it.sheep.name))
}

// ## On the page

// Opens a person's page in a window that's 800 high.
pub fn on_device(
  person: TestClient,
  address: Str,
  width: Int,
  has_touch_screen: Bool,
) -> BrowserTab {
  // Only a blank tab can be given a touch screen, so this one just brings the cookies.
  person.open_tab("/how-to-play", browser: "device").close()
  tab = open_blank_tab("device")
  if has_touch_screen { tab.add_touch_screen() }
  tab.resize(width, 800)
  tab.visit(address)
  tab
}

pub fn lock_in(tab: BrowserTab, choice: Str) {
  tab.click(choice)
  tab.click("Lock it in")
}

pub fn clock_bar(tab: BrowserTab) -> List<Text> { tab.texts(css(".clock-bar")) }
