// Plays generated moves on both the server and a plain model of one match, which is written from
// NOTES.md and README.md. After each move, they have to agree on whether it was accepted and on
// what everyone sees. The model has its own times and tests on purpose: if it called the server's
// code, one slip would change both.
import server/scenarios { Reply, TestClient, kill, start, wait }
import ../share/standby { Standby }
import ./account { joined }
import ./helpers { board_of, gathered, send_home }
import ./lobby
import ./main { play }

with scenarios

type Player = ann | bo | cy | di

// `Attempt` and `Fences` are small, so that a match often reaches its limits.
type Attempt = Int where -1 <= it <= 5
type Fences = Int where 1 <= it <= 3

type Move =
  | join(Standby?)
  | change_standby(Standby)
  | set_fences(Fences)
  | start
  | choose(Attempt)
  | choose_late
  | take_back
  | leave
  | leave_late
  | send_home(Player)
  | send_home_late(Player)

fn all_moves() -> List<Move> {
  var moves: List<Move> = [
    :join(none), :join(:lead), :change_standby(:lead), :set_fences(1), :start, :choose_late,
    :take_back, :leave, :leave_late,
  ]
  for attempt in -1..=5 { moves.push(:choose(attempt)) }
  for player in Player.all { moves.extend([:send_home(player), :send_home_late(player)]) }
  moves
}

type Step =
  | one(Player, Move)
  | rest_choose
  | one_chooses(Attempt)
  | pause
  | host_loses_patience(Player)
  | restart

type Steps = List<Step> where it.size <= 24

data Model {
  flock: List<Player> = [:ann, :bo, :cy],  // The first is the host.
  sent_home: Map<Player, Int> = Map(),     // at which fence
  fence_count: Int = 2,
  has_started: Bool = false,
  turn: Int = 0,
  waited: Duration = 0s,  // since the flock was last asked
  sealed: Map<Player, Int> = Map(),
  played: List<List<Int>> = [],
  is_timed: Bool = false,  // with a clock of 30 seconds
  deadline: Moment? = none,
  standbys: Map<Player, Standby> = Map(),
  dozed: List<List<Bool>> = [],
  last_played: Map<Player, Int> = Map(),
}

fn Model.is_over(self) -> Bool {
  @has_started and (@played.size == @fence_count or @flock.size < 2)
}

fn Model.is_open(self) -> Bool { @has_started and not @is_over() }

fn Model.accepts(self, player: Player, move: Move) -> Bool {
  (is_in, is_host) = (@flock.has(player), @flock.first() == player)
  match move {
    :join(standby) => is_in
      or (not @has_started and not @flock.is_empty() and (not @is_timed or standby is not none))
    :change_standby(_) => is_in and @is_timed and not @is_over()
    :set_fences(_) => is_host and not @has_started
    :start => is_host and not @has_started and @flock.size >= 2
    :choose(waits_for) => is_in and @is_open() and 0 <= waits_for <= @flock.size
    :choose_late | :leave_late | :send_home_late(_) => false
    :take_back => is_in and @is_open()
    :leave => (is_in or @sent_home.has(player)) and not @is_over()
    :send_home(other) => is_host
      and @flock.has(other)
      and not @is_over()
      and (not @has_started
        or (not @is_timed and other != player and not @sealed.has(other) and @waited >= 2m))
  }
}

fn Model.make(edit self, player: Player, move: Move) {
  match move {
    :join(standby) => if not @flock.has(player) {
      @flock.push(player)
      if @is_timed and standby is some(picked) { @standbys[player] = picked }
    }
    :change_standby(standby) => @standbys[player] = standby
    :set_fences(count) => @fence_count = count
    :start => {
      @has_started = true
      @ask_again()
    }
    :choose(waits_for) => {
      @sealed[player] = waits_for
      if @is_timed and @deadline is none { @deadline = Clock.now() + 30s }
      if @sealed.size == @flock.size { @play_fence(Clock.now()) }
    }
    :choose_late | :leave_late | :send_home_late(_) => {}
    :take_back => _ = @sealed.swap_remove(player)
    :leave => if @sent_home.swap_remove(player) is none { @remove(player) }
    :send_home(other) => {
      if @has_started { @sent_home[other] = @played.size + 1 }
      @remove(other)
    }
  }
}

fn Model.ask_again(edit self) {
  @turn += 1
  @waited = 0s
  @sealed = Map()
  @deadline = if @is_timed and not @is_over() { some(Clock.now() + 30s) } else { none }
}

fn Model.play_fence(edit self, time: Moment) {
  @dozed.push(@flock.map(sheep => not @sealed.has(sheep)))
  choices = @flock.map(sheep => @sealed.get(sheep) else @standby_choice(sheep))
  for i, sheep in @flock { @last_played[sheep] = choices[i] }
  @played.push(choices)
  @deadline = none
  if @is_over() { return }
  @ask_again()
  if @is_timed { @deadline = time + 50s }
}

fn Model.standby_choice(self, player: Player) -> Int {
  match @standbys[player] {
    :lead => 0
    :follow => 1
    :stay_put => @flock.size
    :same_again => match @last_played.get(player) {
      some(last) if last < @flock.size => last
      else => @flock.size
    }
  }
}

fn Model.meet_deadlines(edit self) {
  while @deadline is some(deadline) and deadline <= Clock.now() {
    if @sealed.is_empty() { @deadline = none } else { @play_fence(deadline) }
  }
}

fn Model.remove(edit self, player: Player) {
  @flock.retain(other => other != player)
  if @has_started { @ask_again() }
}

// The same match on the server. `people` and `ids` are in the order of `Player`.
data RealMatch { code: Text, people: List<TestClient>, ids: List<Text> }

fn RealMatch.post(self, player: Player, move: Move, turn: Int) -> Reply {
  @people[Int(player)].post_call(match move {
    :join(standby) => Server.lobby.join(@code, standby)
    :change_standby(standby) => Server.standbys.change(@code, standby)
    :set_fences(count) => Server.lobby.set_fence_count(@code, count)
    :start => Server.lobby.start(@code)
    :choose(waits_for) => Server.choices.choose(@code, turn, waits_for)
    :choose_late => Server.choices.choose(@code, turn - 1, 0)
    :take_back => Server.choices.take_back(@code, turn)
    :leave => Server.leaving.leave(@code, turn)
    :leave_late => Server.leaving.leave(@code, turn - 1)
    :send_home(other) => Server.leaving.send_home(@code, turn, @ids[Int(other)])
    :send_home_late(other) => Server.leaving.send_home(@code, turn - 1, @ids[Int(other)])
  })
}

fn make_in_both(real: RealMatch, edit model: Model, player: Player, move: Move) {
  status = real.post(player, move, model.turn).status()
  if model.accepts(player, move) {
    expect status == 200
    model.make(player, move)
  } else {
    expect 400 <= status < 500
  }
}

fn wait_in_both(edit model: Model, time: Duration) {
  wait(time)
  model.waited += time
  model.meet_deadlines()
}

// The server may take two seconds to act on a deadline. deadlines.tests covers those seconds.
fn keep_clear_of_deadline(edit model: Model) {
  if model.deadline is some(deadline) and deadline - Clock.now() < 3s {
    wait_in_both(edit model, 6s)
  }
}

fn compare_views(real: RealMatch, model: Model, player: Player) {
  person = real.people[Int(player)]
  is_in = model.flock.has(player) or model.sent_home.has(player)
  expect person.send(Server.matches.current()).size == Int(is_in and not model.is_over())
  expect person.send(Server.matches.past()).size == Int(is_in and model.is_over())
  if not is_in {
    expect board_of(person, real.code) fails e and e.kind is :not_found
    return
  }

  seen = board_of(person, real.code)
  expect seen.flock.map(sheep => sheep.id) == model.flock.map(sheep => real.ids[Int(sheep)])
  expect seen.sent_home.map(gone => (gone.sheep.id, gone.fence_number)).sorted()
    == model.sent_home.map((gone, fence_number) => (real.ids[Int(gone)], fence_number)).sorted()
  expect seen.host_name == model.flock[0].name and seen.is_host == (model.flock[0] == player)
  expect seen.fence_count == model.fence_count
  expect (seen.stage is :choosing(_), seen.stage is :finished) == (model.is_open(), model.is_over())
  expect seen.played.map(fence => fence.picks.map(pick => pick.waits_for)) == model.played
  expect seen.played.map(fence => fence.picks.map(pick => pick.has_dozed)) == model.dozed
  expect seen.my_standby == model.standbys.get(player)
  expect seen.is_napping == (model.is_timed and model.is_open() and model.deadline is none)
  expect match (seen.deadline, model.deadline) {
    (some(real_one), some(modeled)) => -1s < real_one - modeled < 1s
    (real_one, modeled) => real_one == modeled
  }

  if model.is_open() {
    expect seen.my_choice == model.sealed.get(player)
    expect seen.undecided.map(sheep => sheep.id)
      == model.flock.filter(sheep => not model.sealed.has(sheep)).map(sheep => real.ids[Int(sheep)])
  }
}

test "the server agrees with a plain model of a match" (starts_at_once: Bool, steps: Steps) {
  set_time_limit(5m)
  compare_with_model(is_timed: false, starts_at_once, steps)
}

test "the server agrees with a plain model of a timed match" (starts_at_once: Bool, steps: Steps) {
  set_time_limit(5m)
  compare_with_model(is_timed: true, starts_at_once, steps)
}

// Generated moves seldom leave Same again anything to repeat, so this gives it a fence to go by.
test "the server agrees with the model when everyone's standby is Same again" (steps: Steps) {
  set_time_limit(5m)
  var opening: List<Step> = [:one(:ann, :set_fences(3)), :one(:ann, :start), :rest_choose]
  for player in Player.all { opening.push(:one(player, :change_standby(:same_again))) }
  ending: List<Step> = [:one_chooses(0), :pause, :pause, :pause]
  compare_with_model(is_timed: true, starts_at_once: false, opening + steps + ending)
}

fn compare_with_model(is_timed: Bool, starts_at_once: Bool, steps: [Step]) {
  play(() => {
    people = Player.all.map(player => joined(player.name))
    code = gathered(people, clock: if is_timed { :half_minute } else { none })
    real = RealMatch { code, people, ids: board_of(people[0], code).flock.map(sheep => sheep.id) }
    var model = Model { is_timed }
    if is_timed {
      for i, standby in [Standby.stay_put, :lead, :follow] {
        model.standbys[Player.all[i]] = standby
      }
    }

    people[3].send(Server.leaving.leave(code, 0))
    if starts_at_once { make_in_both(real, edit model, :ann, :start) }

    for step in steps {
      match step {
        :one(player, move) => make_in_both(real, edit model, player, move)
        :rest_choose => for i, player in model.flock.filter(sheep => not model.sealed.has(sheep)) {
          make_in_both(real, edit model, player, :choose(i))
        }
        :one_chooses(attempt) => if model.flock.last() is some(player) {
          make_in_both(real, edit model, player, :choose(attempt))
        }
        :pause => wait_in_both(edit model, if is_timed { 18s } else { 70s })
        :host_loses_patience(other) => {
          wait_in_both(edit model, 2m)
          make_in_both(real, edit model, model.flock.first() else :ann, :send_home(other))
        }
        :restart => {
          kill()
          start([])
        }
      }

      keep_clear_of_deadline(edit model)
      for player in Player.all { compare_views(real, model, player) }
    }

    // Generated moves seldom land just outside a limit, so finish by trying each forbidden one.
    for player in Player.all {
      for move in all_moves() {
        if not model.accepts(player, move) { make_in_both(real, edit model, player, move) }
      }

      compare_views(real, model, player)
    }
  })
}
