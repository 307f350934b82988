// A match as it's saved. `match` is a keyword, so a variable that holds one is called `game`.
import ../share/fence { Fence, Pasture, Pick }
import ../share/fence_clock { FenceClock, time_to_watch }
import ../share/limits { FenceCount, Title, min_sheep }
import ../share/patience { length_of_patience }
import ../share/sheep { FarmSheep, Sheep }
import ../share/standings { SentHome }
import ./sheep_names
import ./valid_rows { has_no_sheep_twice }

pub type Stage = gathering | choosing(Pasture) | finished

pub data Match {
  title: Title,
  host_id: Text,
  fence_count: FenceCount,
  created: Moment,
  flock: List<Sheep> = [],  // in the order that they joined
  stage: Stage = :gathering,
  turn: Int = 0,  // goes up each time that the flock is asked to choose
  played: List<Fence> = [],
  leaver: Text? = none,   // the name of the last sheep to leave at the open fence
  rematch: Text? = none,  // its code
  asked: Moment? = none,  // when the turn began
  ended: Moment? = none,
  sent_home: List<SentHome> = [],  // since the start, latest first
  clock: FenceClock? = none,
  deadline: Moment? = none,  // of the open fence, unless the flock is napping
}

// An earlier release didn't save these two times.
pub fn Match.asked_at(self) -> Moment { @asked else @created }
pub fn Match.ended_at(self) -> Moment { @ended else @created }

// Whether the flock was asked long enough ago for the host to send a sheep home.
pub fn Match.is_out_of_patience(self, now: Moment) -> Bool {
  now - @asked_at() >= length_of_patience
}

fn Match.is_on_the_clock(self) -> Bool { @stage is :choosing(_) and @clock is not none }

// Whether the open fence's clock has run out. The copy in match_rules.stet checks this one, so keep
// them apart.
pub fn Match.is_time_up(self, now: Moment) -> Bool {
  @is_on_the_clock() and @deadline is some(deadline) and deadline <= now
}

// A nap is saved, by clearing the deadline, a moment after time runs out with no choice in.
pub fn Match.is_napping(self) -> Bool { @is_on_the_clock() and @deadline is none }

// The turn that has just ended, if it was the clock that ended it.
pub fn Match.timed_out_turn(self) -> Int? {
  if (try @played.last()).dozers().is_empty() { return none }
  match @stage {
    :choosing(_) if @leaver is none => @turn - 1
    :finished if @played.size == @fence_count => @turn
    else => none
  }
}

// What was played for this sheep at the last fence. A later choice that was taken back or set aside
// doesn't count, since it has to stay secret.
pub fn Match.last_choice(self, id: Str) -> Int? {
  (try @played.last()).picks.first_where(pick => pick.sheep.id == id)?.waits_for
}

pub fn Match.has_sheep(self, id: Str) -> Bool {
  // The rules and the mutations both call this, so only this claim would notice a mistake in it.
  claim result == (any sheep in @flock { sheep.id == id })

  @flock.any(sheep => sheep.id == id)
}

pub fn Match.contenders(self) -> List<Sheep> { standings.contenders(@flock, @sent_home) }

// Whether this sheep is in the flock, or was sent home and hasn't left.
pub fn Match.has_contender(self, id: Str) -> Bool {
  claim result == (any sheep in @contenders() { sheep.id == id })

  @has_sheep(id) or @sent_home.any(gone => gone.sheep.id == id)
}

// A finished match counts every sheep in its standings, and any other just those that are playing.
pub fn Match.sheep_count(self) -> Int {
  if @stage is :finished { @contenders().size } else { @flock.size }
}

pub fn Match.host_name(self) -> Text {
  @flock.first_where(sheep => sheep.id == @host_id)?.name else panic("the host is in the flock")
}

// Adds a sheep, with a name and a scarf that tell it apart from the others.
pub fn Match.add_sheep(edit self, id: Str, name: Str, farm: FarmSheep? = none) {
  claim if has_no_sheep_twice(old self) and not (old self).has_sheep(id) {
    has_no_sheep_twice(self)
  }

  @flock.push(Sheep {
    id,
    name: sheep_names.unused(@flock, name),
    color: unused_color(@flock),
    farm,
  })
}

fn unused_color(flock: [Sheep]) -> Int {
  var color = 0
  while flock.any(sheep => sheep.color == color) { color += 1 }
  color
}

// The choices so far were made for a larger flock, so an open fence starts a new turn. That also
// keeps a host from forcing a reveal by sending the undecided home.
pub fn Match.remove_sheep(edit self, id: Str, now: Moment) {
  claim if has_no_sheep_twice(old self) { has_no_sheep_twice(self) }

  if @stage is :choosing(_) {
    @leaver = @flock.first_where(sheep => sheep.id == id)?.name
    @ask(now)
  }

  @flock.retain(sheep => sheep.id != id)
  if @stage is :choosing(_) and @flock.size < min_sheep { @finish(now) }
}

pub fn Match.open_fence(edit self, now: Moment, extra_time: Duration = 0s) {
  @stage = :choosing(random_pasture(@flock.size))
  @ask(now, extra_time)
  @leaver = none
}

fn Match.ask(edit self, now: Moment, extra_time: Duration = 0s) {
  @turn += 1
  @asked = now
  @start_clock(now, extra_time)
}

pub fn Match.start_clock(edit self, now: Moment, extra_time: Duration = 0s) {
  @deadline = @clock.map(clock => now + (clock.time + extra_time))
}

// Records the choices at the open fence, and goes on to the next one or to the end.
pub fn Match.play_fence(edit self, take picks: List<Pick>, now: Moment) {
  :choosing(pasture) = @stage else panic("a fence is open")
  @played.push(Fence { pasture, picks })
  if @played.size < @fence_count {
    @open_fence(now, extra_time: time_to_watch)
  } else {
    @finish(now)
  }
}

pub fn Match.finish(edit self, now: Moment) {
  @stage = :finished
  @ended = now
  @deadline = none
}

// The far side is usually the richer one, but often not by enough to pay for leading.
fn random_pasture(sheep_count: Size) -> Pasture {
  claim 2 * sheep_count <= result.near <= 5 * sheep_count
  claim sheep_count <= result.far <= 7 * sheep_count

  Pasture {
    near: 2 * sheep_count + Random.below(3 * sheep_count + 1),
    far: sheep_count + Random.below(6 * sheep_count + 1),
  }
}
