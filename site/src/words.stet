// Phrases that several screens use.
import ../../share/sheep { Sheep }

pub fn fences(count: Int) -> Text { count.with_noun("fence", "fences") }

// Gives "Ann", "Ann and Bo" or "Ann, Bo and Cy".
pub fn names(flock: [Sheep]) -> Text {
  var all = flock.map(sheep => sheep.name)
  last = all.pop() else return "nobody"
  if all.is_empty() { last } else { "{all.join(", ")} and {last}" }
}

// A choice in a word or two.
pub fn choice(waits_for: Int, flock_size: Int) -> Text {
  if waits_for == 0 {
    "Lead"
  } else if waits_for < flock_size {
    "After {waits_for}"
  } else {
    "Never"
  }
}

// What a choice commits the reader to.
pub fn promise(waits_for: Int, flock_size: Int) -> Text {
  if waits_for >= flock_size { return "You'll stay put, whatever the others do." }
  match waits_for {
    0 => "You'll jump first, and pay a point for it."
    1 => "You'll jump once another sheep has gone over."
    else => "You'll jump once {waits_for} others have gone over."
  }
}

pub fn not_locked_in(waits_for: Int, flock_size: Int) -> Text {
  "Your {face(waits_for, flock_size)} doesn't count until it's locked in."
}

pub fn locking_in(waits_for: Int, flock_size: Int) -> Text {
  "Your {face(waits_for, flock_size)} is being locked in…"
}

fn face(waits_for: Int, flock_size: Int) -> Text {
  if waits_for < flock_size { "{waits_for}" } else { "Never" }
}

// Points won or lost, with their sign.
pub fn gain(points: Int) -> Text {
  if points > 0 { "+{points}" } else { "{points}" }
}

// Gives "0:45" or "23:59:59", to the nearest second. A deadline may pass just before it's acted on.
pub fn countdown(left: Duration) -> Text {
  seconds = (max(0s, left).ms() + 500) / 1000
  (hours, minutes, rest) = (seconds / 3600, seconds / 60 % 60, (seconds % 60).zero_pad(2))
  if hours == 0 { "{minutes}:{rest}" } else { "{hours}:{minutes.zero_pad(2)}:{rest}" }
}
