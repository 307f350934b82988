// How the farm sheep choose. They're told only what everyone knows, so they can't cheat.
import ../share/fence { Pasture, share }
import ../share/sheep { FarmSheep }

pub fn choose(sheep: FarmSheep, pasture: Pasture, flock_size: Size) -> Int {
  claim if flock_size >= 2 { 0 <= result <= flock_size }

  match sheep {
    :bramble => if Random.below(3) < 2 { 0 } else { 1 }
    :dolly => between(1, flock_size / 2)
    :mutton => between(flock_size - 1, flock_size)
    :tally => by_the_numbers(pasture, flock_size)
    :pip => between(0, flock_size)
  }
}

fn between(low: Int, high: Int) -> Int { low + Random.below(high - low + 1) }

// Leads if that pays even when everyone follows, and otherwise follows to the richer side.
fn by_the_numbers(pasture: Pasture, flock_size: Size) -> Int {
  if share(pasture.far, flock_size).per_sheep - 1 > share(pasture.near, flock_size).per_sheep {
    return 0
  }

  if pasture.far > pasture.near { 1 } else { flock_size }
}
