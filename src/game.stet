// A match as it's saved. `match` is a keyword, so a variable that holds one is called `game`.
import ../share/limits { FenceCount, Title }
import ../share/sheep { Sheep }

pub data Match {
  title: Title,
  host_id: Text,
  fence_count: FenceCount,
  created: Moment,
  flock: List<Sheep> = [],  // in the order that they joined
}

pub fn Match.has_sheep(self, id: Str) -> Bool { @flock.any(sheep => sheep.id == id) }
