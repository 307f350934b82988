// A person's choice, made ahead, for any fence of a timed match that they miss.

pub table Standby | label: Str {
  lead            | "Lead (0)"
  follow          | "Follow the first sheep (1)"
  stay_put        | "Never"
}

// The choice that it stands for. "Never" depends on the flock, so only the standby is saved.
pub fn Standby.waits_for(self, flock_size: Size) -> Int {
  match self {
    :lead => 0
    :follow => 1
    :stay_put => flock_size
  }
}
