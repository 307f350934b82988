// A person's choice, made ahead, for any fence of a timed match that they miss.

pub table Standby | label: Str {
  lead            | "Lead (0)"
  follow          | "Follow the first sheep (1)"
  stay_put        | "Never"
  same_again      | "Same again"
}

// The choice that it stands for. "Never" depends on the flock, so only the standby is saved.
pub fn Standby.waits_for(self, flock_size: Size, last_choice: Int?) -> Int {
  // Same again never has a sheep pay to lead, or jump at all, on terms that it didn't choose.
  claim if self is :same_again and result < flock_size { last_choice == result }

  match self {
    :lead => 0
    :follow => 1
    :stay_put => flock_size

    // Sheep may have left since, and to wait for more than there are is never to jump.
    :same_again => min(last_choice else flock_size, flock_size)
  }
}
