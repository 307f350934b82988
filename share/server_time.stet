// What the server tells a page that's counting down. The times are by the server's clock.
import json { Json }

// A leaving starts the clock afresh, which can shorten a fence's time. Once it can't, the deadline
// `is_firm`.
pub data Deadline is Json { time: Moment, is_firm: Bool }

// The `deadlines` are those of the person's open fences.
pub data ServerTime is Json { now: Moment, deadlines: List<Deadline> }

pub fn ServerTime.find(self, deadline: Moment) -> read Deadline? {
  @deadlines.first_where(it => it.time == deadline)
}
