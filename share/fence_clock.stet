// How long a timed match gives its flock to choose. The times are written out again in
// src/match_rules.stet, as a check on these, so keep them apart.

pub table FenceClock | time: Duration | label: Str {
  half_minute        | 30s            | "30 seconds"
  two_minutes        | 2m             | "2 minutes"
  one_day            | 24h            | "1 day"
}

// Each fence after the first gets this much more, for watching the last one.
pub const time_to_watch = 20s
