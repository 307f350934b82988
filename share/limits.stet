// How large a match can be, and how many a person can have. A form shows the message that follows
// each `where`.

pub const min_sheep = 2
pub const max_sheep = 12
pub const max_fences = 12

pub const max_current_matches = 20

// A finished match is kept in memory for good, so this keeps one account from filling the server.
pub const max_daily_matches = 200

pub type FenceCount = Int where 1 <= it <= max_fences, "Choose from 1 to 12 fences."

pub type Title = Text
  where not it.is_blank() and it.char_count() <= 60, "Name the match, in up to 60 characters."
