// How large a match can be. A form shows the message that follows each `where`.

pub const min_sheep = 2
pub const max_sheep = 12
pub const max_fences = 12

pub type FenceCount = Int where 1 <= it <= max_fences, "Choose from 1 to 12 fences."

pub type Title = Text
  where not it.is_blank() and it.char_count() <= 60, "Name the match, in up to 60 characters."
