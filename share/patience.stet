// Whom the host can send home from a match that has started. With no clock, the host has to be
// patient for a while first. That's not a fence's clock, and nothing is played when it ends.
import ./sheep { Sheep }

pub const length_of_patience = 2m

// The menu shows the `hint`, and the server answers with the `refusal`.
pub table Obstacle | hint: Str                    | refusal: Str {
  is_host          | "That's you"                 | "You can't send yourself home, but you can leave."
  is_timed         | "The clock keeps it moving"  | "This match has a clock, so nobody can be sent home."
  is_farm_sheep    | "Farm sheep never dawdle"    | "A farm sheep never keeps anyone waiting."
  has_chosen       | "Has chosen"                 | "That sheep has chosen, so it isn't keeping anyone waiting."
  too_soon         | "Gets two minutes to choose" | "The flock has two minutes to choose, and they aren't up yet."
}

// Returns none if this sheep of the flock can be sent home.
pub fn obstacle(
  sheep: Sheep,
  host_id: Str,
  is_timed: Bool,
  has_chosen: Bool,
  is_out_of_patience: Bool,
) -> Obstacle? {
  if sheep.id == host_id { return :is_host }
  if is_timed { return :is_timed }
  if not sheep.is_person() { return :is_farm_sheep }
  if has_chosen { return :has_chosen }
  if is_out_of_patience { none } else { :too_soon }
}
