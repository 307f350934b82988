// A sheep, as everyone in its match knows it.

// The sheep that the app can play, to fill out a flock.
pub table FarmSheep | title: Str   | temperament: Str {
  bramble           | "Bramble"    | "Leaps first, thinks later"
  dolly             | "Dolly"      | "Follows the crowd"
  mutton            | "Old Mutton" | "Would rather not"
  tally             | "Tally"      | "Counts the clover"
  pip               | "Pip"        | "Might do anything"
}

// A person's sheep has their account's id. `color` numbers its scarf, and is unique in its flock.
pub data Sheep { key id: Text, name: Text, color: Int, farm: FarmSheep? = none }

pub fn Sheep.is_person(self) -> Bool { @farm is none }

pub fn FarmSheep.id(self) -> Text { "farm-{@name}" }
