// A sheep, as everyone in its match knows it.

// A person's sheep has their account's id. `color` numbers its scarf, and is unique in its flock.
pub data Sheep { key id: Text, name: Text, color: Int }
