// Sample sheep and fences, for the tests that need no server.
import ./fence { Fence, Pasture, Pick }
import ./sheep { Sheep }

const names: [Str] = ["Ann", "Bo", "Cy", "Di", "Ed"]

pub fn flock_of(size: Int) -> List<Sheep> {
  List.filled_by(size, i => Sheep { id: names[i].lower_ascii(), name: names[i], color: i })
}

// The choices are Ann's, Bo's, Cy's and so on.
pub fn fence_with(near: Size, far: Size, choices: [Int]) -> Fence {
  flock = flock_of(choices.size)
  picks = List.filled_by(choices.size, i => Pick { sheep: flock[i], waits_for: choices[i] })
  Fence { pasture: Pasture { near, far }, picks }
}
