// The towers that a browser has had its one try at, which are those of every game with a lock.
import json { Json }
import ./game { Game }
import ./timing { Period }
import ./tower { Tower, periods_of }

// Towers are known by their periods, in order. Those decide the answers, and every game has them,
// even one that was saved without its seed.
pub type Tried { skylines: Set<List<Period>> }
  // Nothing is ever forgotten.
  claim every method {
    every skyline in old @skylines { @skylines.has(skyline) }
  }

pub Tried is Json

pub fn Tried.new() -> Tried {
  claim result.skylines.is_empty()

  Tried { skylines: Set() }
}

pub fn Tried.has(self, towers: [Tower]) -> Bool { @skylines.has(periods_of(towers)) }

pub fn Tried.note(edit self, played: Game) {
  claim if played.cables.is_empty() { identical(self, old self) } else { @has(played.towers) }
  claim every skyline in @skylines {
    (old @skylines).has(skyline) or skyline == periods_of(played.towers)
  }

  if not played.cables.is_empty() { @skylines.add(periods_of(played.towers)) }
}

pub fn Tried.take_in(edit self, other: Tried) {
  claim every skyline in other.skylines { @skylines.has(skyline) }
  claim every skyline in @skylines { (old @skylines).has(skyline) or other.skylines.has(skyline) }

  for skyline in other.skylines { @skylines.add(skyline) }
}
