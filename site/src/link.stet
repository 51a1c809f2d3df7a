// The link that passes a game's towers to a friend. Its tail is the part beyond the page's address.
// That holds the towers' seed, and then two check digits, since a seed that had lost a digit would
// still give ten towers.
import ./game { Game }
import ./tower { invent_skyline }

const opening = "#towers="

pub type Link = absent | broken | towers(seed: Int)

// A game that was saved before there were links has none.
pub fn tail_of(played: Game) -> Text? {
  claim if result is some(tail) {
    tail.size <= 200 and parse(tail) is :towers(seed) and invent_skyline(seed) == played.towers
  }

  tail_for(try played.known_seed())
}

// 89 is prime, so any one wrong digit changes the check.
fn tail_for(seed: Int) -> Text { "{opening}{seed}x{10 + seed.floor_mod(89)}" }

pub fn parse(tail: Str) -> Link {
  claim if result is :towers(seed) { tail == tail_for(seed) }

  if tail.is_empty() { return :absent }
  if opening.starts_with(tail) { return :broken }
  rest = tail.strip_prefix(opening) else return :absent
  seed = rest.cut('x').0.to_int() else return :broken
  if tail == tail_for(seed) { :towers(seed) } else { :broken }
}

pub proof fn a_link_that_is_cut_short_is_broken(seed: Int, cut: Str) {
  claim if 0 < cut.size < tail_for(seed).size and tail_for(seed).starts_with(cut) {
    parse(cut) == :broken
  }
}

// Whatever has been played, a game has the link that it had before its first cable.
pub proof fn a_link_tells_nothing_of_the_play(played: Game, seed: Int) {
  claim if played.seed == Game(seed).seed and played.towers == Game(seed).towers {
    tail_of(played) == tail_for(seed)
  }
}
