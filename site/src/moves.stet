// What the player's moves do to the saved game. A tab may not have heard of another tab's moves, so
// none of them trusts that the game is still as the player saw it.
import ./game { Game }
import ./timing { Cable }
import ./tower { invent_skyline, tower_count, weight_room }
import ./tried { Tried }

pub type Move =
  | start(seed: Int)
  // The same, but on the towers that a friend sent.
  | accept(seed: Int)
  | lock(seen: Game, cable: Cable)
  | leave(seen: Game)
  | abandon(seen: Game)

// Whether a game that was in play still has its towers, its locked cables and its progress.
spec fn loses_nothing(before: Game?, after: Game?) -> Bool {
  was = before else return true
  if was.at == tower_count { return true }
  now = after else return false
  now.towers == was.towers
    and now.seed == was.seed
    and now.at >= was.at
    and now.cables.size >= was.cables.size
    and every i in 0..was.cables.size { now.cables[i] == was.cables[i] }
}

pub fn make(edit saved: Game?, move: Move, tried: Tried) {
  // The only game that can be lost is the one that the player gave up, just as they saw it.
  claim if move is :abandon(seen) and old saved == seen {
    saved is none
  } else {
    loses_nothing(old saved, saved)
  }

  claim if move is :abandon(seen) and old saved != seen { saved == old saved }

  // No move gives a second try. Towers that have been tried can only be the ones that were already
  // there, with every cable that they had.
  claim if saved is some(now) and tried.has(now.towers) {
    old saved is some(was) and was.towers == now.towers and was.cables.size <= now.cables.size
  }

  // A new game has the seed's towers, and starts whenever they're untried and no game is in play.
  claim if move is :start(seed) | :accept(seed) {
    if old saved is some(was) and was.at < tower_count {
      saved == was
    } else if tried.has(invent_skyline(seed)) {
      saved == old saved
    } else {
      saved is some(now)
        and now.towers == invent_skyline(seed)
        and now.seed == seed
        and now.cables.is_empty()
    }
  }

  // A cable is locked for the tower that the player was looking at, and for no other.
  claim if move is :lock(seen, cable) {
    if old saved == seen
        and seen.cables.size == seen.at < tower_count
        and cable + weight_room <= seen.towers[seen.at].shaft {
      saved is some(now) and now.cables == seen.cables + [cable] and now.at == seen.at
    } else {
      saved == old saved
    }
  }

  claim if move is :leave(seen) {
    if old saved == seen and seen.cables.size > seen.at {
      saved is some(now) and now.cables == seen.cables and now.at == seen.at + 1
    } else {
      saved == old saved
    }
  }

  match move {
    :start(seed) | :accept(seed) => if saved is none or saved?.is_finished() == true {
      fresh = Game(seed)
      if not tried.has(fresh.towers) { saved = fresh }
    }
    :lock(seen, cable) => if edit saved is some(played) and played == seen { played.lock(cable) }
    :leave(seen) => if edit saved is some(played) and played == seen { played.leave() }
    :abandon(seen) => if saved == seen { saved = none }
  }
}
