// The game in play. It's saved after every move and shared by every tab, so neither a reload nor a
// second tab can reopen an answer.
import json { Json }
import storage
import ./game { Game }
import ./timing { Cable }

data Saved { game: Game? = none }
Saved is Json

live saved = storage.slot("tower-sway", Saved {})
pub live current = @saved.value.game

pub fn start() {
  seed = Random.below(1_000_000_000)
  @saved.change(it => it.game = Game(seed))
}

pub fn abandon() { @saved.change(it => it.game = none) }

pub fn lock(index: Int, cable: Cable) {
  @saved.change(it => if edit it.game is some(played) { played.lock(index, cable) })
}

pub fn leave(index: Int) {
  @saved.change(it => if edit it.game is some(played) { played.leave(index) })
}
