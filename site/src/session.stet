// The game in play. It's saved after every move and shared by every tab, so neither a reload nor a
// second tab can reopen an answer.
import json { Json }
import storage
import ./game { Game }
import ./moves { Move }
import ./timing { Cable }

data Saved { game: Game? = none }
Saved is Json

// Every save is padded to this many bytes, so that a game takes all the room that it needs at its
// start. If a lock didn't fit, a reload would reopen a tower whose answer had been seen.
const save_size = 4000

fn padded_text(value: Saved) -> Text { json.encode(value).pad_end(save_size) }

live saved = storage.slot("tower-sway", Saved {}, to_text: padded_text)
pub live current = @saved.value.game

// This does nothing while a game is in play.
pub fn start() { make(:start(Random.below(1_000_000_000))) }

pub fn lock(seen: Game, cable: Cable) { make(:lock(seen, cable)) }
pub fn leave(seen: Game) { make(:leave(seen)) }
pub fn abandon(seen: Game) { make(:abandon(seen)) }

fn make(move: Move) { @saved.change(it => moves.make(edit it.game, move)) }
