// The game in play, as it's saved for every tab. If the browser refuses a move, this tab plays on,
// and keeps a trail of its moves to save later.
import json { Json }
import storage
import ./game { Game }
import ./moves { Move }
import ./shared_room { game_key, save_size }
import ./trail { Trail }
import ./tried { Tried }

data Saved { game: Game? = none }
Saved is Json

fn padded_text(value: Saved) -> Text { json.encode(value).pad_end(save_size) }

live slot = storage.slot(game_key, Saved {}, to_text: padded_text)
pub live was_refused = @slot.has_failed

// After a refusal, the slot no longer follows other tabs, so the trail stands in for it.
var trail = Trail()
live other_tabs = storage.watch(game_key, on.outside_change: @trail.start_from(stored_game()))

// The game that this tab shows.
pub live current = if @slot.has_failed { @trail.latest() } else { @slot.value.game }
pub live unfinished = if @current?.is_finished() == true { none } else { @current }

// What's in storage right now. This tab may be out of date, or ahead by its refused moves.
pub fn stored_game() -> Game? { json.try_decode<Saved>(shared_room.game_text())?.game }

// Tries again to save the moves that were refused. If another tab has saved a different move
// meanwhile, they give way to it.
pub fn retry_refused_moves() {
  @trail.start_from(stored_game())

  // After another tab's save, only `set` gets a slot that has failed to save again.
  if @slot.has_failed { @slot.set(Saved { game: @trail.latest() }) }
}

pub fn save_move(move: Move, tried: Tried) {
  @slot.change(it => moves.make(edit it.game, move, tried))
  @trail.add(@slot.value.game)

  // If the move was saved, it's all that stays on the trail.
  @trail.start_from(stored_game())
}
