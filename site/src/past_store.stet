// The past games, as they're saved for every tab. If the browser refuses a change, it doesn't
// happen, so the notebook never shows a game that a reload would lose.
import json
import storage
import ./game { Game }
import ./game_store
import ./history { History }
import ./shared_room { history_key }

// This is only read. A slot whose own save was refused would go on showing it.
live slot = storage.slot(history_key, History())
pub live history = @slot.value

// Whether the browser refused the latest change.
pub var was_refused = false

// Whether this tab shows a finished game that there was no room to keep.
pub live is_left_out = (@was_refused or game_store.was_refused)
  and game_store.current is some(played)
  and @history.is_missing(played)

pub fn read_again() { @slot.read_again() }

// Puts the stored game among the past ones, if it's finished and hasn't been put there yet.
pub fn take_in_stored_game() { save(with_stored_game()) }

// The stored game may be among those seen, though there was no room to keep it. So it's taken in
// and forgotten in one save.
pub fn forget(seen: [Game]) {
  var next = with_stored_game()
  next.forget(seen)
  save(next)
}

fn with_stored_game() -> History {
  var next = copy @history
  next.follow(game_store.stored_game())
  next
}

fn save(next: History) {
  if next != @history {
    shared_room.write_beside_game(history_key, json.encode(next), @slot.is_unreadable)
    @slot.read_again()
  }

  @was_refused = next != @history
}
