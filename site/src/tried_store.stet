// The towers that have been tried, as they're saved for every tab. They outlast the past games. If
// the browser refuses them, this tab holds on to them, and says nothing.
import json
import storage
import ./game_store
import ./past_store
import ./shared_room { tried_key }
import ./tower { invent_skyline }
import ./tried { Tried }

// This is only read, so that it always has what's really saved.
live slot = storage.slot(tried_key, Tried())

// What this tab last asked the browser to save, which there may have been no room for.
var last_offered = Tried()

// Every tried tower that this tab knows of.
pub live all = {
  var known = copy @slot.value
  known.take_in(@last_offered)
  for played in past_store.history.games { known.note(played) }
  if game_store.current is some(played) { known.note(played) }
  known
}

pub fn has(seed: Int) -> Bool { @all.has(invent_skyline(seed)) }

// Saves them all, with any that other tabs have tried.
pub fn save() {
  @slot.read_again()
  @last_offered = @all
  if game_store.stored_game() is some(played) { @last_offered.note(played) }
  if @last_offered != @slot.value {
    shared_room.write_beside_game(tried_key, json.encode(@last_offered), @slot.is_unreadable)
    @slot.read_again()
  }
}
