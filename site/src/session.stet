// What the player can do to the three stores, and the order in which those are saved. That happens
// at every move, so neither a reload nor a second tab can reopen an answer. Screens read the stores
// themselves, but only change them from here.
import widgets/toasts
import ./address
import ./game { Game }
import ./game_store
import ./moves { Move }
import ./past_store
import ./timing { Cable }
import ./tried_store

// These two start nothing while a game is in play, nor on towers that have been tried.
pub fn start() {
  address.drop_link()
  loop {
    seed = Random.below(1_000_000_000)
    if not tried_store.has(seed) { return make(:start(seed)) }
  }
}

pub fn accept(seed: Int) { make(:accept(seed)) }

pub fn lock(seen: Game, cable: Cable) { make(:lock(seen, cable)) }

pub fn leave(seen: Game) {
  make(:leave(seen))
  warn_if_left_out()
}

pub fn abandon(seen: Game) { make(:abandon(seen)) }

fn make(move: Move) {
  // This comes first, since a refused move may have finished a game, which only goes among the past
  // ones once it's stored.
  game_store.retry_refused_moves()

  // The move may replace a finished game, and mustn't start towers that another tab has tried.
  catch_up()
  game_store.save_move(move, tried_store.all)

  // The move may have locked a game's first cable, or finished it.
  catch_up()
}

// The stored game may have been finished before there was a notebook, or when there was no room.
task catch_up_on_opening {
  catch_up()
  warn_if_left_out()
}

// Brings the tried towers and the past games up to date with other tabs, and with the stored game.
pub fn catch_up() {
  prepare_to_change_past()
  past_store.take_in_stored_game()
}

pub fn forget(seen: [Game]) {
  prepare_to_change_past()
  past_store.forget(seen)
  if past_store.was_refused {
    toasts.show("Your browser wouldn’t let the past games be forgotten.", kind: :error)
  }

  // Forgetting may have made room for tried towers that didn't fit.
  tried_store.save()
}

// A change may drop past games, even ones that this tab hasn't heard of. So their towers are saved
// as tried before it.
fn prepare_to_change_past() {
  past_store.read_again()
  tried_store.save()
}

fn warn_if_left_out() {
  if past_store.is_left_out {
    toasts.show(
      "Your browser has no room to keep this game in the notebook.",
      kind: :warning,
      duration: 15s,
    )
  }
}
