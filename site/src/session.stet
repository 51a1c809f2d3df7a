// The game in play, the past games and the towers that have been tried. They're saved after every
// move and shared by every tab, so neither a reload nor a second tab can reopen an answer.
import json { Json }
import storage
import widgets/toasts
import ./address
import ./game { Game }
import ./history { History }
import ./moves { Move }
import ./timing { Cable }
import ./tower { invent_skyline }
import ./trail { Trail }
import ./tried { Tried }

data Saved { game: Game? = none }
Saved is Json

const game_key = "tower-sway"
const history_key = "tower-sway-history"
const tried_key = "tower-sway-tried"

// Every save is padded to this many bytes, so that a game takes all the room that it needs at its
// start. If a lock didn't fit, a reload would reopen a tower whose answer had been seen.
const save_size = 4000

fn padded_text(value: Saved) -> Text { json.encode(value).pad_end(save_size) }

live saved = storage.slot(game_key, Saved {}, to_text: padded_text)

// Once a save has failed, the slot no longer follows other tabs, so the trail stands in for it.
var trail = Trail()
live other_tabs = storage.watch(game_key, on.outside_change: @trail.start_from(stored_game()))

pub live current = if @saved.has_failed { @trail.latest() } else { @saved.value.game }
pub live unfinished = if @current?.stage() == :over { none } else { @current }

// Past games have a key of their own, so that one that doesn't fit can't hold back a lock. This
// slot is only read. If it refused a save itself, it would go on showing games that a reload would
// lose.
live kept = storage.slot(history_key, History())
pub live past = @kept.value

// Whether the browser refused the latest change to the past games.
var was_refused = false

pub live is_left_out =
  (@was_refused or @saved.has_failed) and @current is some(played) and @past.is_missing(played)

// The tried towers have their own key too, so that they outlast the past games. This slot is also
// only read.
live remembered = storage.slot(tried_key, Tried())

// All that this tab has known to be tried, which the browser may have had no room for.
var noted = Tried()

live tried = {
  var all = copy @remembered.value
  all.take_in(@noted)
  for played in @past.games { all.note(played) }
  if @current is some(played) { all.note(played) }
  all
}

pub fn has_tried(seed: Int) -> Bool { @tried.has(invent_skyline(seed)) }

// These two start nothing while a game is in play, nor on towers that have been tried.
pub fn start() {
  address.drop_link()
  loop {
    seed = Random.below(1_000_000_000)
    if not has_tried(seed) { return make(:start(seed)) }
  }
}

pub fn accept(seed: Int) { make(:accept(seed)) }

pub fn lock(seen: Game, cable: Cable) { make(:lock(seen, cable)) }

pub fn leave(seen: Game) {
  make(:leave(seen))
  warn_if_left_out()
}

pub fn abandon(seen: Game) { make(:abandon(seen)) }

// A move may replace a finished game, or finish one.
fn make(move: Move) {
  @trail.start_from(stored_game())

  // After another tab's save, only `set` gets a slot that has failed to save again.
  if @saved.has_failed { @saved.set(Saved { game: @trail.latest() }) }
  catch_up()
  known = @tried
  @saved.change(it => moves.make(edit it.game, move, known))

  // If that was saved, it's all that stays on the trail.
  @trail.add(@saved.value.game)
  @trail.start_from(stored_game())
  catch_up()
}

// The saved game may have been finished before there was a notebook, or when there was no room.
task take_in_saved_game {
  catch_up()
  warn_if_left_out()
}

// Remembers the towers that have been tried, and puts the saved game among the past ones, if it's
// finished and hasn't been put there yet.
pub fn catch_up() {
  change_past((edit _past) => {})
}

pub fn forget(seen: [Game]) {
  change_past((edit past) => past.forget(seen))
  if @was_refused {
    toasts.show("Your browser wouldn’t let the past games be forgotten.", kind: :error)
  }

  // That may have made room for them.
  remember_tried()
}

// What's in storage right now, since this tab may be out of date.
fn stored_text() -> Text { Storage.get(:local, game_key) else "" }
fn stored_game() -> Game? { json.try_decode<Saved>(stored_text())?.game }

fn change_past(change: fn(edit History)) {
  @kept.read_again()

  // This comes first, since the change may drop games.
  remember_tried()
  var next = copy @past
  next.follow(stored_game())
  change(edit next)
  if next != @past {
    keep(history_key, json.encode(next), @kept.is_unreadable)
    @kept.read_again()
  }

  @was_refused = next != @past
}

fn remember_tried() {
  @remembered.read_again()
  @noted = @tried
  if stored_game() is some(played) { @noted.note(played) }
  if @noted != @remembered.value {
    keep(tried_key, json.encode(@noted), @remembered.is_unreadable)
    @remembered.read_again()
  }
}

// It's only saved if that leaves the room that a game from before the padding still needs.
fn keep(key: Str, text: Str, is_unreadable: Bool) {
  proved require key == history_key or key == tried_key
  claim before Storage.set(_, written, _) { written != game_key }

  if is_unreadable {
    _ = Storage.set(:local, "{key}.unread", Storage.get(:local, key))
  }

  spare = max(0, save_size - stored_text().size)
  if Storage.set(:local, key, text + " ".repeat(spare)) and spare > 0 {
    _ = Storage.set(:local, key, text)
  }
}

fn warn_if_left_out() {
  if @is_left_out {
    toasts.show(
      "Your browser has no room to keep this game in the notebook.",
      kind: :warning,
      duration: 15s,
    )
  }
}
