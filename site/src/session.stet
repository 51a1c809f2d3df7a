// The game in play and the past games. They're saved after every move and shared by every tab, so
// neither a reload nor a second tab can reopen an answer.
import json { Json }
import storage
import widgets/toasts
import ./address
import ./game { Game }
import ./history { History }
import ./moves { Move }
import ./timing { Cable }

data Saved { game: Game? = none }
Saved is Json

const game_key = "tower-sway"
const history_key = "tower-sway-history"

// Every save is padded to this many bytes, so that a game takes all the room that it needs at its
// start. If a lock didn't fit, a reload would reopen a tower whose answer had been seen.
const save_size = 4000

fn padded_text(value: Saved) -> Text { json.encode(value).pad_end(save_size) }

live saved = storage.slot(game_key, Saved {}, to_text: padded_text)
pub live current = @saved.value.game

// Past games have a key of their own, so that one that doesn't fit can't hold back a lock. This
// slot is only read. If it refused a save itself, it would go on showing games that a reload would
// lose.
live kept = storage.slot(history_key, History())
pub live past = @kept.value

// Whether the browser refused the latest change to the past games.
var was_refused = false

pub live is_left_out =
  (@was_refused or @saved.has_failed) and @current is some(played) and @past.is_missing(played)

// These two start nothing while a game is in play.
pub fn start() {
  address.drop_link()
  make(:start(Random.below(1_000_000_000)))
}

pub fn accept(seed: Int) { make(:accept(seed)) }

pub fn lock(seen: Game, cable: Cable) { make(:lock(seen, cable)) }

pub fn leave(seen: Game) {
  make(:leave(seen))
  warn_if_left_out()
}

pub fn abandon(seen: Game) { make(:abandon(seen)) }

// A move may replace a finished game, or finish one.
fn make(move: Move) {
  catch_up()
  @saved.change(it => moves.make(edit it.game, move))
  catch_up()
}

// The saved game may have been finished before there was a notebook, or when there was no room.
task take_in_saved_game {
  catch_up()
  warn_if_left_out()
}

// Puts the saved game among the past ones, if it's finished and hasn't been put there yet.
pub fn catch_up() {
  change_past((edit _past) => {})
}

pub fn forget(seen: [Game]) {
  change_past((edit past) => past.forget(seen))
  if @was_refused {
    toasts.show("Your browser wouldn’t let the past games be forgotten.", kind: :error)
  }
}

// Starts from what's in storage, since this tab may be out of date.
fn change_past(change: fn(edit History)) {
  @kept.read_again()
  game_text = Storage.get(:local, game_key) else ""
  var next = copy @past
  next.follow(json.try_decode<Saved>(game_text)?.game)
  change(edit next)
  if next != @past {
    keep(next, spare: max(0, save_size - game_text.size))
    @kept.read_again()
  }

  @was_refused = next != @past
}

// It's only saved if that leaves `spare` bytes, which a game from before the padding still needs.
fn keep(next: History, spare: Int) {
  claim before Storage.set(_, key, _) { key != game_key }

  if @kept.is_unreadable {
    _ = Storage.set(:local, "{history_key}.unread", Storage.get(:local, history_key))
  }

  text = json.encode(next)
  if Storage.set(:local, history_key, text + " ".repeat(spare)) and spare > 0 {
    _ = Storage.set(:local, history_key, text)
  }
}

fn warn_if_left_out() {
  if @is_left_out {
    toasts.show(
      "Your browser has no room to keep this game in the notebook.",
      kind: :warning,
      duration: 15s,
    )
  }
}
