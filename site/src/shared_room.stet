// How the three stores share the browser's storage. Each has a key of its own, so that one that
// doesn't fit can't hold back another, and the game in play has first call on the room.
pub const game_key = "tower-sway"
pub const history_key = "tower-sway-history"
pub const tried_key = "tower-sway-tried"

// A game's save is padded to this many bytes, so that it takes all the room that it needs at its
// start. If a lock didn't fit, a reload would reopen a tower whose answer had been seen.
pub const save_size = 4000

pub fn game_text() -> Text { Storage.get(:local, game_key) else "" }

// Writes the past games or the tried towers, unless that would take room that the game needs. The
// browser may refuse, so read the key again to find out.
pub fn write_beside_game(key: Str, text: Str, is_old_text_unreadable: Bool) {
  proved require key == history_key or key == tried_key
  claim before Storage.set(_, written, _) { written != game_key }

  if is_old_text_unreadable {
    _ = Storage.set(:local, "{key}.unread", Storage.get(:local, key))
  }

  // If the game's save is missing, or older than the padding, it has yet to grow by this much. A
  // browser doesn't say how much room is left, so the first write asks for the game's share too,
  // and is refused unless both fit. The second gives that share back.
  growth = max(0, save_size - game_text().size)
  both_fit = Storage.set(:local, key, text + " ".repeat(growth))
  if both_fit and growth > 0 { _ = Storage.set(:local, key, text) }
}
