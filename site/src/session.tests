// A tab that's frozen doesn't hear what other tabs save, so it can offer moves that are out of
// date.
import test_tabs { BrowserTab, css, open_blank_tab, open_tab }
import ./helpers { best_cables, click, click_each, copy_unheard, fill_storage, finish, known_game, learner, leave_tower, lock_cable, nearly_finished, open_game, open_save, pay_out_cable, played_by, played_with, save_text, saved_game, saved_history, saved_text, store_game }

with test_tabs

test "a tab that's out of date joins the game in play, and doesn't start another" {
  is_on_chart = each(false, true)
  tab = if is_on_chart { open_game(played_by(_ => 4.0, seed: 8)) } else { open_tab("/") }
  in_play = played_by(_ => 4.0, towers: 3)
  store_game(tab, in_play, is_heard: false)
  click(tab, if is_on_chart { "Play ten new towers" } else { "Start" })
  expect saved_game(tab) == in_play
  expect tab.is_visible("Tower 4 of 10")
}

test "a tab that's out of date can't lock its cable for another game's tower" {
  tab = open_game(known_game())
  pay_out_cable(tab, 36)
  store_game(tab, Game(8), is_heard: false)
  click(tab, "Lock the cable")
  expect saved_game(tab) == Game(8)
  expect tab.is_visible("Feel its rhythm")
}

test "a tab that's out of date can't change a locked cable" {
  tab = open_game(known_game())
  pay_out_cable(tab, 36)
  var locked = known_game()
  locked.lock(0, 20)
  store_game(tab, locked, is_heard: false)
  click(tab, "Lock the cable")
  expect saved_game(tab) == locked
  expect tab.has_text(css(".panel"), "locked at 2.0 m")
}

// Opens a save in a browser of its own, where only this many characters are left.
fn open_with_room(characters: Int, text: Str) -> BrowserTab {
  tab = open_blank_tab(browser: "crowded")
  tab.store(:local, helpers.game_key, text)
  fill_storage(tab, leaving: characters)
  tab.visit("/")
  tab.set_frame_rate(2)
  tab
}

test "a reload doesn't reopen a tower that was locked after storage filled up" {
  first = open_tab("/")
  click(first, "Start")
  text = saved_text(first)
  first.close()
  tab = open_with_room(0, text)
  lock_cable(tab, 20)
  click(tab, "Skip to the result")
  tab.reload()
  expect tab.has_text(css(".panel"), "locked at 2.0 m")
}

// A browser that's full still takes a save that's no longer than the one it replaces.
test "after the first save, none needs more room than the one before it" {
  set_time_limit(120s)
  cable = each(8, 130)
  tab = open_tab("/")
  click(tab, "Start")
  var sizes: List<Int> = [saved_text(tab).size]
  for number in 1..=10 {
    lock_cable(tab, cable)
    sizes.push(saved_text(tab).size)
    leave_tower(tab, is_last: number == 10)
    sizes.push(saved_text(tab).size)
  }

  for label in ["Play ten new towers", "Start over", "Yes, start over", "Start"] {
    click(tab, label)
    sizes.push(saved_text(tab).size)
  }

  expect sizes == sizes.sorted().reversed()
  expect tab.stored_keys(:local) == [helpers.game_key, helpers.history_key, helpers.tried_key]
}

test "every game's save is the same size, and reads back" (seed: Int, length: u8, towers: u8) {
  game = played_by(_ => F64(length) / 10.0, seed: seed, towers: towers % 11)
  text = padded_text(Saved { game })
  expect text.size == save_size
  expect json.try_decode<Saved>(text) == Saved { game }
}

test "if the browser refuses every save, the player is told and their locked cables stay locked" {
  tab = open_game(known_game())
  tab.set_storage_full(true)
  for number in 1..=2 {
    lock_cable(tab, 20)
    expect tab.has_text(css("body"), "couldn't be saved")
    expect tab.has_text(css(".panel"), "locked at 2.0 m")
    leave_tower(tab)
    expect tab.is_visible("Tower {number + 1} of 10")
  }

  // The next move that can be saved brings the earlier ones with it.
  tab.set_storage_full(false)
  lock_cable(tab, 30)
  expect saved_game(tab).cables == [20, 20, 30]
}

test "a yes to starting over doesn't throw away a game that the player wasn't asked about" {
  is_heard = each(false, true)
  tab = open_game(played_by(_ => 4.0, seed: 8))
  in_play = played_by(_ => 4.0, towers: 3)
  click(tab, "Start over")
  store_game(tab, in_play, is_heard: is_heard)
  click(tab, "Yes, start over")
  expect tab.is_visible("Tower 4 of 10")
  expect saved_game(tab) == in_play
}

test "whatever is pressed in a tab that's out of date, the saved game stays as it is" {
  (towers, is_locked, presses) = each(
    (3, false, "I’ve got it|Longer|Lock the cable"),
    (3, true, "Skip to the result|Next tower"),
    (10, false, "Play ten new towers"),
    (3, false, "Start over|Yes, start over"),
    (3, true, "Start over|Yes, start over"),
    (10, false, "Start over|Yes, start over"),
  )
  var seen = played_by(_ => 4.0, towers: towers)
  if is_locked { seen.lock(towers, 40) }

  // The saved game is either a later moment of the same one, or another that has got as far.
  (seed, reached) = each((7, 5), (8, 3))
  var in_play = played_by(_ => 4.0, seed: seed, towers: reached)
  if each(false, true) { in_play.lock(reached, 40) }

  tab = open_game(seen)
  store_game(tab, in_play, is_heard: false)
  click_each(tab, presses)
  expect tab.is_visible("Tower {reached + 1} of 10")
  expect saved_game(tab) == in_play
}

const no_room = "Your browser has no room to keep this game in the notebook."

test "a game is kept when its chart is asked for, and not before" {
  tab = open_game(nearly_finished(learner))
  click(tab, "Skip to the result")
  tab.reload()
  click(tab, "Skip to the result")
  expect saved_history(tab).games == []
  click(tab, "See your chart")
  expect saved_history(tab).games == [played_with(learner)] and not tab.is_visible(no_room)
}

test "a tab that's out of date doesn't keep a game again, whatever the other tab has done since" {
  presses = each("", "Play ten new towers", "Start over|Yes, start over")
  first = open_game(nearly_finished(learner))
  leave_tower(first, is_last: true)
  if presses != "" { click_each(first, presses) }

  late = open_save(save_text(nearly_finished(learner)), browser: "late")
  click(late, "Skip to the result")
  copy_unheard(first, late, first.stored_keys(:local))
  click(late, "See your chart")
  expect not late.is_visible(no_room)
  late.reload()
  expect saved_history(late).games == [played_with(learner)]
}

test "a game that the old page finishes in another tab is kept before it's replaced" {
  is_heard = each(false, true)
  tab = open_tab("/")
  store_game(tab, played_with(learner), is_heard: is_heard)
  click(tab, if is_heard { "Play ten new towers" } else { "Start" })
  expect saved_history(tab).games == [played_with(learner)] and saved_game(tab).at == 0
}

test "damaged past games are set aside, and the game in play goes on" {
  tab = open_game(known_game())
  tab.store(:local, helpers.history_key, `{"games":[7]}`)
  tab.reload()
  lock_cable(tab, 20)
  expect saved_game(tab).cables == [20]
  finish(tab, learner)
  expect saved_history(tab).games == [played_with(learner)]
  expect tab.stored(:local, "{helpers.history_key}.unread") == `{"games":[7]}`
}

test "with no room for a past game, the page says so, and the next game's locks are still saved" {
  set_time_limit(120s)
  tab = open_with_room(1000, padded_text(Saved { game: nearly_finished(learner) }))
  leave_tower(tab, is_last: true)
  expect tab.is_visible(no_room) and tab.is_visible("You caught on at tower 6")
  expect saved_game(tab).at == 10 and saved_history(tab).games == []
  click(tab, "Dismiss")
  click(tab, "Play ten new towers")
  lock_cable(tab, 20)
  expect not tab.has_text(css("body"), "couldn't be saved")
  tab.reload()
  expect tab.has_text(css(".panel"), "locked at 2.0 m")
}

test "a past game doesn't take the room that a save from before the padding needs to grow" {
  set_time_limit(120s)
  var history = History()
  history.follow(played_with(learner))
  text = save_text(played_with(learner))
  needed = helpers.history_key.size + json.encode(history).size + save_size - text.size

  // Either way there's room for the past game by itself, since the save has over 400 bytes to grow.
  has_room = each(false, true)
  tab = open_with_room(if has_room { needed + 200 } else { needed }, text)
  expect tab.is_visible(no_room) == not has_room
  if not has_room { click(tab, "Dismiss") }
  click(tab, "Play ten new towers")
  lock_cable(tab, 20)
  expect saved_game(tab).cables == [20]
  expect saved_history(tab).games.size == if has_room { 1 } else { 0 }
}

test "a game that didn't fit is kept once there's room, and the earlier ones are untouched" {
  tab = open_tab("/")
  finish(tab, best_cables)
  tab.set_storage_full(true)
  store_game(tab, played_with(learner), is_heard: false)
  tab.reload()
  expect tab.is_visible(no_room) and saved_history(tab).games == [played_with(best_cables)]
  tab.set_storage_full(false)
  if each(false, true) { tab.reload() } else { click(tab, "Play ten new towers") }
  expect saved_history(tab).games == [played_with(best_cables), played_with(learner)]
}

test "if the browser refuses every save, a finished game is said to be left out" {
  tab = open_game(nearly_finished(learner))
  tab.set_storage_full(true)
  leave_tower(tab, is_last: true)
  expect tab.is_visible(no_room) and tab.is_visible("You caught on at tower 6")

  // The browser still has it on its tenth tower, so it can be finished again.
  tab.set_storage_full(false)
  tab.reload()
  leave_tower(tab, is_last: true)
  expect saved_history(tab).games == [played_with(learner)]
}
