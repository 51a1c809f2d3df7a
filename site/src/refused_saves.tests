// What becomes of the game in play, the past games and the tried towers when storage is full.
import json
import random
import test_tabs { BrowserTab, css, open_blank_tab, open_tab }
import ./helpers {
  best_cables, click, fill_storage, finish, forget_past, game_key, history_key, is_refused,
  known_game, learner, learners_line, leave_tower, link_a, link_b, listed_past, lock_cable,
  nearly_finished, no_room_notice, open_game, play, played_with, save_text, saved_game,
  saved_history, saved_text, start_link, start_over, store_game, tried_key,
}
import ./history { History }

with test_tabs

// How many characters a game's save is padded to.
const save_size = 4000

// Opens a save in a browser of its own, where only this many characters are left.
fn open_with_room(characters: Int, text: Str) -> BrowserTab {
  tab = open_blank_tab(browser: "crowded")
  tab.store(:local, game_key, text)
  fill_storage(tab, leaving: characters)
  tab.visit("/")
  tab.set_frame_rate(2)
  tab
}

// The game in play

test "a reload doesn't reopen a tower that was locked after storage filled up" {
  first = open_tab("/")
  click(first, "Start")
  text = saved_text(first)
  first.close()
  tab = open_with_room(0, text)
  lock_cable(tab, 20)
  click(tab, "Skip to the result")
  tab.reload()
  expect tab.has_text(css(".panel"), "locked at 2.0 m")
}

// A browser that's full still takes a save that's no longer than the one it replaces.
test "after the first save, none needs more room than the one before it" {
  set_time_limit(120s)
  cable = each(8, 130)
  tab = open_tab("/")
  click(tab, "Start")
  var sizes: List<Int> = [saved_text(tab).size]
  for number in 1..=10 {
    lock_cable(tab, cable)
    sizes.push(saved_text(tab).size)
    leave_tower(tab, is_last: number == 10)
    sizes.push(saved_text(tab).size)
  }

  for label in ["Play ten new towers", "Start over", "Yes, start over", "Start"] {
    click(tab, label)
    sizes.push(saved_text(tab).size)
  }

  expect sizes == sizes.sorted().reversed()
  expect tab.stored_keys(:local) == [game_key, history_key, tried_key]
}

test "the game can be played when nothing can be saved" {
  tab = open_tab("/")
  tab.set_storage_full(true)
  click(tab, "Start")
  click(tab, "I’ve got it")
  click(tab, "Longer")
  click(tab, "Lock the cable")
  leave_tower(tab)
  expect tab.is_visible("Tower 2 of 10")
}

test "a friend's towers can be played when nothing can be saved" {
  is_in_play = each(false, true)
  if is_in_play { open_game(played_with(learner[..3], seed: 8)).close() }
  tab = open_tab(link_a)
  tab.set_storage_full(true)
  click(tab, "Start")
  if is_in_play { click(tab, "Yes, give it up") }
  expect tab.is_visible("Tower 1 of 10") and tab.is_visible("The Needle")
}

test "if the browser refuses every save, the player is told and their locked cables stay locked" {
  tab = open_game(known_game())
  tab.set_storage_full(true)
  for number in 1..=2 {
    lock_cable(tab, 20)
    expect tab.has_text(css("body"), "couldn't be saved")
    expect tab.has_text(css(".panel"), "locked at 2.0 m")
    leave_tower(tab)
    expect tab.is_visible("Tower {number + 1} of 10")
  }

  // The next move that can be saved brings the earlier ones with it.
  tab.set_storage_full(false)
  lock_cable(tab, 30)
  expect saved_game(tab).cables == [20, 20, 30]
}

// The browser refuses its lock of 2.0 m on tower 3, and then has room again.
fn open_with_refused_lock() -> BrowserTab {
  tab = open_game(played_with(learner[..2]))
  tab.set_storage_full(true)
  lock_cable(tab, 20)
  tab.set_storage_full(false)
  expect tab.has_text(css(".panel"), "locked at 2.0 m") and saved_game(tab).cables.size == 2
  tab
}

test "a tab whose lock was refused joins another tab's, and saves as usual from there" {
  tab = open_with_refused_lock()
  lock_cable(open_tab("/"), 30)
  leave_tower(tab)
  lock_cable(tab, 40)
  tab.reload()
  expect tab.is_visible("Tower 4 of 10") and tab.has_text(css(".panel"), "locked at 4.0 m")
  click(tab, "Notebook")
  expect tab.texts(css(".this-game tbody tr > :nth-child(4)")) == ["1.9 m", "2.4 m", "3.0 m"]
}

test "if it didn't hear of the other tab's lock, it joins at its next move" {
  tab = open_with_refused_lock()
  var other = played_with(learner[..2])
  other.lock(30)
  store_game(tab, other, is_heard: false)
  leave_tower(tab)
  expect tab.has_text(css(".panel"), "locked at 3.0 m") and saved_game(tab) == other
  leave_tower(tab)
  lock_cable(tab, 40)
  expect saved_game(tab).cables == [19, 24, 30, 40]
}

test "another tab that saves the same move doesn't reopen the towers after it" {
  tab = open_with_refused_lock()
  tab.set_storage_full(true)
  leave_tower(tab)
  lock_cable(tab, 40)
  tab.set_storage_full(false)
  lock_cable(open_tab("/"), 20)
  expect tab.has_text(css(".panel"), "locked at 4.0 m")
  leave_tower(tab)
  expect saved_game(tab) == played_with([19, 24, 20, 40])
}

test "whenever there's room, a move is saved as it's shown, and no saved lock ever changes" {
  set_time_limit(240s)
  var rng = random.new(each(0..8))
  tabs = [open_game(played_with([])), open_tab("/")]
  for tab in tabs { tab.set_frame_rate(1) }
  for _ in 0..18 {
    (tab, has_room, before) = (tabs[rng.below(2)], rng.chance(0.6), saved_game(tabs[0]))
    tab.set_storage_full(not has_room)

    // With two cables to choose from, the tabs often make the same move.
    is_locking = tab.is_visible("I’ve got it")
    cable = 20 + 10 * rng.below(2)
    if is_locking { lock_cable(tab, cable) } else { leave_tower(tab) }
    after = saved_game(tab)
    expect after.cables.size >= before.cables.size
    expect after.cables[..before.cables.size] == before.cables
    if has_room {
      expect tab.is_visible("Tower {after.at + 1} of 10")
      expect after.cables.get(after.at) == if is_locking { some(cable) } else { none }
    }

    tab.set_storage_full(false)
  }
}

// Past games

test "with no room for a past game, the page says so, and the next game's locks are still saved" {
  set_time_limit(120s)
  tab = open_with_room(1000, save_text(nearly_finished(learner)).pad_end(save_size))
  leave_tower(tab, is_last: true)
  expect tab.is_visible(no_room_notice) and tab.is_visible("You caught on at tower 6")
  expect saved_game(tab).at == 10 and saved_history(tab).games == []
  click(tab, "Dismiss")
  click(tab, "Play ten new towers")
  lock_cable(tab, 20)
  expect not tab.has_text(css("body"), "couldn't be saved")
  tab.reload()
  expect tab.has_text(css(".panel"), "locked at 2.0 m")
}

test "a past game doesn't take the room that a save from before the padding needs to grow" {
  set_time_limit(120s)
  var history = History()
  history.follow(played_with(learner))
  text = save_text(played_with(learner))
  needed = history_key.size + json.encode(history).size + save_size - text.size

  // Either way there's room for the past game by itself, since the save has over 400 bytes to grow.
  has_room = each(false, true)
  tab = open_with_room(if has_room { needed + 200 } else { needed }, text)
  expect tab.is_visible(no_room_notice) == not has_room
  if not has_room { click(tab, "Dismiss") }
  click(tab, "Play ten new towers")
  lock_cable(tab, 20)
  expect saved_game(tab).cables == [20]
  expect saved_history(tab).games.size == if has_room { 1 } else { 0 }
}

test "a game that didn't fit is kept once there's room, and the earlier ones are untouched" {
  tab = open_tab("/")
  finish(tab, best_cables)
  tab.set_storage_full(true)
  store_game(tab, played_with(learner), is_heard: false)
  tab.reload()
  expect tab.is_visible(no_room_notice) and saved_history(tab).games == [played_with(best_cables)]
  tab.set_storage_full(false)
  if each(false, true) { tab.reload() } else { click(tab, "Play ten new towers") }
  expect saved_history(tab).games == [played_with(best_cables), played_with(learner)]
}

test "if the browser refuses every save, a finished game is said to be left out" {
  tab = open_game(nearly_finished(learner))
  tab.set_storage_full(true)
  leave_tower(tab, is_last: true)
  expect tab.is_visible(no_room_notice) and tab.is_visible("You caught on at tower 6")

  // The browser still has it on its tenth tower, so it can be finished again.
  tab.set_storage_full(false)
  tab.reload()
  leave_tower(tab, is_last: true)
  expect saved_history(tab).games == [played_with(learner)]
}

test "a game whose end was refused goes in the notebook if there's room when it's left" {
  tab = open_game(nearly_finished(learner))
  tab.set_storage_full(true)
  leave_tower(tab, is_last: true)
  tab.set_storage_full(false)
  click(tab, "Play ten new towers")
  expect saved_history(tab).games == [played_with(learner)] and saved_game(tab).at == 0
}

test "a game that there was no room for isn't listed, and is forgotten with the rest" {
  tab = open_tab("/")
  finish(tab, learner)
  tab.set_storage_full(true)
  store_game(tab, played_with(best_cables))
  expect listed_past(tab) == [learners_line]

  // While the browser refuses every save, the page doesn't pretend to have forgotten.
  forget_past(tab)
  expect tab.is_visible("Your browser wouldn’t let the past games be forgotten.")
  click(tab, "Notebook")
  expect tab.texts(css(".past-games tbody tr")) == [learners_line]
  expect tab.has_text(css(".past-games"), "There was no room here")

  tab.set_storage_full(false)
  click(tab, "Forget past games")
  click(tab, "Yes, forget them")
  expect not tab.has_text(css(".past-games"), "There was no room here")
  tab.reload()
  expect listed_past(tab) == [] and saved_game(tab) == played_with(best_cables)
}

// Tried towers

test "with no room to remember a game, play goes on, and it's remembered once there is" {
  tab = open_tab(link_a)
  tab.set_storage_full(true)
  click(tab, "Start")
  lock_cable(tab, 19)
  start_over(tab)
  tab.set_storage_full(false)
  click(tab, "Start")
  tab.reload()
  expect is_refused(tab, link_a)
}

test "towers that there was no room to remember are saved as soon as forgetting makes room" {
  set_time_limit(120s)
  tab = start_link(link_b)
  play(tab, learner)
  tab.visit(link_a)
  click(tab, "Start")

  // With Stet's own key, this leaves fewer than 30 characters, and a game's towers take 32.
  fill_storage(tab, leaving: 120)
  before = tab.stored(:local, tried_key)
  lock_cable(tab, 19)
  start_over(tab)
  expect tab.stored(:local, tried_key) == before
  forget_past(tab)
  tab.reload()
  expect is_refused(tab, link_a)
}
