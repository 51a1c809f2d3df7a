// What becomes of a move that the browser refused to save.
import random
import test_tabs { BrowserTab, css, open_tab }
import ./helpers { click, learner, leave_tower, lock_cable, nearly_finished, open_game, played_with, saved_game, saved_history, store_game }

with test_tabs

// The browser refuses its lock of 2.0 m on tower 3, and then has room again.
fn open_with_refused_lock() -> BrowserTab {
  tab = open_game(played_with(learner[..2]))
  tab.set_storage_full(true)
  lock_cable(tab, 20)
  tab.set_storage_full(false)
  expect tab.has_text(css(".panel"), "locked at 2.0 m") and saved_game(tab).cables.size == 2
  tab
}

test "a tab whose lock was refused joins another tab's, and saves as usual from there" {
  tab = open_with_refused_lock()
  lock_cable(open_tab("/"), 30)
  leave_tower(tab)
  lock_cable(tab, 40)
  tab.reload()
  expect tab.is_visible("Tower 4 of 10") and tab.has_text(css(".panel"), "locked at 4.0 m")
  click(tab, "Notebook")
  expect tab.texts(css(".this-game tbody tr > :nth-child(4)")) == ["1.9 m", "2.4 m", "3.0 m"]
}

test "if it didn't hear of the other tab's lock, it joins at its next move" {
  tab = open_with_refused_lock()
  var other = played_with(learner[..2])
  other.lock(2, 30)
  store_game(tab, other, is_heard: false)
  leave_tower(tab)
  expect tab.has_text(css(".panel"), "locked at 3.0 m") and saved_game(tab) == other
  leave_tower(tab)
  lock_cable(tab, 40)
  expect saved_game(tab).cables == [19, 24, 30, 40]
}

test "another tab that saves the same move doesn't reopen the towers after it" {
  tab = open_with_refused_lock()
  tab.set_storage_full(true)
  leave_tower(tab)
  lock_cable(tab, 40)
  tab.set_storage_full(false)
  lock_cable(open_tab("/"), 20)
  expect tab.has_text(css(".panel"), "locked at 4.0 m")
  leave_tower(tab)
  expect saved_game(tab) == played_with([19, 24, 20, 40])
}

test "a game whose end was refused goes in the notebook if there's room when it's left" {
  tab = open_game(nearly_finished(learner))
  tab.set_storage_full(true)
  leave_tower(tab, is_last: true)
  tab.set_storage_full(false)
  click(tab, "Play ten new towers")
  expect saved_history(tab).games == [played_with(learner)] and saved_game(tab).at == 0
}

test "whenever there's room, a move is saved as it's shown, and no saved lock ever changes" {
  set_time_limit(240s)
  var rng = random.new(each(0..8))
  tabs = [open_game(played_with([])), open_tab("/")]
  for tab in tabs { tab.set_frame_rate(1) }
  for _ in 0..18 {
    (tab, has_room, before) = (tabs[rng.below(2)], rng.chance(0.6), saved_game(tabs[0]))
    tab.set_storage_full(not has_room)

    // With two cables to choose from, the tabs often make the same move.
    is_locking = tab.is_visible("I’ve got it")
    cable = 20 + 10 * rng.below(2)
    if is_locking { lock_cable(tab, cable) } else { leave_tower(tab) }
    after = saved_game(tab)
    expect after.cables.size >= before.cables.size
    expect after.cables[..before.cables.size] == before.cables
    if has_room {
      expect tab.is_visible("Tower {after.at + 1} of 10")
      expect after.cables.get(after.at) == if is_locking { some(cable) } else { none }
    }

    tab.set_storage_full(false)
  }
}
