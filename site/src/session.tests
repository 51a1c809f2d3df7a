// Every tab shares the game in play. A tab that's frozen doesn't hear what other tabs save, so it
// can offer moves that are out of date.
import test_tabs { css, open_tab }
import ./helpers {
  click, click_each, known_game, lock_cable, open_game, pay_out_cable, played_by, saved_game,
  store_game,
}

with test_tabs

test "neither a reload nor a second tab reopens a locked answer" {
  tab = open_game(known_game())
  other = open_tab("/")
  pay_out_cable(other, 36)
  lock_cable(tab, 20)
  tab.reload()
  for shown in [tab, other] {
    expect shown.has_text(css(".panel"), "locked at 2.0 m")
    expect not shown.is_visible("Lock the cable")
  }
}

test "a tab that's out of date joins the game in play, and doesn't start another" {
  is_on_chart = each(false, true)
  tab = if is_on_chart { open_game(played_by(_ => 4.0, seed: 8)) } else { open_tab("/") }
  in_play = played_by(_ => 4.0, towers: 3)
  store_game(tab, in_play, is_heard: false)
  click(tab, if is_on_chart { "Play ten new towers" } else { "Start" })
  expect saved_game(tab) == in_play
  expect tab.is_visible("Tower 4 of 10")
}

test "a tab that's out of date can't lock its cable for another game's tower" {
  tab = open_game(known_game())
  pay_out_cable(tab, 36)
  store_game(tab, Game(8), is_heard: false)
  click(tab, "Lock the cable")
  expect saved_game(tab) == Game(8)
  expect tab.is_visible("Feel its rhythm")
}

test "a tab that's out of date can't change a locked cable" {
  tab = open_game(known_game())
  pay_out_cable(tab, 36)
  var locked = known_game()
  locked.lock(20)
  store_game(tab, locked, is_heard: false)
  click(tab, "Lock the cable")
  expect saved_game(tab) == locked
  expect tab.has_text(css(".panel"), "locked at 2.0 m")
}

test "a yes to starting over doesn't throw away a game that the player wasn't asked about" {
  is_heard = each(false, true)
  tab = open_game(played_by(_ => 4.0, seed: 8))
  in_play = played_by(_ => 4.0, towers: 3)
  click(tab, "Start over")
  store_game(tab, in_play, is_heard: is_heard)
  click(tab, "Yes, start over")
  expect tab.is_visible("Tower 4 of 10")
  expect saved_game(tab) == in_play
}

test "whatever is pressed in a tab that's out of date, the saved game stays as it is" {
  (towers, is_locked, presses) = each(
    (3, false, "I’ve got it|Longer|Lock the cable"),
    (3, true, "Skip to the result|Next tower"),
    (10, false, "Play ten new towers"),
    (3, false, "Start over|Yes, start over"),
    (3, true, "Start over|Yes, start over"),
    (10, false, "Start over|Yes, start over"),
  )
  var seen = played_by(_ => 4.0, towers: towers)
  if is_locked { seen.lock(40) }

  // The saved game is either a later moment of the same one, or another that has got as far.
  (seed, reached) = each((7, 5), (8, 3))
  var in_play = played_by(_ => 4.0, seed: seed, towers: reached)
  if each(false, true) { in_play.lock(40) }

  tab = open_game(seen)
  store_game(tab, in_play, is_heard: false)
  click_each(tab, presses)
  expect tab.is_visible("Tower {reached + 1} of 10")
  expect saved_game(tab) == in_play
}
