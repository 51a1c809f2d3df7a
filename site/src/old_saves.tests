// The files in old_saves/ are just what the page once saved, and players' browsers hold the like.
// So if a test here fails, mend the page, and leave the files as they are.
import test_tabs { css, open_blank_tab }
import ./helpers {
  best_cables, click, click_each, game_key, history_key, is_refused, link_a, link_b, listed_past,
  lock_cable, play, start_link, tried_key,
}

with test_tabs

const old_game: Str = embed "old_saves/game.json"
const old_history: Str = embed "old_saves/history.json"
const old_tried: Str = embed "old_saves/tried.json"

test "the page saves the very text that it used to" {
  set_time_limit(120s)
  tab = start_link(link_a)
  play(tab, best_cables)
  tab.visit(link_b)
  click(tab, "Start")
  lock_cable(tab, 30)
  tab.visit("/#towers=9x19")
  click_each(tab, "Start|Yes, give it up")
  lock_cable(tab, 20)
  expect tab.stored(:local, game_key) == old_game
  expect tab.stored(:local, history_key) == old_history
  expect tab.stored(:local, tried_key) == old_tried
}

test "a browser that has only that text has its game, its notebook and its tried towers" {
  tab = open_blank_tab()
  tab.resize(1280, 800)
  tab.store(:local, game_key, old_game)
  tab.store(:local, history_key, old_history)
  tab.store(:local, tried_key, old_tried)
  tab.visit("/")
  expect tab.is_visible("Empire Steps") and tab.has_text(css(".panel"), "locked at 2.0 m")
  expect listed_past(tab) == ["Game 1 Highest 1000 You feel the square root"]
  click_each(tab, "Notebook|Game 1|Challenge a friend|Close")
  expect tab.copied()?.ends_with(link_a) == true
  expect is_refused(tab, link_b)
}
