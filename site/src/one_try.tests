import random
import test_tabs { BrowserTab, css, open_tab }
import ./game { Game }
import ./helpers {
  best_cables, click, click_each, copy_unheard, finish, forget_past, is_refused, known_game,
  learner, link_a, link_b, listed_past, lock_cable, open_game, play, played_with, refusal,
  saved_game, saved_history, start_link, start_over, store_game, store_past, tried_key,
}

with test_tabs

test "a link can be started again until a cable is locked, and then only in another browser" {
  (tab, waiting) = (open_tab(link_a), open_tab(link_a))
  click_each(tab, "Start|Start over|Yes, start over")
  tab.visit(link_a)
  click(tab, "Start")
  lock_cable(tab, 19)
  click(tab, "Skip to the result")
  expect tab.texts(css(".points strong")) == ["33"]
  start_over(tab)
  expect is_refused(tab, link_a)
  tab.reload()
  for shown in [tab, waiting] {
    expect shown.is_visible(refusal) and shown.texts(css("main button")) == ["Play ten new towers"]
  }

  click(tab, "Play ten new towers")
  expect tab.is_visible("Tower 1 of 10") and tab.address() == "/"
  expect saved_game(tab).towers != known_game().towers

  other = open_tab(link_a, browser: "other")
  click(other, "Start")
  expect saved_game(other) == known_game()
}

test "a finished game's link loses nothing, and stays refused once the game is forgotten" {
  tab = open_tab(link_a)
  click(tab, "Start")
  finish(tab, best_cables)
  expect is_refused(tab, link_a)
  click(tab, "Notebook")
  expect tab.texts(css(".past-games tbody tr")) == ["Game 1 Highest 1000 You feel the square root"]
  click(tab, "Close")

  tab.visit(link_b)
  click(tab, "Start")
  lock_cable(tab, 30)
  expect is_refused(tab, link_a) and tab.texts(css("main button")) == ["Back to my game"]
  click(tab, "Back to my game")
  expect tab.is_visible("Harbor Blade") and tab.has_text(css(".panel"), "locked at 3.0 m")

  forget_past(tab)
  tab.reload()
  expect is_refused(tab, link_a)
  tab.visit(link_b)
  expect tab.texts(css("main button")) == ["Keep playing"]
}

test "new towers from a finished game's link leave the link behind, and the game in the notebook" {
  set_time_limit(120s)
  tab = start_link(link_a)
  play(tab, best_cables)
  tab.visit(link_a)
  click(tab, "Play ten new towers")
  expect tab.address() == "/"
  tab.reload()
  expect tab.is_visible("Tower 1 of 10") and saved_game(tab).towers != known_game().towers
  expect listed_past(tab) == ["Game 1 Highest 1000 You feel the square root"]
}

test "the sender's own link is refused, even once its game has dropped out of the notebook" {
  set_time_limit(120s)
  tab = open_tab("/")
  click(tab, "Start")
  finish(tab, learner, seed: saved_game(tab).seed else panic("there's no seed"))
  click(tab, "Challenge a friend")
  sent = "/#{tab.copied()?.cut('#').1 else panic("nothing was copied")}"
  expect is_refused(tab, sent)
  tab.visit("/")
  for seed in 1..=20 { finish(tab, learner, seed: seed) }
  tab.reload()
  expect is_refused(tab, sent)
}

test "games that an older version saved are refused too, even once they're gone" {
  var in_play = Game(8)
  in_play.lock(30)
  tab = open_game(in_play)
  store_past(tab, [played_with(learner)], is_heard: false)
  tab.reload()
  expect is_refused(tab, link_a)
  click_each(tab, "Back to my game|Notebook|Forget past games|Yes, forget them|Close")
  start_over(tab)
  tab.reload()
  expect is_refused(tab, link_a) and is_refused(tab, link_b)
}

test "if an older version has started a past game's towers again, the notebook holds its answers back" {
  tab = open_game(played_with(learner[..2]))
  store_past(tab, [played_with(best_cables), played_with(best_cables, seed: 8)])
  click_each(tab, "Notebook|Game 1")
  expect tab.count(css("dialog :is(.chart, table)")) == 0
  expect tab.has_text(css("dialog"), "You’re playing these towers now")
  click_each(tab, "Back|Game 2")
  expect tab.count(css("dialog tbody tr")) == 10

  click_each(tab, "Close|Start over|Yes, start over|Notebook|Game 1")
  expect tab.texts(css("dialog .total p")) == ["1000 of 1000 points"]
}

test "a tab that missed the try neither starts the link nor gives up a game for it" {
  tab = open_game(known_game())
  lock_cable(tab, 19)
  start_over(tab)
  late = open_tab(link_a, browser: "late")
  is_in_play = each(false, true)
  if is_in_play { store_game(late, Game(8)) }
  copy_unheard(tab, late, [tried_key])
  click(late, "Start")
  if is_in_play { click(late, "Yes, give it up") }
  expect late.is_visible(refusal) and late.is_visible("Back to my game") == is_in_play
}

test "a damaged list of tried towers is set aside, and begins again from the notebook" {
  tab = open_tab("/")
  store_past(tab, [played_with(learner)])
  tab.store(:local, tried_key, "[7")
  tab.reload()
  forget_past(tab)
  expect is_refused(tab, link_a) and tab.stored(:local, "{tried_key}.unread") == "[7"
}

test "new towers are drawn again if the lot falls on ones that have been tried" {
  // A test's first draw is always this one.
  first_draw = 330_359_800
  is_tried = each(false, true)
  tab = open_tab("/")
  if is_tried { store_past(tab, [played_with(learner, seed: first_draw)]) }
  click(tab, "Start")
  expect (saved_game(tab).seed != first_draw) == is_tried
}

type Deed = open_link | play | give_up | finish | forget | reload

fn click_if_shown(tab: BrowserTab, labels: Str) {
  for label in labels.split('|') {
    if tab.is_visible(label) { click(tab, label) }
  }
}

test "whatever two tabs do, no tower is offered again once it has had a cable" {
  set_time_limit(240s)
  var rng = random.new(each(1, 2, 3, 4))
  links = [link_a, link_b, "/#towers=9x19"]
  tabs = [open_tab(link_a), open_tab(link_b)]
  for tab in tabs { tab.set_frame_rate(1) }

  // How many towers have had a cable, for each seed.
  var answered = Map<Int?, Int>()
  for _ in 0..40 {
    tab = tabs[rng.below(2)]
    is_in_play = tab.count(css(".tower-heading")) == 1
    match if is_in_play { Deed.all[rng.below(Deed.all.size)] } else { Deed.open_link } {
      :open_link => {
        index = rng.below(links.size)
        tab.visit(links[index])
        if not answered.has(7 + index) { expect not tab.is_visible(refusal) }
        click_if_shown(tab, "Start|Yes, give it up|Keep playing|Back to my game")
        click_if_shown(tab, "Play ten new towers")
      }
      :play => {
        click_if_shown(tab, "Skip to the result|Next tower|I’ve got it|Longer|Lock the cable")
        answered[saved_game(tab).seed] = saved_game(tab).cables.size
      }
      :give_up => start_over(tab)
      :finish => {
        seed = saved_game(tab).seed else panic("there's no seed")
        finish(tab, learner, seed: seed)
        answered[seed] = 10
      }
      :forget => click_if_shown(tab, "Notebook|Forget past games|Yes, forget them|Close")
      :reload => tab.reload()
    }

    if tab.count(css(".tower-heading")) == 1 {
      in_play = saved_game(tab)
      expect in_play.cables.size == (answered.get(in_play.seed) else 0)
      expect saved_history(tab).games.all(past => past.towers != in_play.towers)
    }
  }
}
