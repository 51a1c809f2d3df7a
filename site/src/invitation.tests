import test_tabs { BrowserTab, css, open_tab }
import ./game { Game }
import ./helpers {
  click, click_each, finish, known_game, learner, link_a, link_b, open_game, play, played_with,
  saved_game, saved_history, start_link, store_game,
}

with test_tabs

const greeting = "A friend sent you these towers."

fn own_game() -> Game { played_with(learner[..3], seed: 8) }

fn open_link_over(played: Game) -> BrowserTab {
  open_game(played).close()
  open_tab(link_a)
}

test "a friend's link starts an ordinary game on its towers, which a reload goes on with" {
  tab = open_tab("/?from=chat#towers=7x17")
  tab.reload()
  expect tab.is_visible(greeting) and tab.stored_keys(:local) == []
  tab.press("enter")
  expect saved_game(tab) == known_game() and tab.address() == "/?from=chat"
  click_each(tab, "I’ve got it|Longer|Lock the cable")
  tab.reload()
  expect tab.is_visible("Skip to the result") and not tab.is_visible(greeting)
}

test "after a friend's game, starting again brings new towers" {
  tab = open_tab(link_a)
  click(tab, "Start")
  if each(false, true) {
    finish(tab, learner)
    click(tab, "Play ten new towers")
  } else {
    click_each(tab, "Start over|Yes, start over|Start")
  }

  expect tab.is_visible("Tower 1 of 10") and saved_game(tab).towers != known_game().towers
}

test "a link only takes the place of a game in play after a yes" {
  tab = open_link_over(own_game())
  expect tab.is_visible(greeting) and tab.is_visible("You’re on tower 4 of another game.")
  click(tab, "Start")
  click(tab, "Keep my game")
  expect saved_game(tab) == own_game()
  click(tab, "Start")
  click(tab, "Yes, give it up")
  expect tab.is_visible("Tower 1 of 10") and tab.texts(css(".score")) == ["0 points"]
  expect saved_game(tab) == known_game() and saved_history(tab).games == []
}

test "a player can go back to their own game from a link that's pasted over it" {
  tab = open_game(own_game())
  tab.visit(link_a)
  click(tab, "Back to my game")
  tab.reload()
  expect tab.is_visible("Tower 4 of 10") and saved_game(tab) == own_game()
}

test "opening a link again in mid-game reopens no tower" {
  var played = played_with(learner[..3])
  played.lock(21)
  tab = open_link_over(played)
  expect tab.texts(css("main button")) == ["Keep playing"]
  click(tab, "Keep playing")
  expect tab.has_text(css(".panel"), "locked at 2.1 m") and saved_game(tab) == played
}

test "a link follows a finished game without asking, and both are kept" {
  earlier = played_with(learner, seed: 8)
  tab = open_link_over(earlier)
  click(tab, "Start")
  expect saved_game(tab) == known_game()
  finish(tab, learner)
  expect saved_history(tab).games == [earlier, played_with(learner)]
}

test "a link doesn't take the place of a game that the player wasn't asked about" {
  (is_asked, is_heard) = each((false, false), (true, false), (true, true))
  tab = if is_asked { open_link_over(Game(9)) } else { open_tab(link_a) }
  if is_asked { click(tab, "Start") }
  store_game(tab, own_game(), is_heard: is_heard)
  click(tab, if is_asked { "Yes, give it up" } else { "Start" })
  expect saved_game(tab) == own_game() and tab.is_visible("You’re on tower 4 of another game.")
}

test "two tabs that open one link share one game" {
  (tab, other) = (open_link_over(own_game()), open_tab(link_a))
  for shown in [tab, other] { click(shown, "Start") }
  click_each(tab, "Yes, give it up|I’ve got it|Longer|Lock the cable")
  click(other, "Yes, give it up")
  expect other.is_visible("Skip to the result") and saved_game(other).cables.size == 1
}

test "a link from an address with a stray slash or backslash still starts" {
  tab = open_tab(each("/.//#towers=7x17", `/?from=a\b#towers=7x17`))
  click(tab, "Start")
  expect tab.is_visible("Tower 1 of 10") and saved_game(tab) == known_game()
}

test "a link over a game in play hides its points and Start over, but not its notebook" {
  tab = start_link(link_b)
  play(tab, [30])
  tab.visit(link_a)
  expect tab.is_visible("Notebook")
  expect tab.count(css(".score, .progress")) == 0 and not tab.is_visible("Start over")
  click(tab, "Notebook")
  expect tab.texts(css(".this-game tbody tr")) == ["1 Harbor Blade 5.9 s 3.0 m 8.6 m 11% 15"]
  click_each(tab, "Close|Back to my game")
  expect tab.is_visible("Jade Pagoda") and tab.texts(css(".score")) == ["15 points"]
  expect tab.is_visible("Start over")
}
