import sim { always }
import test_tabs { becomes_true, css, open_tab, role, wait }
import ./helpers {
  click, game_key, known_game, leave_tower, lock_cable, lock_first_tower, open_game, played_by,
  saved_game, start_over, store_game, weights_are_still,
}

with test_tabs

test "Start leads to the first of ten towers" {
  tab = open_tab("/")
  click(tab, "Start")
  expect tab.is_visible("Tower 1 of 10") and tab.is_visible("Feel its rhythm")
}

test "no weight swings in the towers on the first screen" {
  tab = open_tab("/")
  tab.set_frame_rate(10)
  expect tab.count(css(".small-weight")) == 3
  always(() => weights_are_still(tab), () => wait(7s))
}

test "a whole game, from Start to the chart and on to new towers" {
  tab = open_tab("/")
  click(tab, "Start")
  var names = List<Text>(), notes = Set<Text>(), total = 0
  for number in 1..=10 {
    expect tab.is_visible("Tower {number} of 10")
    names.extend(tab.texts(css("h2")))
    notes.add(tab.texts(css("aside"))[0])
    lock_cable(tab, 40)
    click(tab, "Skip to the result")
    total += tab.texts(css(".points strong"))[0].to_int() else panic("there are no points")
    click(tab, if number < 10 { "Next tower" } else { "See your chart" })
  }

  expect tab.texts(css("tbody td:nth-child(2)")) == names and notes.size == 10
  expect tab.texts(css(".total strong")) == ["{total}"]
  expect tab.texts(css("h2")) == ["Slow towers need longer cables"]
  click(tab, "Play ten new towers")
  expect tab.is_visible("Tower 1 of 10") and tab.texts(css(".score")) == ["0 points"]
}

test "the header counts a tower once its result has been seen, and keeps it after a reload" {
  tab = lock_first_tower(70)
  expect tab.texts(css(".score")) == ["0 points"]
  leave_tower(tab)
  tab.reload()
  expect tab.texts(css(".score")) == ["36 points"]
  expect tab.attribute(css(".progress li div"), "style")?.contains("36%") == true
  expect tab.attribute(css(".progress .current"), "aria-label") == "Tower 2"
}

test "starting over asks first" {
  tab = open_game(played_by(_ => 4.0, towers: 3))
  click(tab, "Start over")
  click(tab, "Keep playing")
  expect tab.is_visible("Tower 4 of 10")
  start_over(tab)
  click(tab, "Start")
  expect tab.is_visible("Tower 1 of 10")
}

test "starting again always brings new towers, after a reload or from the chart too" {
  tab = open_tab("/")
  var games = List<Game>()
  for round in 0..4 {
    click(tab, "Start")
    games.push(saved_game(tab))
    start_over(tab)
    if round % 2 == 1 { tab.reload() }
  }

  for _ in 0..2 {
    store_game(tab, played_by(_ => 4.0))
    click(tab, "Play ten new towers")
    games.push(saved_game(tab))
  }

  games.push(known_game())
  expect Set.of(games.map(game => game.towers.map(tower => tower.period).sorted())).size == 7
}

test "a damaged save leads to the first screen" {
  tab = open_game(played_by(_ => 4.0, towers: 3))
  tab.store(:local, game_key, `{"game":{"towers":[],"cables":[40],"at":0}}`)
  tab.reload()
  click(tab, "Start")
  expect tab.is_visible("Tower 1 of 10")
}

test "every screen fits a small phone" {
  for played in [played_by(_ => 4.0, towers: 9), played_by(_ => 14.0)] {
    tab = open_game(played)
    tab.resize(340, 640)
    expect not tab.overflows_horizontally(css("html"))
    tab.close()
  }

  tab = lock_first_tower(140)
  tab.resize(340, 640)
  click(tab, "Skip to the result")
  expect not tab.overflows_horizontally(css("html"))
}

test "whatever is pressed, a weight that can still be locked never swings" {
  set_time_limit(120s)
  tab = open_game(known_game())
  tab.set_frame_rate(2)
  always(
    () => tab.count(css(".clamps")) == 0 or weights_are_still(tab),
    () => tab.run_random_steps(80),
  )
}

test "the keyboard can find out what the header's button does, and what an earlier tower earned" {
  tab = lock_first_tower(70)
  leave_tower(tab)
  for tip in ["Start over", "Tower 1: 36 points"] {
    tab.press("shift+tab")
    expect becomes_true(1s, () => tab.texts(role(:tooltip)) == [tip])
  }
}

test "no screen has a tip that only a mouse can bring up" {
  (towers, is_locked) = each((3, false), (3, true), (10, false))
  var played = played_by(_ => 4.0, towers: towers)
  if is_locked { played.lock(40) }
  tab = open_game(played)
  mouse_only = css(`[title], [data-tip]:not(button):not([tabindex="0"])`)
  expect tab.count(mouse_only) == 0
  if towers < 10 {
    click(tab, if is_locked { "Skip to the result" } else { "I’ve got it" })
  }

  expect tab.count(mouse_only) == 0
}
