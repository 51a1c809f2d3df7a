import test_tabs { BrowserTab, css, open_tab, wait }
import ./helpers {
  best_cables, click, click_at_once, known_game, learner, lock_cable, lock_first_tower, moved_by,
  number_in, open_game, pay_out_cable, played_with,
}

with test_tabs

fn rows_of(tab: BrowserTab, part: Str) -> List<Text> { tab.texts(css("{part} tbody tr")) }

test "this game has the towers left behind, and the cable is still paid out afterward" {
  tab = lock_first_tower(19)
  click(tab, "Skip to the result")
  expect tab.has_text(css(".verdict"), "cut the sway by 24%")
  expect tab.texts(css(".points strong")) == ["33"]
  click(tab, "Next tower")
  lock_cable(tab, 55)
  click(tab, "Skip to the result")

  click(tab, "Notebook")
  expect tab.texts(css(".this-game thead th"))
    == ["#", "Tower", "Sway", "Yours", "Best", "Sway cut", "Points"]
  expect rows_of(tab, ".this-game") == ["1 The Needle 3.8 s 1.9 m 3.6 m 24% 33"]

  // The chart has 44 units to the meter, and 56 to the second up from 448.
  expect tab.attribute(css(".answer"), "transform") == "translate(83.6 235.2)"
  expect tab.count(css(`.miss[x1="83.6"][x2="158.4"][y1="235.2"]`)) == 1
  click(tab, "Close")

  click(tab, "Next tower")
  pay_out_cable(tab, 30)
  click(tab, "Notebook")
  expect rows_of(tab, ".this-game")[1..] == ["2 The Zeppelin 4.7 s 5.5 m 5.5 m 71% 100"]
  expect tab.count(css(".answer")) == 2 and tab.count(css("dialog polyline")) == 0
  tab.press("escape")
  expect tab.count(css("dialog")) == 0 and tab.texts(css(".length")) == ["3.0 m"]
  click(tab, "Lock the cable")
  expect tab.has_text(css(".panel"), "locked at 3.0 m")
}

test "this game says so when it's empty" {
  tab = open_tab("/")
  click(tab, "Notebook")
  expect tab.texts(css(".this-game > *")) == ["This game", "No game is in play."]

  locked = lock_first_tower(19)
  click(locked, "Notebook")
  expect locked.has_text(css(".this-game"), "No towers yet.")
  expect locked.count(css(".this-game :is(table, .answer)")) == 0

  finished = open_game(played_with(learner))
  click(finished, "Notebook")
  expect finished.texts(css(".this-game > *")) == ["This game", "No game is in play."]
}

test "a watch waits while the notebook is open" {
  tab = open_game(known_game())
  wait(1s)
  click_at_once(tab, "Notebook")
  (watched, lean) = (number_in(tab, "progress", "value"), moved_by(tab, ".roof"))
  wait(1m)
  click(tab, "Close")
  expect number_in(tab, "progress", "value") == watched and moved_by(tab, ".roof") == lean
  wait(10500ms)
  expect tab.is_visible("Feel its rhythm")
  wait(1s)
  expect tab.is_visible("Pay out cable")
}

test "a storm waits while the notebook is open" {
  tab = lock_first_tower(70)
  wait(1s)
  click_at_once(tab, "Notebook")
  lean = moved_by(tab, ".bare .roof")
  wait(1m)
  tab.press("escape")
  expect lean != 0.0 and moved_by(tab, ".bare .roof") == lean

  // This storm takes 15.2 s.
  wait(13700ms)
  expect tab.is_visible("The storm is back")
  wait(1s)
  expect tab.is_visible("Next tower")
}

test "the keyboard opens and closes the notebook, and its keys don't reach the winch" {
  tab = open_game(played_with(learner[..2]))
  pay_out_cable(tab, 30)
  tab.press_in("Notebook", "enter")
  expect tab.is_focused("Close")
  for key in ["right", "up", "enter"] { tab.press(key) }
  expect tab.count(css("dialog")) == 0 and tab.is_focused("Notebook")
  expect tab.texts(css(".length")) == ["3.0 m"] and tab.is_enabled("Lock the cable")
}

// The shaft's picture has 33 units to the meter.
test "opening the notebook lets go of the weight, and the watch still ends afterward" {
  tab = open_game(known_game())
  tab.resize(1280, 800)
  tab.point_at(css(".shaft"), 0.0, 165.0)
  tab.pointer_down()
  tab.press_in("Notebook", "enter")
  tab.point_at(css(".this-game"), 20.0, 20.0)
  tab.pointer_up()
  tab.press("escape")
  tab.point_at(css(".shaft"), 0.0, 264.0)
  expect tab.is_visible("Feel its rhythm")
  wait(13s)
  expect tab.texts(css(".length")) == ["5.0 m"]
}

test "the notebook fits any window, and no column of this game is cut off" {
  (width, height) = each((340, 640), (740, 320), (800, 600), (1220, 800))
  tab = open_game(played_with(best_cables[..9]))
  tab.set_frame_rate(2)
  tab.resize(width, height)
  tab.tap("Notebook")
  expect not tab.overflows_horizontally(css("dialog"))
  (points, panel) =
    (tab.bounding_box(css("thead th:last-child")), tab.bounding_box(css(".logbook")))
  expect points.x + points.width <= panel.x + panel.width
  tab.scroll_by(css("dialog"), 0.0, 2000.0)
  expect tab.bounding_box("Close").y >= 0.0
  tab.tap("Close")
  expect tab.count(css("dialog")) == 0
}
