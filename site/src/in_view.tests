import test_tabs { BrowserTab, css, open_blank_tab, open_tab, wait }
import ./helpers {
  click, known_game, link_b, lock_cable, open_game, pay_out_cable, played_by, store_game,
}

with test_tabs

fn is_in_view(tab: BrowserTab, height: Int, selector: Str) -> Bool {
  tab.bounding_boxes(css(selector))
    .all(box => box.y > -1.0 and box.y + box.height < F64(height + 1))
}

test "on a small phone held sideways, the top of the tower is in view while it's watched" {
  tab = open_tab("/")
  tab.set_frame_rate(2)
  tab.resize(640, 320)
  click(tab, "Start")
  wait(1s)
  expect is_in_view(tab, 320, ".roof")
}

test "in a window of any shape, each screen opens on what the player is there to see" {
  set_time_limit(120s)
  (width, height) = each((320, 460), (360, 560), (568, 320), (740, 320), (768, 950), (1280, 600))
  (towers, storm, result) =
    (".pane figcaption, .roof", ".pane figcaption, .roof, .mug", ".grade, .verdict")
  var played = played_by(_ => 4.0, towers: 8)
  played.lock(40)
  tab = open_game(played)
  tab.set_frame_rate(2)
  tab.resize(width, height)
  var hidden_after = List<Text>()
  for (label, selector) in [
    ("Skip to the result", result),
    ("Next tower", towers),
    ("I’ve got it", ".length"),
    ("Watch again", towers),
    ("I’ve got it", ".length"),
    ("Longer", ".length"),
    ("Lock the cable", storm),
    ("Skip to the result", result),
    ("Replay", storm),
    ("Skip to the result", result),
    ("See your chart", ".chart figcaption"),
    ("Play ten new towers", towers),
  ] {
    click(tab, label)
    wait(600ms)
    if not is_in_view(tab, height, selector) { hidden_after.push(label) }
  }

  expect hidden_after == []
}

test "after a reload, the watch and the storm open on their towers" {
  set_time_limit(120s)
  (width, height) = each((640, 360), (568, 320), (320, 568))
  tab = open_game(known_game())
  tab.set_frame_rate(2)
  tab.resize(width, height)
  pay_out_cable(tab, 30)
  tab.hover("Lock the cable")
  tab.reload()
  wait(1s)
  expect tab.is_visible("Feel its rhythm") and is_in_view(tab, height, ".roof")

  lock_cable(tab, 30)
  click(tab, "Skip to the result")
  tab.reload()
  wait(1s)
  expect tab.is_visible("The storm is back") and is_in_view(tab, height, ".roof")
}

test "however far it was scrolled, a screen comes back from a reload or Back on what it's about" {
  set_time_limit(240s)
  (width, height) = each((568, 320), (320, 460))
  (towers, is_locked, subject) = each(
    (3, false, ".pane figcaption, .roof"),
    (3, true, ".pane figcaption, .roof, .mug"),
    (10, false, ".chart figcaption"),
  )
  var played = played_by(_ => 4.0, towers: towers)
  if is_locked { played.lock(40) }
  tab = open_blank_tab()
  tab.set_frame_rate(2)
  tab.resize(width, height)
  store_game(tab, played)
  tab.visit("/")
  for is_reload in [true, false] {
    tab.scroll_by(css("main"), 0.0, 2000.0)
    if is_reload {
      tab.reload()
    } else {
      tab.visit(link_b)
      tab.back()
    }

    wait(1s)
    expect is_in_view(tab, height, subject)
  }
}
