import sim { always }
import test_tabs { BrowserTab, css, wait }
import ./game { Game }
import ./helpers { click, known_game, moved_by, open_game, pay_out_cable, weights_are_still }

with test_tabs

test "the tower rocks at its true speed for twelve seconds, and then stands still" {
  tab = open_game(known_game())
  tab.set_frame_rate(50)

  // A swing takes 3.8 s, so the roof is furthest left at 2.85 s, and furthest right at 4.75 s.
  wait(2850ms)
  expect moved_by(tab, ".roof").is_near(-30.0, 0.5)
  wait(950ms)
  expect moved_by(tab, ".roof").is_near(0.0, 5.0)
  wait(950ms)
  expect moved_by(tab, ".roof").is_near(30.0, 0.5)
  wait(7s)
  expect tab.is_visible("Feel its rhythm")
  wait(500ms)
  expect tab.is_visible("Pay out cable") and moved_by(tab, ".roof") == 0.0
}

test "both weights hang still through watching, paying out and watching again" {
  tab = open_game(known_game())
  always(
    () => weights_are_still(tab),
    () => {
      wait(13s)
      tab.type("Cable length", "36")
      wait(2s)
      click(tab, "Watch again")
      wait(5s)
      expect tab.is_visible("Feel its rhythm")
      wait(8s)
    },
  )
  expect tab.texts(css(".length")) == ["3.6 m"]
}

// How many pixels one element's middle is to the right of another's.
fn off_center(tab: BrowserTab, inner: Str, outer: Str) -> F64 {
  (a, b) = (tab.bounding_box(css(inner)), tab.bounding_box(css(outer)))
  (a.x + a.width / 2.0) - (b.x + b.width / 2.0)
}

// A style, or a transform on what a weight is drawn in, could move it without touching its own.
test "on the screen itself, both weights stay plumb while the tower rocks and afterward" {
  tab = open_game(known_game())
  tab.resize(1280, 800)
  pay_out_cable(tab, 36)
  click(tab, "Watch again")
  upright = tab.bounding_box(css(".peephole"))
  for _ in 0..20 {
    wait(700ms)
    expect off_center(tab, ".weight circle", ".hollow").is_near(0.0, 0.05)
    expect off_center(tab, ".small-weight circle", ".peephole").is_near(0.0, 0.05)
    expect tab.bounding_box(css(".peephole")).width.is_near(upright.width, 0.05)
  }

  expect tab.is_visible("Pay out cable")
}

test "the winch must be touched before locking, and stops at both ends of the shaft" {
  tab = open_game(known_game())
  click(tab, "I’ve got it")
  expect tab.is_disabled("Lock the cable")
  click(tab, "Shorter")
  expect tab.texts(css(".length")) == ["0.7 m"]
  click(tab, "Longer")
  expect tab.texts(css(".length")) == ["0.8 m"] and not tab.is_disabled("Lock the cable")
  tab.type("Cable length", "140")
  click(tab, "Longer")
  expect tab.texts(css(".length")) == ["14.0 m"]
  expect tab.attribute(css(".weight .cable"), "d") == "M 0 0 V 462.0"
  expect tab.texts(css(".clamps text")) == ["14.0 m"]
  expect tab.texts(css(`.mark[y="467"]`)) == ["14"]
}

test "on the longest cable, the weight is drawn clear of the floor and inside the picture" {
  depth = each(140, 150, 160)
  seed = List.filled_by(50, i => i).first_where(i => Game(i).towers[0].shaft == depth)
    else panic("no game starts with that shaft")
  tab = open_game(Game(seed))
  tab.resize(1280, 800)
  click(tab, "I’ve got it")
  tab.press("end")
  expect tab.value("Cable length") == "{depth - 10}"
  [weight, floor, edge] = [".weight circle", ".hollow", ".shaft"].map(selector => {
    box = tab.bounding_box(css(selector))
    box.y + box.height
  }) else panic("there are three")

  expect weight < floor < edge
}

test "the weight follows a drag down the ruler, until it's let go" {
  (width, height) = each((1280, 800), (390, 800))
  tab = open_game(known_game())
  tab.resize(width, height)
  hollow = tab.bounding_box(css(".hollow"))
  tab.point_at(css(".hollow"), 20.0, hollow.height / 3.0)
  tab.pointer_down()
  expect tab.texts(css(".clamps text")) == ["5.0 m"]
  tab.point_at(css(".hollow"), 20.0, hollow.height * 0.6)
  tab.pointer_up()
  tab.point_at(css(".hollow"), 20.0, 10.0)
  expect tab.texts(css(".length")) == ["9.0 m"] and tab.value("Cable length") == "90"
}

test "a drag stops at the floor of the shaft, and ends if the browser cancels it" {
  tab = open_game(known_game())
  tab.resize(1280, 800)
  depth = tab.bounding_box(css(".hollow")).height
  tab.point_at(css(".hollow"), 20.0, depth - 2.0)
  tab.pointer_down()
  tab.fire_event(css(".shaft"), "pointercancel")
  tab.point_at(css(".hollow"), 20.0, 100.0)
  expect tab.texts(css(".length")) == ["14.0 m"] and weights_are_still(tab)
}

// The shaft's picture has 33 units to the meter.
test "a second finger on the shaft neither moves the weight nor ends the drag" {
  tab = open_game(known_game())
  tab.resize(390, 800)
  click(tab, "I’ve got it")
  tab.finger_down(css(".shaft"), 0.0, 165.0)
  tab.finger_down(css(".shaft"), 100.0, 400.0, finger: 2)
  expect tab.texts(css(".length")) == ["5.0 m"]
  tab.finger_up(finger: 2)
  tab.finger_move(css(".shaft"), 0.0, 198.0)
  expect tab.texts(css(".length")) == ["6.0 m"]
}

test "on a phone held sideways, the shaft stays put when the weight is taken during a watch" {
  tab = open_game(known_game())
  tab.resize(740, 320)
  shaft = tab.bounding_box(css(".hollow"))
  tab.finger_down(css(".shaft"), 0.0, 297.0)
  wait(500ms)
  expect tab.bounding_box(css(".hollow")) == shaft
}

test "while a finger holds the weight, it stays under that finger whatever else happens" {
  set_time_limit(120s)
  (width, height) = each((320, 460), (640, 320), (740, 320))
  is_watching = each(false, true)
  tab = open_game(known_game())
  tab.set_frame_rate(2)
  tab.resize(width, height)
  if not is_watching { click(tab, "I’ve got it") }

  // This scrolls the shaft into view, as the player would.
  tab.hover(css(".shaft"))
  shaft = tab.bounding_box(css(".hollow"))
  tab.finger_down(css(".shaft"), 0.0, 264.0)
  for step in 0..5 {
    match step {
      0 => wait(500ms)
      1 => tab.finger_down(css(".shaft"), 60.0, 330.0, finger: 2)
      2 => tab.finger_move(css(".shaft"), 60.0, 400.0, finger: 2)
      3 => tab.finger_up(finger: 2)
      else => wait(13s)
    }

    expect tab.bounding_box(css(".hollow")) == shaft
    expect tab.texts(css(".clamps text")) == ["8.0 m"]
  }

  tab.finger_move(css(".shaft"), 0.0, 231.0)
  tab.finger_up()
  click(tab, "Lock the cable")
  expect tab.has_text(css(".panel"), "locked at 7.0 m")
}
