// One press takes one step, and a cable only changes or locks when the player meant it to.
import test_tabs { BrowserTab, becomes_true, css, wait }
import ./helpers { click, known_game, open_game, pause, saved_game }

with test_tabs

type Hand = mouse | finger
data Spot { x: F64, y: F64 }

// Scrolls to the target, as the player would, and gives a spot this far down its middle.
fn aim_at(tab: BrowserTab, target: Str, down: F64 = 0.5) -> Spot {
  tab.hover(target)
  box = tab.bounding_box(target)
  Spot { x: box.x + box.width / 2.0, y: box.y + box.height * down }
}

// Presses a spot in the window, whatever is there.
fn press_at(tab: BrowserTab, spot: Spot, hand: Hand) {
  top = ["dialog:not(.notebook)", "dialog"].first_where(open => tab.count(css(open)) == 1)
  surface = css(top else "html")
  box = tab.bounding_box(surface)
  (x, y) = (spot.x - box.x, spot.y - box.y)
  match hand {
    :mouse => {
      tab.point_at(surface, x, y)
      tab.pointer_down()
      tab.pointer_up()
    }
    :finger => {
      tab.finger_down(surface, x, y)
      tab.finger_up()
    }
  }
}

fn press_twice(tab: BrowserTab, target: Str, hand: Hand) {
  pause()
  spot = aim_at(tab, target)
  press_at(tab, spot, hand)
  wait(150ms)
  press_at(tab, spot, hand)
}

fn open_paid_out(width: Int = 1280, height: Int = 800) -> BrowserTab {
  tab = open_game(known_game())
  tab.resize(width, height)
  click(tab, "I’ve got it")
  tab.type("Cable length", "30")
  tab
}

fn is_still_paid_out(tab: BrowserTab) -> Bool {
  tab.texts(css(".length")) == ["3.0 m"] and saved_game(tab).cables == []
}

fn enter_twice(tab: BrowserTab) {
  tab.press("enter")
  wait(120ms)
  tab.press("enter")
}

test "a double Enter neither locks the cable nor goes past the result" {
  tab = open_paid_out()
  click(tab, "Watch again")
  enter_twice(tab)
  expect is_still_paid_out(tab)
  wait(1s)
  tab.press("enter")
  expect saved_game(tab).cables == [30]
  wait(1s)
  enter_twice(tab)
  expect tab.is_visible("Tower 1 of 10") and tab.is_visible("Next tower")
}

test "a double press on Keep playing leaves the cable alone, and one on Longer counts twice" {
  set_time_limit(120s)
  (width, height, hand) = each((1280, 800, Hand.mouse), (320, 568, Hand.finger))
  tab = open_paid_out(width: width, height: height)
  click(tab, "Start over")
  press_twice(tab, "Keep playing", hand)
  expect is_still_paid_out(tab)
  press_twice(tab, "Longer", hand)
  expect tab.texts(css(".length")) == ["3.2 m"]
}

test "in a short window, a double or late tap on I’ve got it leaves the cable alone" {
  set_time_limit(120s)
  tab = open_paid_out(width: 640, height: 360)
  click(tab, "Watch again")
  if each(false, true) {
    spot = aim_at(tab, "I’ve got it")
    expect becomes_true(13s, () => tab.is_visible("Pay out cable"))
    wait(200ms)
    press_at(tab, spot, :finger)
  } else {
    press_twice(tab, "I’ve got it", :finger)
  }

  expect is_still_paid_out(tab)
}

test "a double click on giving a game up doesn't skip the first watch" {
  set_time_limit(120s)
  tab = open_paid_out()
  tab.visit("/#towers=8x18")
  click(tab, "Start")
  press_twice(tab, "Yes, give it up", :mouse)
  expect tab.is_visible("Harbor Blade") and tab.is_visible("Feel its rhythm")
  click(tab, "I’ve got it")
  expect tab.texts(css(".length")) == ["0.7 m"] and tab.is_disabled("Lock the cable")
}
