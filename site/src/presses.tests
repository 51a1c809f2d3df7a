// One press takes one step, and a cable only changes or locks when the player meant it to.
import test_tabs { BrowserTab, becomes_true, css, wait }
import ./helpers {
  click, click_at_once, known_game, learner, link_a, link_b, lock_cable, lock_first_tower,
  open_game, pause, pay_out_cable, played_with, saved_game, saved_text, start_link, store_game,
  store_past,
}

with test_tabs

type Hand = mouse | finger
data Spot { x: F64, y: F64 }

// Scrolls to the target, as the player would, and gives a spot this far down its middle.
fn aim_at(tab: BrowserTab, target: Str, down: F64 = 0.5) -> Spot {
  tab.hover(target)
  box = tab.bounding_box(target)
  Spot { x: box.x + box.width / 2.0, y: box.y + box.height * down }
}

// Presses a spot in the window, whatever is there.
fn press_at(tab: BrowserTab, spot: Spot, hand: Hand) {
  top = ["dialog:not(.notebook)", "dialog"].first_where(open => tab.count(css(open)) == 1)
  surface = css(top else "html")
  box = tab.bounding_box(surface)
  (x, y) = (spot.x - box.x, spot.y - box.y)
  match hand {
    :mouse => {
      tab.point_at(surface, x, y)
      tab.pointer_down()
      tab.pointer_up()
    }
    :finger => {
      tab.finger_down(surface, x, y)
      tab.finger_up()
    }
  }
}

fn press_twice(tab: BrowserTab, target: Str, hand: Hand) {
  pause()
  spot = aim_at(tab, target)
  press_at(tab, spot, hand)
  wait(150ms)
  press_at(tab, spot, hand)
}

fn open_paid_out(width: Int = 1280, height: Int = 800) -> BrowserTab {
  tab = open_game(known_game())
  tab.resize(width, height)
  pay_out_cable(tab, 30)
  tab
}

fn is_still_paid_out(tab: BrowserTab) -> Bool {
  tab.texts(css(".length")) == ["3.0 m"] and saved_game(tab).cables == []
}

fn enter_twice(tab: BrowserTab) {
  tab.press("enter")
  wait(120ms)
  tab.press("enter")
}

// Double presses

test "a double click takes one step, and the next tower starts afresh" {
  tab = open_game(known_game())
  tab.resize(1280, 800)
  pay_out_cable(tab, 20)
  row = tab.bounding_box("Lock the cable").y
  tab.double_click("Lock the cable")
  expect tab.bounding_box("Skip to the result").y == row
  tab.double_click("Skip to the result")
  tab.double_click("Next tower")
  expect tab.is_visible("Tower 2 of 10") and tab.is_visible("Feel its rhythm")
  click(tab, "I’ve got it")
  expect tab.texts(css(".length")) == ["0.7 m"] and tab.is_disabled("Lock the cable")
}

test "a tower can be played by keyboard, and a held Enter takes only one step" {
  tab = open_game(known_game())
  tab.press("enter")
  expect tab.is_focused("Cable length")
  pause()
  tab.press("enter")
  expect tab.is_visible("Pay out cable")
  for _ in 0..3 { tab.press("right") }
  tab.key_down("enter")
  for _ in 0..3 { tab.key_repeat("enter") }
  tab.key_up("enter")
  expect tab.has_text(css(".panel"), "locked at 1.0 m")
  for _ in 0..2 {
    pause()
    tab.press("enter")
  }

  expect tab.is_visible("Tower 2 of 10")
}

test "an Enter that ends a watch doesn't lock the cable, however long it's held" {
  tab = open_paid_out()
  click(tab, "Watch again")
  pause()
  tab.key_down("enter")
  for _ in 0..3 {
    pause()
    tab.key_repeat("enter")
  }

  expect tab.is_focused("Cable length") and is_still_paid_out(tab)
}

test "a double Enter neither locks the cable nor goes past the result" {
  tab = open_paid_out()
  click(tab, "Watch again")
  enter_twice(tab)
  expect is_still_paid_out(tab)
  wait(1s)
  tab.press("enter")
  expect saved_game(tab).cables == [30]
  wait(1s)
  enter_twice(tab)
  expect tab.is_visible("Tower 1 of 10") and tab.is_visible("Next tower")
}

test "a double press on Keep playing leaves the cable alone, and one on Longer counts twice" {
  set_time_limit(120s)
  (width, height, hand) = each((1280, 800, Hand.mouse), (320, 568, Hand.finger))
  tab = open_paid_out(width: width, height: height)
  click(tab, "Start over")
  press_twice(tab, "Keep playing", hand)
  expect is_still_paid_out(tab)
  press_twice(tab, "Longer", hand)
  expect tab.texts(css(".length")) == ["3.2 m"]
}

test "a second click 30 pixels from the first is dropped, and one 60 pixels away counts" {
  set_time_limit(120s)
  (apart, length) = each((30.0, "3.0 m"), (60.0, "7.2 m"))
  tab = start_link(link_a)
  pay_out_cable(tab, 30)
  click(tab, "Start over")
  pause()
  spot = aim_at(tab, "Keep playing")
  press_at(tab, spot, :mouse)
  wait(150ms)
  press_at(tab, Spot { ..spot, x: spot.x + apart }, :mouse)
  expect tab.texts(css(".length")) == [length]
}

test "Space just after Enter is the second half of a double press" {
  tab = start_link(link_a)
  lock_cable(tab, 30)
  wait(1s)
  tab.press("enter")
  wait(120ms)
  tab.press("space")
  expect tab.is_visible("Tower 1 of 10") and tab.texts(css(".points strong")) == ["86"]
  wait(1s)
  tab.press("space")
  expect tab.is_visible("The Zeppelin")
}

test "in a short window, a double or late tap on I’ve got it leaves the cable alone" {
  set_time_limit(120s)
  tab = open_paid_out(width: 640, height: 360)
  click(tab, "Watch again")
  if each(false, true) {
    spot = aim_at(tab, "I’ve got it")
    expect becomes_true(13s, () => tab.is_visible("Pay out cable"))
    wait(200ms)
    press_at(tab, spot, :finger)
  } else {
    press_twice(tab, "I’ve got it", :finger)
  }

  expect is_still_paid_out(tab)
}

test "a double click on giving a game up doesn't skip the first watch" {
  set_time_limit(120s)
  tab = open_paid_out()
  tab.visit(link_b)
  click(tab, "Start")
  press_twice(tab, "Yes, give it up", :mouse)
  expect tab.is_visible("Harbor Blade") and tab.is_visible("Feel its rhythm")
  click(tab, "I’ve got it")
  expect tab.texts(css(".length")) == ["0.7 m"] and tab.is_disabled("Lock the cable")
}

test "straight after a new screen, quick presses on Shorter, Longer and the arrow keys all count" {
  tab = open_game(known_game())
  click(tab, "I’ve got it")
  for label in ["Longer", "Longer", "Longer", "Shorter"] { click_at_once(tab, label) }
  tab.double_click("Longer")
  expect tab.texts(css(".length")) == ["1.1 m"]
  tab.press_in("Watch again", "enter")
  pause()
  for key in ["enter", "right", "right", "right", "left", "enter"] { tab.press(key) }
  expect saved_game(tab).cables == [13]
}

// All that a press could change.
fn state_of(tab: BrowserTab) -> List<Text> {
  tab.texts(css("h2, h3, .clamps text, button:enabled")) + [saved_text(tab), tab.address()]
}

// From a link that's opened over tower 9, this goes through every screen and every dialog.
const tour = """
  Start|Keep my game|Back to my game|Start over|Keep playing|I’ve got it|Watch again|I’ve got it
  Notebook|Game 1|Back|Forget past games|Keep them|Forget past games|Yes, forget them|Close
  Lock the cable|Skip to the result|Replay|Skip to the result|Next tower|I’ve got it|Lock the cable
  Skip to the result|See your chart|Play ten new towers|Start over|Yes, start over|Start
  """

fn begin_tour() -> BrowserTab {
  tab = open_game(played_with(learner[..8]))
  store_past(tab, [played_with(learner, seed: 9)])
  tab.visit(link_b)
  tab.set_frame_rate(1)
  tab
}

fn expect_one_step(tab: BrowserTab, first_half: fn(), second_half: fn()) {
  before = state_of(tab)
  first_half()
  between = state_of(tab)
  wait(300ms)
  second_half()
  expect between != before and state_of(tab) == between
}

fn get_ready_for(tab: BrowserTab, label: Str) {
  pause()
  if label is "Watch again" | "Lock the cable" { tab.type("Cable length", "30") }
}

test "on any screen, a double Enter or Space takes one step" {
  set_time_limit(120s)
  key = each("enter", "space")
  tab = begin_tour()
  for label in tour.replace("\n", "|").split('|') {
    get_ready_for(tab, label)
    expect_one_step(tab, () => tab.press_in(label, key), () => tab.press(key))
  }
}

test "on any screen, a double click or tap takes one step" {
  set_time_limit(300s)
  (width, height, hand) =
    each((1280, 800, Hand.mouse), (640, 360, Hand.finger), (320, 568, Hand.finger))
  tab = begin_tour()
  tab.resize(width, height)
  for label in tour.replace("\n", "|").split('|') {
    get_ready_for(tab, label)
    spot = aim_at(tab, label)
    expect_one_step(tab, () => press_at(tab, spot, hand), () => press_at(tab, spot, hand))
  }

  // A press on the shaft ends a watch too, and in a short window the page then scrolls.
  pause()
  spot = aim_at(tab, css(".hollow"))
  expect_one_step(tab, () => press_at(tab, spot, hand), () => press_at(tab, spot, hand))
}

// Late presses

test "when a watch or a storm runs out, no button that appears takes a press at once" {
  is_storm = each(false, true)
  button = css(each(".panel footer button:first-child", ".panel footer button:last-child"))
  tab = open_game(known_game())
  click(tab, "I’ve got it")
  click(tab, "Longer")
  click(tab, if is_storm { "Lock the cable" } else { "Watch again" })
  expect becomes_true(20s, () => tab.count(css(".panel footer button")) == 2)
  heading = tab.texts(css(".panel h3"))
  for _ in 0..3 {
    if tab.is_enabled(button) { click_at_once(tab, button) }
    expect tab.texts(css(".panel h3")) == heading
    wait(250ms)
  }

  // A player who has had time to see it can press it.
  click_at_once(tab, button)
  expect tab.texts(css(".panel h3")) != heading
}

test "a press that just misses the end of a second watch doesn't lock the cable" {
  tab = open_game(known_game())
  click(tab, "I’ve got it")
  click(tab, "Longer")
  click(tab, "Watch again")
  wait(12300ms)
  expect tab.is_disabled("Lock the cable")
  wait(1s)
  expect not tab.is_disabled("Lock the cable")
}

test "just after a watch runs out, the arrow keys count, but Enter on the slider doesn't lock" {
  tab = open_paid_out()
  click(tab, "Watch again")
  wait(12300ms)
  for key in ["right", "enter", "left"] { tab.press(key) }
  expect tab.is_focused("Cable length") and is_still_paid_out(tab)
  for key in ["right", "right"] { tab.press(key) }
  wait(1s)
  tab.press("enter")
  expect saved_game(tab).cables == [32]
}

test "just after a storm runs out, the header takes presses, and so does the next screen" {
  tab = lock_first_tower(70)
  expect becomes_true(20s, () => tab.is_visible("Next tower"))
  if each(false, true) {
    click_at_once(tab, "Notebook")
    expect tab.is_visible("This game")
  } else {
    store_game(tab, played_with([70]))
    click_at_once(tab, "I’ve got it")
    expect tab.is_visible("Pay out cable")
  }
}

test "a press on Skip that just misses the end of the storm doesn't throw the result away" {
  tab = lock_first_tower(70)
  expect tab.is_focused("Skip to the result")
  expect becomes_true(20s, () => tab.is_visible("Next tower"))
  wait(200ms)
  tab.press("enter")
  expect tab.is_visible("Tower 1 of 10") and tab.texts(css(".points strong")) == ["36"]
}

test "a finger that's on I’ve got it as the watch runs out does nothing when it lifts" {
  set_time_limit(120s)
  tab = open_paid_out(width: 640, height: 360)
  click(tab, "Watch again")
  wait(11900ms)
  tab.hover("I’ve got it")
  tab.finger_down("I’ve got it", 100.0, 25.0)
  expect becomes_true(1s, () => tab.is_visible("Pay out cable"))
  tab.finger_up()
  expect is_still_paid_out(tab)
}

test "in any window, a late press anywhere on a button that has gone does nothing" {
  set_time_limit(300s)
  (width, height) = each((640, 360), (568, 320), (360, 512), (320, 568))
  (hand, is_storm) = each((Hand.mouse, false), (Hand.finger, false), (Hand.finger, true))
  label = if is_storm { "Skip to the result" } else { "I’ve got it" }
  tab = open_paid_out(width: width, height: height)
  tab.set_frame_rate(2)
  click(tab, if is_storm { "Lock the cable" } else { "Watch again" })
  spots = [0.1, 0.5, 0.9].map(down => aim_at(tab, label, down: down))
  wait(11s)
  expect becomes_true(6s, () => not tab.is_visible(label))
  before = tab.texts(css("h3, .clamps text"))
  for spot in spots {
    wait(200ms)
    press_at(tab, spot, hand)
    expect tab.texts(css("h3, .clamps text")) == before
  }
}
