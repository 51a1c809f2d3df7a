// Drops the presses that land on something that the player hasn't had time to see. It hears them on
// their way down from the window, so no control has to guard itself. These are dropped:
// - The second half of a double press, if the first half changed the screen.
// - The repeats of an Enter that's held on the slider. It may have been pressed to end the watch,
//   and would go on to lock the cable. Stet does the same for buttons.
// - A late press, in the grace period after a watch or a storm runs out. It was meant for the
//   button that has just gone, and could change or lock the cable, or throw the result away.
import browser
import page { Rect }

// A little over 0.3 s, since timers and input are each a frame or so off.
const double_press_gap = 333ms

// How many pixels the halves of a double click or tap can be apart.
const double_press_reach = 40.0

// Long enough to notice that the screen has changed by itself.
const grace_time = 700ms

// The page draws this once.
pub view PressGuard() {
  task listen {
    window.on_pointerdown(event => begin_press(event, event), capture: true)
    window.on_touchstart(event => if @is_dropping { drop(event) }, capture: true, passive: false)
    window.on_pointerup(_ => let_go(), capture: true)
    window.on_mousedown(event => follow(event), capture: true)
    window.on_click(event => follow(event), capture: true)
    window.on_keydown(event => key_down(event), capture: true)
    window.on_keyup(event => if presses_buttons(event) { let_go() }, capture: true)
  }
}

// A screen that can run out has one of these, and begins it as it does. The buttons at the foot of
// its panel then take no presses, and nor does Enter on the slider, which stands for one of them.
pub helper grace_period() {
  // For a screen that shows those buttons as disabled meanwhile.
  pub live is_running = begin.running

  // `vacating` selects a button that's about to go, if the shaft or the slider may take its place.
  // No click or tap counts there either.
  pub action begin(vacating: Str? = none) {
    restart if running

    if vacating is some(selector) { ignore_place_of(selector) }
    await sleep(grace_time)
  }

  task listen {
    window.on_click(event => if @is_running and is_on_foot(event) { drop(event) }, capture: true)
    window.on_keydown(
      event => if @is_running and is_slider_enter(event) { drop(event) },
      capture: true,
    )
  }
}

data Press {
  // This is none for a key.
  pointer: browser.PointerEvent?,
  control: Element?,
  dialogs: Int,
  has_new_screen: Bool = false,
}

// The latest press that wasn't dropped.
var latest: Press? = none

// One press sends several events, which are dropped together.
var is_dropping = false

fn begin_press(event: Event, pointer: browser.PointerEvent?) {
  @is_dropping = is_second_half(pointer) or pointer is some(at) and is_on_vacated(at)
  if @is_dropping { return drop(event) }

  // What's inside a button may be redrawn without the screen's changing.
  control = event.target_element?.closest("button")?.as<Element>() else event.target_element
  @latest = Press { pointer, control, dialogs: open_dialogs() }
  await_second_half()
}

fn drop(event: Event) {
  event.prevent_default()
  event.stop_propagation()
}

// A tap's mouse events only come once the finger lifts, by when its button may have gone.
fn follow(event: MouseEvent) {
  is_from_pointer = event.detail > 0
  if is_from_pointer and (@is_dropping or is_on_vacated(event)) { drop(event) }
}

fn presses_buttons(event: KeyboardEvent) -> Bool { event.key is "Enter" | " " }

fn key_down(event: KeyboardEvent) {
  if not presses_buttons(event) {
    @latest = none
  } else if not event.repeat {
    begin_press(event, none)
  } else if @is_dropping or is_slider_enter(event) {
    drop(event)
  }
}

// A long press changes the screen as it ends, so the gap is counted from there.
fn let_go() {
  if not @is_dropping { await_second_half() }
}

// Double presses

action await_second_half() {
  restart if running

  await sleep(double_press_gap)
}

// A press counts as changing the screen if its control goes, or a dialog opens or closes. This is
// for one that changes the screen around a control that stays.
pub fn note_new_screen() {
  if edit @latest is some(press) { press.has_new_screen = true }
}

fn open_dialogs() -> Int { document.query_selector_all("dialog[open]").size }

fn is_second_half(pointer: browser.PointerEvent?) -> Bool {
  first = @latest else return false
  has_changed_screen =
    first.has_new_screen or first.control?.is_connected == false or first.dialogs != open_dialogs()
  if not await_second_half.running or not has_changed_screen { return false }
  match (first.pointer, pointer) {
    (some(a), some(b)) =>
      (a.client_x - b.client_x).hypot(a.client_y - b.client_y) <= double_press_reach
    (none, none) => true
    else => false
  }
}

// Late presses

// Where a button has just been taken away from.
var vacated: Rect? = none

action ignore_place_of(selector: Str) {
  restart if running

  @vacated = page.rect(selector)
  await sleep(grace_time)
  @vacated = none
}

fn is_on_vacated(event: MouseEvent) -> Bool {
  place = @vacated else return false
  0.0 <= event.client_x - place.x <= place.width and 0.0 <= event.client_y - place.y <= place.height
}

fn is_on_foot(event: Event) -> Bool {
  event.target_element?.closest(".panel footer button") is not none
}

fn is_slider_enter(event: KeyboardEvent) -> Bool {
  event.key == "Enter" and event.target_element?.closest(".winch input") is not none
}
