// Drops the presses that land on something that the player hasn't had time to see. It hears them on
// their way down from the window, so no control has to guard itself.
import browser
import page { Rect }

// A little over 0.3 s, since timers and input are each a frame or so off.
const double_press_gap = 333ms

// How many pixels the halves of a double click or tap can be apart.
const double_press_reach = 40.0

data Press {
  // This is none for a key.
  pointer: browser.PointerEvent?,
  control: Element?,
  dialogs: Int,
  has_new_screen: Bool = false,
}

// The latest press that wasn't dropped.
var latest: Press? = none

// One press sends several events, which are dropped together.
var is_dropping = false

// Where a button has just been taken away from.
var vacated: Rect? = none

action await_second_half() {
  restart if running

  await sleep(double_press_gap)
}

// For a button that's about to go by itself, just as the player may be reaching for it.
pub action ignore_place_of(selector: Str, time: Duration) {
  restart if running

  @vacated = page.rect(selector)
  await sleep(time)
  @vacated = none
}

// A press counts as changing the screen if its control goes, or a dialog opens or closes. This is
// for one that changes the screen around a control that stays.
pub fn note_new_screen() {
  if edit @latest is some(press) { press.has_new_screen = true }
}

fn open_dialogs() -> Int { document.query_selector_all("dialog[open]").size }

fn is_second_half(pointer: browser.PointerEvent?) -> Bool {
  first = @latest else return false
  has_changed_screen =
    first.has_new_screen or first.control?.is_connected == false or first.dialogs != open_dialogs()
  if not await_second_half.running or not has_changed_screen { return false }
  match (first.pointer, pointer) {
    (some(a), some(b)) =>
      (a.client_x - b.client_x).hypot(a.client_y - b.client_y) <= double_press_reach
    (none, none) => true
    else => false
  }
}

fn is_late(event: MouseEvent) -> Bool {
  place = @vacated else return false
  0.0 <= event.client_x - place.x <= place.width and 0.0 <= event.client_y - place.y <= place.height
}

fn begin(event: Event, pointer: browser.PointerEvent?) {
  @is_dropping = is_second_half(pointer) or pointer is some(at) and is_late(at)
  if @is_dropping { return drop(event) }

  // What's inside a button may be redrawn without the screen's changing.
  control = event.target_element?.closest("button")?.as<Element>() else event.target_element
  @latest = Press { pointer, control, dialogs: open_dialogs() }
  await_second_half()
}

fn drop(event: Event) {
  event.prevent_default()
  event.stop_propagation()
}

// A tap's mouse events only come once the finger lifts, by when its button may have gone.
fn follow(event: MouseEvent) {
  is_from_pointer = event.detail > 0
  if is_from_pointer and (@is_dropping or is_late(event)) { drop(event) }
}

fn presses_buttons(event: KeyboardEvent) -> Bool { event.key is "Enter" | " " }

fn key_down(event: KeyboardEvent) {
  if not presses_buttons(event) {
    @latest = none
  } else if not event.repeat {
    begin(event, none)
  } else if @is_dropping {
    drop(event)
  }
}

// A long press changes the screen as it ends, so the gap is counted from there.
fn let_go() {
  if not @is_dropping { await_second_half() }
}

task listen {
  window.on_pointerdown(event => begin(event, event), capture: true)
  window.on_touchstart(event => if @is_dropping { drop(event) }, capture: true, passive: false)
  window.on_pointerup(_ => let_go(), capture: true)
  window.on_mousedown(event => follow(event), capture: true)
  window.on_click(event => follow(event), capture: true)
  window.on_keydown(event => key_down(event), capture: true)
  window.on_keyup(event => if presses_buttons(event) { let_go() }, capture: true)
}
