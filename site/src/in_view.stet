// A button that takes the focus scrolls the page to itself, which in a short window can hide what
// the player is there to see. When this appears, it scrolls back as far as it takes to show that.
import browser

pub view ScrollIntoView(id: Str) {
  task scroll {
    Window.scroll_into_view(id)

    // After a reload or Back, Stet then scrolls to where the page was left, and does so again at
    // each frame. It has no setting for that, but it stops at a turn of the wheel.
    await next_draw()
    _ = await window.dispatch_event(Event("wheel"))
    Window.scroll_into_view(id)
  }
}
