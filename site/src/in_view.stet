// A button that takes the focus scrolls the page to itself, which in a short window can hide what
// the player is there to see. When this appears, it scrolls back as far as it takes to show that.
pub view ScrollIntoView(id: Str) {
  task scroll { Window.scroll_into_view(id) }
}
