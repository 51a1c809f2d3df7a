// A button that takes the focus scrolls the page to itself. In a short window, that mustn't hide
// what the player is there to see.
import test_tabs { BrowserTab, css, open_tab, wait }

with test_tabs

// Which of these have a part above or below the window.
fn out_of_view(tab: BrowserTab, height: Int, selectors: [Str]) -> List<Text> {
  selectors
    .filter(selector => {
      tab.bounding_boxes(css(selector))
        .any(box => box.y < -1.0 or box.y + box.height > F64(height + 1))
    })
    .map(selector => "{selector}")
}

test "on a small phone held sideways, the top of the tower is in view while it's watched" {
  tab = open_tab("/")
  tab.set_frame_rate(2)
  tab.resize(640, 320)
  tab.click("Start")
  wait(1s)
  expect out_of_view(tab, 320, [".roof"]) == []
}
