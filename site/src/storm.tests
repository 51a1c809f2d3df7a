// The figures here come from a separate simulation of The Needle's storm, written in meters and
// seconds and solved by the Runge-Kutta method.
import sim { always }
import test_tabs { BrowserTab, becomes_true, css, wait }
import ./helpers { lock_first_tower, number_in, weight_is_still }

with test_tabs

// The greatest sway that one line of the trace shows.
fn peak_of(tab: BrowserTab, line: Str) -> F64 {
  points = tab.attribute(css(".trace {line}"), "points") else panic("there's no such line")
  heights = points.split(' ').list().filter_map(point => point.cut(',').1?.to_float())
  heights.map(height => (height - 84.0).abs() / 6.0).max() else panic("the line is empty")
}

test "the towers and the weight are where the physics puts them, 36 seconds into the storm" {
  tab = lock_first_tower(70)
  tab.set_frame_rate(100)
  expect tab.has_text(css(".panel"), "shown at 3× speed")
  wait(12s)
  expect number_in(tab, ".bare .roof", "data-lean").is_near(6.0 * 6.24, 2.5)
  expect number_in(tab, ".damped .roof", "data-lean").is_near(6.0 * 4.85, 2.5)
  expect not weight_is_still(tab)
  expect tab.attribute(css(".weight"), "transform")?.starts_with("rotate(4.") == true
  expect tab.count(css(".bare .peephole")) == 0 and tab.count(css(".damped .peephole")) == 1
}

test "both towers are shown the same wind at every frame" {
  tab = lock_first_tower(20)
  always(
    () => {
      number_in(tab, ".bare .gusting", "opacity") == number_in(tab, ".damped .gusting", "opacity")
    },
    () => wait(16s),
  )

  tab.reload()
  expect becomes_true(2s, () => number_in(tab, ".bare .gusting", "opacity") > 0.5)
}

test "the mugs start full, and end as the storm leaves them" {
  (cable, left, peak) = each((20, 78.4, 5.18), (36, 100.0, 2.30), (70, 72.4, 5.37))
  tab = lock_first_tower(cable)
  expect tab.texts(css(".mug strong")) == ["100%", "100%"]
  wait(15s)
  expect tab.is_visible("The storm is back")
  wait(1s)
  expect tab.is_visible("Next tower")

  // The page rounds to a whole percent, and its coarser steps in time are good to a fifth of one.
  mugs = tab.texts(css(".mug strong")).filter_map(text => text.strip_suffix("%")?.to_float())
  expect mugs[0] == 54.0 and mugs[1].is_near(left, 0.7)
  expect peak_of(tab, ".bare").is_near(7.38, 0.1) and peak_of(tab, ".damped").is_near(peak, 0.1)
}
