// The figures here come from a separate simulation of The Needle's storm, written in meters and
// seconds and solved by the Runge-Kutta method.
import sim { always }
import test_tabs { BrowserTab, becomes_true, css, open_tab, wait }
import ./helpers { click, lock_first_tower, moved_by, number_in, weights_are_still }

with test_tabs

// The greatest sway that one line of the trace shows.
fn peak_of(tab: BrowserTab, line: Str) -> F64 {
  points = tab.attribute(css(".trace {line}"), "points") else panic("there's no such line")
  heights = points.split(' ').list().filter_map(point => point.cut(',').1?.to_float())
  heights.map(height => (height - 84.0).abs() / 6.0).max() else panic("the line is empty")
}

test "the towers and the weight are where the physics puts them, 36 seconds into the storm" {
  tab = lock_first_tower(70)
  tab.set_frame_rate(100)
  expect tab.has_text(css(".panel"), "shown at 3× speed")
  wait(12s)
  expect moved_by(tab, ".bare .roof").is_near(6.0 * 6.24, 2.5)
  expect moved_by(tab, ".damped .roof").is_near(6.0 * 4.85, 2.5)
  expect not weights_are_still(tab)
  expect tab.attribute(css(".weight .cable"), "d") == "M 0 0 V 231.0"
  expect moved_by(tab, ".weight").is_near(4.78, 0.5)
  small = tab.attribute(css(".small-weight"), "transform") else panic("there's no small weight")
  expect small.cut_text("rotate(").1?.strip_suffix(")")?.to_float()?.is_near(4.78, 0.5) == true

  // Near the right of its sway, the bare tower's coffee has climbed the right of its mug.
  wave = tab.attribute(css(".bare .foam"), "d") else panic("there's no coffee")
  numbers = wave.split(' ').list().filter_map(word => word.to_float())
  expect numbers[1] > -2.0 and numbers[7] < -40.0
  expect tab.count(css(".bare .peephole")) == 0 and tab.count(css(".damped .peephole")) == 1
}

test "both towers are shown the same wind at every frame" {
  tab = lock_first_tower(20)
  always(
    () => {
      number_in(tab, ".bare .gusting", "opacity") == number_in(tab, ".damped .gusting", "opacity")
    },
    () => wait(16s),
  )

  tab.reload()
  expect becomes_true(2s, () => number_in(tab, ".bare .gusting", "opacity") > 0.5)
}

test "the mugs start full, and end as the storm leaves them" {
  (cable, left, peak) = each((20, 80.4, 5.18), (36, 100.0, 2.30), (70, 74.4, 5.37))
  tab = lock_first_tower(cable)
  expect tab.texts(css(".mug strong")) == ["100%", "100%"]
  wait(15s)
  expect tab.is_visible("The storm is back")
  wait(1s)
  expect tab.is_visible("Next tower")

  // The page rounds to a whole percent, and its coarser steps in time are good to a fifth of one.
  mugs = tab.texts(css(".mug strong")).filter_map(text => text.strip_suffix("%")?.to_float())
  expect mugs[0] == 56.0 and mugs[1].is_near(left, 0.7)
  expect peak_of(tab, ".bare").is_near(7.38, 0.1) and peak_of(tab, ".damped").is_near(peak, 0.1)
}

test "the result gives the points, the miss and all three timings" {
  (cable, grade, points, verdict, yours) = each(
    (
      20,
      "Out of step",
      37.5,
      "Your cable was 1.6 m too short. It cut the sway by 27%, where the best would cut 72%.",
      ["2.8 s", "at 2.0 m"],
    ),
    (
      36,
      "In perfect step",
      100.0,
      "That’s exactly the best cable. It cut the sway by 72%.",
      ["3.8 s", "at 3.6 m"],
    ),
    (
      140,
      "Along for the ride",
      11.4,
      "Your cable was 10.4 m too long. It cut the sway by 8%, where the best would cut 72%.",
      ["7.5 s", "at 14.0 m"],
    ),
  )
  tab = lock_first_tower(cable)
  expect tab.count(css(".best-weight")) == 0
  click(tab, "Skip to the result")
  expect tab.texts(css(".grade h3")) == [grade]
  expect tab.texts(css(".points strong"))[0].to_float()?.is_near(points, 0.7) == true
  expect tab.texts(css(".verdict")) == [verdict]
  expect tab.texts(css(".timings dd"))
    == ["3.8 s", "there and back", yours[0], yours[1], "3.8 s", "at 3.6 m"]
  expect tab.attribute(css(".best-weight circle"), "cy") == "118.8"
}

test "afterward, the best pendulum keeps the tower's time and a long one falls behind" {
  tab = lock_first_tower(140)
  tab.set_frame_rate(100)
  click(tab, "Skip to the result")
  expect tab.attribute(css(".weight"), "transform") == "rotate(7.37)"
  lean = moved_by(tab, ".bare .roof")

  // In 3.8 s the tower and the best pendulum come back, while 14 m of cable only gets across.
  wait(3810ms)
  expect moved_by(tab, ".bare .roof").is_near(lean, 0.2)
  expect moved_by(tab, ".best-weight").is_near(25.75, 0.05)
  expect moved_by(tab, ".weight").is_near(-7.35, 0.05)
}

test "Replay runs the same storm from the start, and gives the same result" {
  tab = lock_first_tower(20)
  wait(16s)
  first = tab.texts(css(".verdict, .mug"))
  click(tab, "Replay")
  expect tab.texts(css(".mug strong")) == ["100%", "100%"]
  wait(16s)
  expect tab.texts(css(".verdict, .mug")) == first
}

test "the trace shows each gust, and is uncovered as the storm goes by" {
  tab = lock_first_tower(70)

  // The first gust, of strength 91, peaks at tick 90, and the strip has nine ticks to a unit.
  expect tab.count(css(`.gusts[points*=" 10.0,4.0 "]`)) == 2
  wait(7600ms)
  expect number_in(tab, "#so-far rect", "width").is_near(160.0, 3.0)
}
