import test_tabs { css }
import ./helpers { open_game, played_by }
import ./timing

with test_tabs

test "a player who thinks in straight lines is shown so" {
  tab = open_game(played_by(seconds => seconds))
  expect tab.texts(css("h2")) == ["You think in straight lines"]
  expect tab.texts(css(".doubling strong")) == ["2.0×", "4.0×"]

  // The chart has 44 units to the meter, and 56 to the second up from 448. The first tower took
  // 3.8 s and needed 3.6 m, and the last took 6.6 s and needed 10.8 m.
  expect tab.count(css(".answer")) == 10
  expect tab.attribute(css("#answer-1"), "transform") == "translate(167.2 235.2)"
  expect tab.attribute(css("#answer-10"), "transform") == "translate(290.4 78.4)"
  expect tab.count(css(`.miss[x1="167.2"][x2="158.4"][y1="235.2"]`)) == 1
  expect tab.count(css(`.target[cx="475.2"][cy="78.4"]`)) == 1

  expect tab.texts(css(`.tick[y="117"], .tick[x="264"]`)) == ["6", "6"]

  // At 6 s, the player's line is at 6 m, a real pendulum at 8.95 m, and the straight line at 3 m.
  expect tab.count(css(`.trend[points*=" 264,112 "]`)) == 1
  expect tab.count(css(`.truth[points*=" 393.6,112 "]`)) == 1
  expect tab.count(css(`.straight[points*=" 132,112 "]`)) == 1
}

test "perfect answers get full marks" {
  tab = open_game(played_by(timing.meters_for))
  expect tab.texts(css("h2")) == ["You feel the square root"]
  expect tab.texts(css(".doubling strong")) == ["4.0×", "4.0×"]
  expect tab.texts(css(".total p")) == ["1000 of 1000 points"]
}

test "the table and the totals count a single miss" {
  tab = open_game(played_by(seconds => if seconds == 3.8 {
    7.0
  } else {
    timing.meters_for(seconds)
  }))

  expect tab.texts(css("tbody tr:first-child > *"))
    == ["1", "The Needle", "3.8 s", "7.0 m", "3.6 m", "26%", "36"]
  expect tab.texts(css(".total > *"))
    == ["936 of 1000 points", "436 on the first five towers, 500 on the last five"]
  tab.click("Sway")
  expect tab.texts(css("tbody tr:first-child > *"))[1] == "Empire Steps"
}
