import test_tabs { css }
import ./helpers { click, learner, open_game, played_by, played_with }
import ./timing

with test_tabs

test "a player who thinks in straight lines is shown so" {
  tab = open_game(played_by(seconds => seconds))
  expect tab.texts(css("h2")) == ["You think in straight lines"]
  expect tab.texts(css(".doubling strong")) == ["2.0×", "4.0×"]

  // The chart has 44 units to the meter, and 56 to the second up from 448. The first tower took
  // 3.8 s and needed 3.6 m, and the last took 6.6 s and needed 10.8 m.
  expect tab.count(css(".answer")) == 10
  expect tab.attribute(css("#answer-1"), "transform") == "translate(167.2 235.2)"
  expect tab.attribute(css("#answer-10"), "transform") == "translate(290.4 78.4)"
  expect tab.count(css(`.miss[x1="167.2"][x2="158.4"][y1="235.2"]`)) == 1
  expect tab.count(css(`.target[cx="475.2"][cy="78.4"]`)) == 1

  expect tab.texts(css(`.tick[y="117"], .tick[x="264"]`)) == ["6", "6"]

  // At 6 s, the player's line is at 6 m, a real pendulum at 8.95 m, and the straight line at 3 m.
  expect tab.count(css(`.trend[points*=" 264,112 "]`)) == 1
  expect tab.count(css(`.truth[points*=" 393.6,112 "]`)) == 1
  expect tab.count(css(`.straight[points*=" 132,112 "]`)) == 1
}

test "perfect answers get full marks" {
  tab = open_game(played_by(timing.meters_for))
  expect tab.texts(css("h2")) == ["You feel the square root"]
  expect tab.texts(css(".doubling strong")) == ["4.0×", "4.0×"]
  expect tab.texts(css(".total p")) == ["1000 of 1000 points"]
}

test "the table and the totals count a single miss" {
  tab = open_game(played_by(seconds => if seconds == 3.8 {
    7.0
  } else {
    timing.meters_for(seconds)
  }))

  expect tab.texts(css("tbody tr:first-child > *"))
    == ["1", "The Needle", "3.8 s", "7.0 m", "3.6 m", "26%", "36"]
  expect tab.texts(css(".total > *"))
    == ["936 of 1000 points", "436 on the first five towers, 500 on the last five"]
  click(tab, "Sway")
  expect tab.texts(css("tbody tr:first-child > *"))[1] == "Empire Steps"
}

test "a player who catches on is told where, and their earlier dots are set apart" {
  tab = open_game(played_with(learner))
  expect tab.texts(css("h2")) == ["You caught on at tower 6"]
  expect tab.has_text(css(".panel"), "from tower 6 on you kept close")
  expect tab.texts(css(".doubling .yours > *")) == ["you gave it", "4.1× the cable"]
  expect tab.texts(css(".answer:has(rect) text")) == ["1", "2", "3", "4", "5"]
  expect tab.texts(css(".answer:has(circle) text")) == ["6", "7", "8", "9", "10"]
  expect tab.texts(css(".key-yours, .key-early")) == [
    "Your cables from tower 6 on, and their trend",
    "Before you caught on, so left out of the trend",
  ]

  // At 6 s the trend is within 10 cm of a real pendulum's 8.95 m, which is 393.6 units along.
  points = tab.attribute(css(".trend"), "points") else panic("there's no trend")
  along = points.split(' ').list().filter_map(point => point.strip_suffix(",112")?.to_float())
  expect along.size == 1 and along[0].is_near(393.6, 4.4)
}

test "a single slip after catching on is named as the exception" {
  (eighth, ending) = each((40, "best, except at tower 8."), (84, "best."))
  tab = open_game(played_with([19, 24, 10, 21, 16, 102, 19, eighth, 62, 108]))
  expect tab.texts(css("h2, .doubling .yours strong")) == ["You caught on at tower 6", "4.1×"]
  expect tab.texts(css("hgroup + p")) == [
    "Most of your early cables were well off, but from tower 6 on you kept close to the {ending} "
      + "The trend and the figure below come from those cables alone.",
  ]
}

test "a player who slips twice after catching on is judged by all ten cables" {
  tab = open_game(played_with([19, 24, 10, 21, 16, 102, 19, 40, 30, 108]))
  expect tab.texts(css("h2")) == ["No steady rule yet"]
  expect tab.texts(css(".doubling .yours > *")) == ["you gave it, very roughly,", "3.6× the cable"]
  expect tab.count(css(".answer circle")) == 10 and tab.count(css(".answer rect")) == 0
  expect tab.texts(css(".key-yours, .key-early")) == ["Your ten cables, and their trend"]
}
