import test_tabs { css, open_blank_tab, open_tab }
import ./helpers { click, learner, open_game, played_with, saved_game }

with test_tabs

const notice = "This link doesn’t work."
const whole = "/#towers=123456789x93"

test "a link that's cut short anywhere says so, over the usual first screen" {
  set_time_limit(120s)
  tab = open_tab(whole[..each(2..whole.size)])
  expect tab.is_visible(notice) and tab.is_visible("Every tower sways to its own beat.")
  click(tab, "Start")
  expect tab.is_visible("Tower 1 of 10") and not tab.is_visible(notice) and tab.address() == "/"
  tab.reload()
  expect saved_game(tab).seed != 123_456_789 and not tab.is_visible(notice)
}

test "an address that isn't a friend's link gets no notice" {
  tab = open_tab(each("/", "/?from=chat", "/#top"))
  expect tab.is_visible("Every tower sways to its own beat.") and not tab.is_visible(notice)
}

test "a broken link leaves a game in play or a closing screen as it is" {
  played = played_with(learner[..each(3, 10)])
  tab = open_game(played)
  usual = tab.texts(css("header, .screen"))
  tab.close()
  linked = open_tab("/#towers=8x1")
  expect linked.is_visible(notice) and linked.texts(css("header, .screen")) == usual
  click(linked, "Dismiss")
  linked.reload()
  expect not linked.is_visible(notice) and saved_game(linked) == played
}

test "on a phone, the notice and Start are both in view" {
  set_time_limit(120s)
  (width, height) = each((390, 700), (340, 560), (740, 320))
  tab = open_blank_tab()
  tab.resize(width, height)
  tab.visit("/#towers=7x1")
  (said, start) = (tab.bounding_box(css(".broken-link")), tab.bounding_box("Start"))
  expect said.y >= 0.0 and start.y + start.height < F64(height + 1) and not said.overlaps(start)
  expect not tab.overflows_horizontally(css("html"))
}
