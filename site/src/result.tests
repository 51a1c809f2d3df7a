import test_tabs { css }
import ./helpers { click, link_a, lock_cable, start_link }

with test_tabs

test "the cables on either side of each change of headline get their points and their headline" {
  (cable, points, title) = each(
    (14, "18", "Along for the ride"),
    (15, "20", "Out of step"),
    (22, "46", "Out of step"),
    (23, "51", "It took the edge off"),
    (28, "77", "It took the edge off"),
    (29, "82", "Nicely calmed"),
    (32, "94", "Nicely calmed"),
    (33, "97", "In perfect step"),
  )
  tab = start_link(link_a)
  lock_cable(tab, cable)
  click(tab, "Skip to the result")
  expect tab.texts(css(".grade h3, .points strong")) == [title, points]
}
