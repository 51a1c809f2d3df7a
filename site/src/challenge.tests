import test_tabs { BrowserTab, css, open_tab }
import ./helpers {
  best_cables, click, click_each, finish, known_game, learner, link_a, link_b, open_game, open_save,
  pause, play, played_with, save_text, saved_game, start_link, store_game,
}

with test_tabs

const copied = "The link was copied. It gives a friend these ten towers."

// Each of a test's browsers has the site under a name of its own.
fn path_of(whole: Str) -> Text {
  path = whole.cut_text("://").1?.cut('/').1 else panic("{whole} isn't a whole link")
  "/{path}"
}

// Presses the button in this part of the page, and gives the link.
fn challenge_from(tab: BrowserTab, part: Str = "main") -> Text {
  tab.set_clipboard("")
  click(tab, css("{part} button", text: "Challenge a friend"))
  expect tab.texts(css("{part} .challenge p")) == [copied]
  path_of(tab.copied() else panic("nothing was copied"))
}

fn start_from(path: Str, friend: Str) -> BrowserTab {
  tab = open_tab(path, browser: friend)
  tab.set_frame_rate(2)
  expect tab.is_visible("A friend sent you these towers.")
  click(tab, "Start")
  tab
}

test "friends play the sender's towers, earn the same for the same cables, and pass on the same link" {
  set_time_limit(120s)
  sender = open_tab("/?from=chat")
  sender.set_frame_rate(2)
  click(sender, "Start")
  first_tower = sender.texts(css(".tower-heading > *"))
  play(sender, learner)
  sent = challenge_from(sender)
  expect sent.starts_with("/#towers=")

  copier = start_from(sent, "copier")
  expect copier.texts(css(".tower-heading > *")) == first_tower and first_tower.size == 3
  expect copier.is_visible("Tower 1 of 10") and copier.texts(css(".score")) == ["0 points"]
  play(copier, learner)
  expect copier.texts(css("tbody tr, .total, h2")) == sender.texts(css("tbody tr, .total, h2"))
  expect saved_game(copier) == saved_game(sender) and challenge_from(copier) == sent
  click(copier, "Notebook")
  (total, verdict) = (sender.texts(css(".total strong"))[0], sender.texts(css("h2"))[0])
  expect copier.texts(css(".past-games tbody tr")) == ["Game 1 Highest {total} {verdict}"]

  expert = start_from(sent, "expert")
  bests = sender.texts(css("tbody tr > :nth-child(5)"))
  play(expert, bests.filter_map(best => best.replace(".", "").replace(" m", "").to_int()))
  expect expert.texts(css("h2, .total strong")) == ["You feel the square root", "1000"]
  expect challenge_from(expert) == sent
}

test "a past game's link gives its own towers, and the closing screen's gives the latest" {
  tab = open_game(played_with(learner))
  _ = challenge_from(tab)
  finish(tab, best_cables, seed: 8)
  expect not tab.is_visible(copied)
  tab.reload()
  click(tab, "Notebook")
  click(tab, "Game 1")
  expect saved_game(start_from(challenge_from(tab, part: "dialog"), "first")) == known_game()
  click(tab, "Close")
  expect saved_game(start_from(challenge_from(tab), "second")) == Game(8)
}

test "a closing screen that another tab's game replaces doesn't say that its link was copied" {
  tab = open_game(played_with(learner))
  _ = challenge_from(tab)
  store_game(tab, played_with(learner, seed: 8))
  expect not tab.is_visible(copied)
}

test "the closing screen stops saying that its link was copied once another game's has been" {
  tab = open_game(played_with(learner))
  finish(tab, learner, seed: 8)
  _ = challenge_from(tab)
  click_each(tab, "Notebook|Game 1")
  expect challenge_from(tab, part: "dialog") == link_a
  click(tab, "Close")
  expect not tab.is_visible(copied)
  expect challenge_from(tab) == link_b
}

test "the closing screen still says that its link was copied once the notebook has copied the same" {
  set_time_limit(120s)
  tab = start_link(link_a)
  play(tab, best_cables)
  expect challenge_from(tab) == link_a
  click_each(tab, "Notebook|Game 1")
  expect challenge_from(tab, part: "dialog") == link_a
  click(tab, "Close")
  expect tab.is_visible(copied)
}

test "after any three copies, a screen only says that its link was copied if the clipboard has it" {
  set_time_limit(120s)
  tab = open_game(played_with(learner))
  finish(tab, learner, seed: 8)
  tab.set_frame_rate(1)
  for _ in 0..3 {
    place = each("main", "Game 1", "Game 2")
    if place == "main" {
      _ = challenge_from(tab)
    } else {
      click_each(tab, "Notebook|{place}")
      expect tab.texts(css("dialog .challenge p")).all(said => said != copied)
      _ = challenge_from(tab, part: "dialog")
      click(tab, "Close")
    }

    if tab.is_visible(copied) { expect tab.copied()?.ends_with(link_b) == true }
  }
}

test "the keyboard reaches the button from the verdict, in the notebook too" {
  tab = open_game(played_with(learner))
  if each(false, true) {
    for label in ["Notebook", "Game 1"] {
      pause()
      tab.press_in(label, "enter")
    }
  }

  for key in ["tab", each("enter", "space")] { tab.press(key) }
  expect tab.copied()?.ends_with(link_a) == true and tab.is_visible(copied)
  expect tab.count(css(".challenge button:focus")) == 1
}

data Refusing {}

Refusing is Copier {
  fn write(self, _text: Str) -> Copier.write { :refused }
}

test "if the browser won't copy, the link is shown, and fits a phone" with Copier = Refusing {} {
  set_time_limit(120s)
  part = each("main", "dialog")
  tab = open_game(played_with(learner))
  tab.resize(390, 700)
  if part == "dialog" {
    for label in ["Notebook", "Game 1"] { tab.tap(label) }
  }

  tab.tap(css("{part} .challenge button"))
  expect not tab.has_text(css("body"), "copied") and tab.is_focused("Link for a friend")
  expect not tab.overflows_horizontally(css("html, {part}"))
  box = tab.bounding_box("Link for a friend")
  expect box.x >= 0.0
    and box.x + box.width <= 390.0
    and box.y >= 0.0
    and box.y + box.height <= 700.0
  expect saved_game(start_from(path_of(tab.value("Link for a friend")), "friend")) == known_game()
}

test "a game that was saved before there were links closes and is kept, without the button" {
  tab = open_save(save_text(played_with(learner)).replace(`,"seed":7`, ""))
  click(tab, "Notebook")
  click(tab, "Game 1")
  expect tab.count(css(".report")) == 2 and tab.count(css(".challenge")) == 0
}
