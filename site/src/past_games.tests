import random
import test_tabs { BrowserTab, css, open_tab }
import ./helpers {
  best_cables, click, click_each, copy_unheard, finish, forget_past, history_key, known_game,
  learner, learners_line, leave_tower, listed_past, lock_cable, nearly_finished, no_room_notice,
  open_game, open_save, pause, pay_out_cable, played_with, save_text, saved_game, saved_history,
  saved_text, start_over, store_game, store_past,
}

with test_tabs

// The words of a closing screen, and where its dots and its trend are.
fn report_in(tab: BrowserTab, part: Str) -> List<Text> {
  var found = tab.texts(css("{part} :is(.chart, .panel > :not(footer), tbody tr)"))
  found.push(tab.attribute(css("{part} .trend"), "points") else panic("there's no trend"))
  for number in 1..=10 {
    dot = css("{part} [id$='answer-{number}']")
    found.push("{tab.attribute(dot, "transform") else ""} {tab.attribute(dot, "class") else ""}")
  }

  found
}

test "a game is kept when its chart is asked for, and not before" {
  tab = open_game(nearly_finished(learner))
  click(tab, "Skip to the result")
  tab.reload()
  click(tab, "Skip to the result")
  expect saved_history(tab).games == []
  click(tab, "See your chart")
  expect saved_history(tab).games == [played_with(learner)] and not tab.is_visible(no_room_notice)
}

test "a game that two tabs finish is listed once, and opens as it was after a start over" {
  set_time_limit(120s)
  tab = open_game(nearly_finished(learner))
  other = open_tab("/")
  for shown in [tab, other] { click(shown, "Skip to the result") }
  expect listed_past(tab) == []
  click(tab, "See your chart")
  closing = report_in(tab, "main")
  expect listed_past(other) == [learners_line]
  for shown in [tab, other] { shown.reload() }
  expect listed_past(tab) == [learners_line]
  other.close()

  click(tab, "Play ten new towers")
  for _ in 1..=3 {
    click_each(tab, "I’ve got it|Longer|Lock the cable|Skip to the result|Next tower")
  }

  start_over(tab)
  expect listed_past(tab) == [learners_line]
  click(tab, "Notebook")
  click(tab, "Game 1")
  expect report_in(tab, "dialog") == closing
  expect tab.texts(css("dialog > header > *")) == ["Back", "Game 1", "Close"]
  expect not tab.has_text(css("dialog"), "Play ten new towers")
}

test "the latest twenty are listed, with the earliest of the highest marked, until they're forgotten" {
  set_time_limit(240s)
  tab = open_tab("/")
  for number in 1..=21 {
    finish(tab, if number is 1 | 5 | 9 { best_cables } else { learner })
  }

  var expected = List<Text>()
  for number in reverse 2..=21 {
    expected.push(match number {
      5 => "Game 5 Highest 1000 You feel the square root"
      9 => "Game 9 1000 You feel the square root"
      else => "Game {number} 733 You caught on at tower 6"
    })
  }

  expect listed_past(tab) == expected

  // A past game opens over the closing screen of another.
  click(tab, "Notebook")
  click(tab, "Game 9")
  expect tab.texts(css("dialog .total p")) == ["1000 of 1000 points"]
  expect tab.count(css("#chart-key, #verdict, #answer-1")) == 3
  click(tab, "Back")

  click(tab, "Forget past games")
  click(tab, "Keep them")
  click(tab, "Close")
  expect listed_past(tab) == expected
  forget_past(tab)
  tab.reload()
  expect listed_past(tab) == [] and tab.is_visible("Play ten new towers")
  click(tab, "Play ten new towers")
  finish(tab, learner)
  expect listed_past(tab) == [learners_line]
}

test "a game that was finished before there was a notebook becomes game 1" {
  tab = open_save(save_text(played_with(best_cables)).pad_end(4000))
  tab.reload()
  tab.reload()
  click(tab, "Play ten new towers")
  expect listed_past(tab) == ["Game 1 Highest 1000 You feel the square root"]
}

test "a game that an older version finishes in another tab is kept before it's replaced" {
  is_heard = each(false, true)
  tab = open_tab("/")
  store_game(tab, played_with(learner), is_heard: is_heard)
  click(tab, if is_heard { "Play ten new towers" } else { "Start" })
  expect saved_history(tab).games == [played_with(learner)] and saved_game(tab).at == 0
}

test "damaged past games are set aside, and the game in play goes on" {
  tab = open_game(known_game())
  tab.store(:local, history_key, `{"games":[7]}`)
  tab.reload()
  lock_cable(tab, 20)
  expect saved_game(tab).cables == [20]
  finish(tab, learner)
  expect saved_history(tab).games == [played_with(learner)]
  expect tab.stored(:local, "{history_key}.unread") == `{"games":[7]}`
}

test "a tab that missed another's games lists them all the same" {
  tab = open_tab("/")
  store_past(tab, [played_with(learner)], is_heard: false)
  expect listed_past(tab) == [learners_line]
}

test "the keyboard opens a past game, and comes back to its line" {
  tab = open_tab("/")
  store_past(tab, [played_with(learner), played_with(best_cables)])
  tab.press_in("Notebook", "enter")

  // The table itself is a stop, and then come games 2 and 1.
  for key in ["tab", "tab", "tab", "enter"] { tab.press(key) }
  expect tab.is_visible("You caught on at tower 6") and tab.is_focused(css("dialog hgroup"))
  for key in ["shift+tab", "shift+tab", "enter"] { tab.press(key) }
  expect tab.is_focused("Game 1")
}

test "the list comes back if another tab takes away the game that's being looked at" {
  tab = open_tab("/")
  store_past(tab, [played_with(learner)])
  click(tab, "Notebook")
  click(tab, "Game 1")
  store_past(tab, [played_with(best_cables)])
  expect tab.texts(css("tbody tr")) == ["Game 1 Highest 1000 You feel the square root"]
}

test "on a phone, a game from the foot of the list opens on its chart, and nothing spills out" {
  set_time_limit(120s)
  (width, height) = each((340, 640), (740, 320))
  tab = open_game(played_with(learner[..3]))
  tab.set_frame_rate(2)
  tab.resize(width, height)
  store_past(tab, List.filled_by(20, seed => played_with(learner, seed: seed)))
  tab.tap("Notebook")
  behind = tab.bounding_box(css("main"))
  expect not tab.overflows_horizontally(css("dialog, .past-list div:has(> table)"))
  tab.tap("Game 1")
  (header, caption) =
    (tab.bounding_box(css("dialog > header")), tab.bounding_box(css("#past-chart-key")))
  expect header.y + header.height <= caption.y and caption.y + caption.height <= F64(height)
  expect not tab.overflows_horizontally(css("dialog"))
  tab.tap("Back")
  line = tab.bounding_box("Game 1")
  expect header.y + header.height <= line.y and line.y + line.height <= F64(height)
  tab.tap("Close")
  expect tab.bounding_box(css("main")) == behind
}

test "Escape declines to forget, and forgetting leaves the game in play and its cable alone" {
  tab = open_game(played_with(learner[..3]))
  store_past(tab, [played_with(learner)])
  pay_out_cable(tab, 30)
  before = saved_text(tab)
  click(tab, "Notebook")
  tab.press_in("Forget past games", "enter")
  tab.press("escape")
  expect tab.is_visible("Game 1") and tab.is_focused("Forget past games")
  tab.press("enter")
  pause()
  tab.press_in("Yes, forget them", "enter")
  expect tab.has_text(css(".past-games"), "No past games yet.")
  expect tab.count(css("dialog :focus")) == 1 and tab.count(css(".this-game .answer")) == 3
  tab.press("escape")
  expect saved_text(tab) == before and tab.texts(css(".length")) == ["3.0 m"]
}

test "a yes to forgetting doesn't take a game that another tab finished meanwhile" {
  tab = open_tab("/")
  finish(tab, best_cables)
  other = open_tab("/")
  click(tab, "Notebook")
  click(tab, "Forget past games")
  finish(other, learner)
  click(tab, "Yes, forget them")
  tab.reload()
  for shown in [tab, other] { expect listed_past(shown) == [learners_line] }
}

test "a tab that's out of date doesn't keep a game again, whatever the other tab has done since" {
  presses = each("", "Play ten new towers", "Start over|Yes, start over")
  first = open_game(nearly_finished(learner))
  leave_tower(first, is_last: true)
  if presses != "" { click_each(first, presses) }

  late = open_save(save_text(nearly_finished(learner)), browser: "late")
  click(late, "Skip to the result")
  copy_unheard(first, late, first.stored_keys(:local))
  click(late, "See your chart")
  expect not late.is_visible(no_room_notice)
  late.reload()
  expect saved_history(late).games == [played_with(learner)]
}

test "a tab that's out of date doesn't bring a forgotten game back" {
  tab = open_tab("/")
  finish(tab, best_cables)
  forget_past(tab)

  late = open_save(save_text(nearly_finished(best_cables)), browser: "late")
  store_past(late, [played_with(learner)])
  click(late, "Skip to the result")
  copy_unheard(tab, late, tab.stored_keys(:local))
  click(late, "See your chart")
  click(late, "Play ten new towers")
  expect listed_past(late) == []
}

type Deed = finish | give_up | play_again | reload | forget

test "whatever two tabs do, both list the games that a plain list would have" {
  set_time_limit(240s)
  var rng = random.new(each(1, 2, 3))
  tabs = [open_tab("/"), open_tab("/")]
  for tab in tabs { tab.set_frame_rate(1) }
  var model = List<Text>()
  for _ in 0..25 {
    tab = tabs[rng.below(2)]
    match Deed.all[rng.below(Deed.all.size)] {
      :finish => {
        finish(tab, learner, seed: rng.below(2))
        (total, verdict) = (tab.texts(css(".total strong"))[0], tab.texts(css("h2"))[0])
        model.insert(0, "Game {model.size + 1} {total} {verdict}")
      }
      :give_up => {
        store_game(tab, nearly_finished(learner))
        start_over(tab)
      }
      :play_again => if tab.count(css(".report")) == 1 { click(tab, "Play ten new towers") }
      :reload => tab.reload()
      :forget => if not model.is_empty() {
        forget_past(tab)
        model.clear()
      }
    }

    expect listed_past(tabs[rng.below(2)]).map(line => line.replace("Highest ", "")) == model
  }
}

test "a tab that's still on an earlier game's chart doesn't say that it was left out" {
  tab = open_tab("/")
  finish(tab, learner)
  store_game(tab, played_with([], seed: 8), is_heard: false)
  click(tab, "Notebook")
  expect tab.texts(css(".past-games tbody tr")) == [learners_line]
  expect not tab.has_text(css(".past-games"), "There was no room here")
}

test "a yes to forgetting doesn't take a game finished meanwhile that's just like a past one" {
  tab = open_tab("/")
  finish(tab, best_cables)
  other = open_tab("/")
  click(tab, "Notebook")
  click(tab, "Forget past games")

  // Only an older version of the page would start the same towers again.
  store_game(other, played_with([]))
  finish(other, best_cables)
  click(tab, "Yes, forget them")
  expect listed_past(other) == ["Game 1 Highest 1000 You feel the square root"]
}
