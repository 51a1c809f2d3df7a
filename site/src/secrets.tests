// Before the lock, the page may give nothing away. These tests play two games side by side, which
// differ only in what's secret: the period and the gusts of each tower that has no answer yet.
// Those decide the best cable and the result, so a page that's the same for both has told neither.
import json { Json }
import test_tabs { BrowserTab, css, open_tab, wait }
import ./game { Game }
import ./helpers { click, click_at_once, link_a, link_b, open_save, pause, played_by, save_text }
import ./tower { Tower }

with test_tabs

// A Game can't be built from its parts, except by reading a save.
data Parts { towers: List<Tower>, cables: List<Int>, at: Int }
Parts is Json

fn with_other_secrets(played: Game, from: Int? = none) -> Game {
  var towers = copy played.towers
  for i in (from else played.cables.size)..towers.size {
    towers[i].period = 20 + (towers[i].period + 5) % 50
    towers[i].gusts = Game(8).towers[i].gusts
  }

  parts = Parts { towers, cables: played.cables.map(cable => Int(cable)), at: played.at }
  json.try_decode<Game>(json.encode(parts)) else panic("that isn't a game")
}

// test/attributes.sh checks that this has every attribute that the markup sets.
const attributes = """
  class style id hidden disabled title role tabindex type name data-tip
  aria-label aria-valuetext aria-description aria-describedby aria-hidden
  min max step value d points x y x1 y1 x2 y2 cx cy r rx ry width height viewBox
  fill stroke opacity transform clip-path offset preserveAspectRatio stop-color text-anchor
  """

// A line for each of those attributes on `path` and on all that's inside it.
fn markup(tab: BrowserTab, path: Str, names: [Text]) -> List<Text> {
  var lines: List<Text> = [path]
  for name in names {
    if tab.attribute(css(path), name) is some(value) { lines.push("{path} {name}={value}") }
  }

  children = tab.count(css("{path} > *"))
  if children == 0 { return lines }

  // Each question takes time, so it only goes on with the names that are used further in.
  used = names.filter(name => tab.count(css("{path} [{name}]")) > 0)
  for child in 1..=children {
    lines.append(markup(tab, "{path} > :nth-child({child})", used))
  }

  lines
}

fn attribute_names() -> List<Text> {
  attributes.replace("\n", " ").split(' ').list().map(name => "{name}")
}

// The page's words and its markup.
fn all_shown(tab: BrowserTab) -> List<Text> {
  ["{tab.title()} {tab.screen()}"] + markup(tab, "body", attribute_names())
}

fn differences(a: BrowserTab, b: BrowserTab) -> List<Text> {
  (first, second) = (Set.of(all_shown(a)), Set.of(all_shown(b)))
  var lines = List<Text>()
  for line in first {
    if not second.has(line) { lines.push(line) }
  }

  for line in second {
    if not first.has(line) { lines.push(line) }
  }

  lines
}

fn open_both(played: Game) -> (BrowserTab, BrowserTab) {
  (open_save(save_text(played)), open_save(save_text(with_other_secrets(played)), browser: "other"))
}

// Both get the click at the same moment, so that their clocks stay alike.
fn click_both(tab: BrowserTab, other: BrowserTab, target: Str) {
  pause()
  for shown in [tab, other] { click_at_once(shown, target) }
}

test "while cable is paid out, the page is the same whatever the best cable and the result are" {
  set_time_limit(480s)
  played = played_by(_ => 4.0, towers: 5)
  bests = [played, with_other_secrets(played)].map(game => game.towers[5].best_cable())
  (tab, other) = open_both(played)
  click_both(tab, other, "I’ve got it")
  expect differences(tab, other) == []
  for cable in [bests[0], bests[1], 130] {
    for shown in [tab, other] { shown.type("Cable length", "{cable}") }
    wait(2s)
    expect differences(tab, other) == []
  }

  // The same comparison does see the secrets once they're out.
  for label in ["Lock the cable", "Skip to the result"] { click_both(tab, other, label) }
  expect differences(tab, other).any(line => line.contains("Best cable"))
}

test "while a tower is watched, only its lean depends on its period" {
  set_time_limit(480s)
  (tab, other) = open_both(played_by(_ => 4.0, towers: 0))
  for is_again in [false, true] {
    wait(3s)
    lines = differences(tab, other)
    expect not lines.is_empty()
    for line in lines {
      (path, _) = line.cut_text(" transform=")
      expect line.contains(" transform=") and tab.count(css("{path}:is(.building g)")) == 1
    }

    if is_again { break }
    click_both(tab, other, "I’ve got it")
    for shown in [tab, other] { shown.type("Cable length", "36") }
    click_both(tab, other, "Watch again")
  }
}

test "a watch that runs out by itself leaves nothing on the page to go by" {
  set_time_limit(480s)
  (tab, other) = open_both(played_by(_ => 4.0, towers: 0))
  wait(14s)
  expect tab.is_visible("Pay out cable")
  expect differences(tab, other) == []
}

test "one tower's storm and result say nothing about the towers to come" {
  set_time_limit(480s)
  var played = played_by(_ => 4.0, towers: 5)
  played.lock(40)
  (tab, other) = open_both(played)
  wait(1s)
  expect differences(tab, other) == []
  click_both(tab, other, "Skip to the result")
  expect differences(tab, other) == []
}

test "the notebook says nothing about a tower that hasn't been left, even once it's locked" {
  set_time_limit(480s)
  var played = played_by(_ => 4.0, towers: 1), changed = copy played
  if each(false, true) {
    played.lock(40)
    changed.lock(90)
  }

  // The last game differs in a tower that has been left, which the same comparison does see.
  games = [played, with_other_secrets(changed, from: 1), with_other_secrets(changed, from: 0)]
  var shown = List<List<Text>>()
  for index, game in games {
    tab = open_save(save_text(game), browser: "browser {index}")
    click(tab, "Notebook")

    // Each of the data table's ids ends in a random UUID.
    lines = markup(tab, "dialog", attribute_names())
      .map(line => if line.contains(" id=table-") { line[..line.size - 36] } else { line[..] })
    shown.push(tab.texts(css("dialog")) + lines.map(line => "{line}"))
    tab.close()
  }

  expect shown[0] == shown[1] and shown[0] != shown[2]
}

test "a friend's invitation says nothing about its towers" {
  set_time_limit(480s)
  var shown = List<List<Text>>()
  for sent in [link_a, link_b] {
    tab = open_tab(sent)
    expect tab.is_visible("A friend sent you these towers.")

    // A screen's text begins with its address.
    shown.push(all_shown(tab).map(line => line.replace("at {sent}\n", "")))
    tab.close()
  }

  expect shown[0] == shown[1]
}
