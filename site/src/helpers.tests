// What the page tests share.
import json
import test_tabs { BrowserTab, css, open_blank_tab, wait }
import ./game { Game }
import ./history { History }

// Games

// Its towers' periods are 3.8, 4.7, 2.0, 4.2, 3.2, 6.4, 2.8, 5.8, 5.0 and 6.6 seconds. The first is
// The Needle, which has a 15 m shaft.
pub fn known_game() -> Game { Game(7) }

// The known game's link, and one whose game begins with Harbor Blade.
pub const link_a = "/#towers=7x17"
pub const link_b = "/#towers=8x18"

// The known game's best cables, and those of a player who thinks in straight lines for five towers.
pub const best_cables: List<Int> = [36, 55, 10, 44, 25, 102, 19, 84, 62, 108]
pub const learner: List<Int> = [19, 24, 10, 21, 16, 102, 19, 84, 62, 108]

// Plays the first towers of a game. `meters_for` gives the cable for a tower's period in seconds.
pub fn played_by(meters_for: fn(F64) -> F64, seed: Int = 7, towers: Int = 10) -> Game {
  var played = Game(seed)
  for index in 0..towers {
    tower = played.towers[index]
    cable = tower.fit((10.0 * meters_for(tower.seconds())).round().to_int_clamped())
    played.lock(cable)
    played.leave()
  }

  played
}

// Locks these cables, in tenths of a meter, and leaves each of their towers.
pub fn played_with(cables: [Int], seed: Int = 7) -> Game {
  var played = Game(seed)
  for index, cable in cables {
    played.lock(played.towers[index].fit(cable))
    played.leave()
  }

  played
}

// The same, but still on the tenth tower, whose cable is locked.
pub fn nearly_finished(cables: [Int], seed: Int = 7) -> Game {
  var played = played_with(cables[..9], seed: seed)
  played.lock(played.towers[9].fit(cables[9]))
  played
}

// Opening the page

pub fn open_game(played: Game) -> BrowserTab { open_save(save_text(played)) }

pub fn open_save(text: Str, browser: Str = "tab") -> BrowserTab {
  tab = open_blank_tab(browser: browser)
  tab.store(:local, game_key, text)
  tab.visit("/")
  tab.set_frame_rate(10)
  tab
}

// Starts a link's game in a browser that has never opened the page.
pub fn start_link(sent: Str) -> BrowserTab {
  tab = open_blank_tab()
  tab.resize(1280, 800)
  tab.set_frame_rate(2)
  tab.visit(sent)
  click(tab, "Start")
  tab
}

// Opens the known game's first tower, and locks this many tenths of a meter.
pub fn lock_first_tower(cable: Int) -> BrowserTab {
  tab = open_game(known_game())
  lock_cable(tab, cable)
  tab
}

// Playing

// Long enough that the next press isn't the second half of a double one.
pub fn pause() { wait(350ms) }

// Clicks as a player does who has had time to see the screen.
pub fn click(tab: BrowserTab, target: Str) {
  pause()
  tab.click(target)
}

// For a test that means its haste, or that counts the time. Tests use this or `click`, and never
// `tab.click` itself.
pub fn click_at_once(tab: BrowserTab, target: Str) { tab.click(target) }

// Clicks each of these labels in turn. They're separated by "|".
pub fn click_each(tab: BrowserTab, labels: Str) {
  for label in labels.split('|') { click(tab, label) }
}

// Ends the watch, and pays out this many tenths of a meter.
pub fn pay_out_cable(tab: BrowserTab, cable: Int) {
  click(tab, "I’ve got it")
  tab.type("Cable length", "{cable}")
}

pub fn lock_cable(tab: BrowserTab, cable: Int) {
  pay_out_cable(tab, cable)
  click(tab, "Lock the cable")
}

// Goes from the storm to the next tower, or from the last storm to the chart.
pub fn leave_tower(tab: BrowserTab, is_last: Bool = false) {
  click(tab, "Skip to the result")
  click(tab, if is_last { "See your chart" } else { "Next tower" })
}

// Plays a game from its first tower, with these cables.
pub fn play(tab: BrowserTab, cables: [Int]) {
  for index, cable in cables {
    lock_cable(tab, cable)
    leave_tower(tab, is_last: index == 9)
  }
}

// Saves a nearly finished game as another tab would, and finishes it in this one.
pub fn finish(tab: BrowserTab, cables: [Int], seed: Int = 7) {
  store_game(tab, nearly_finished(cables, seed: seed))
  leave_tower(tab, is_last: true)
}

pub fn start_over(tab: BrowserTab) { click_each(tab, "Start over|Yes, start over") }

pub fn forget_past(tab: BrowserTab) {
  click_each(tab, "Notebook|Forget past games|Yes, forget them|Close")
}

// Reading the page

// How the notebook lists the game of `learner`, when it's the only one.
pub const learners_line = "Game 1 Highest 733 You caught on at tower 6"

pub const no_room_notice = "Your browser has no room to keep this game in the notebook."

pub const refusal = "These towers have already been played in this browser."

// Opens the notebook, reads its past games and closes it.
pub fn listed_past(tab: BrowserTab) -> List<Text> {
  click(tab, "Notebook")
  lines = tab.texts(css(".past-games tbody tr"))
  expect tab.has_text(css(".past-games"), "No past games yet.") == lines.is_empty()
  click(tab, "Close")
  lines
}

// Opens a link, and says whether its towers are refused.
pub fn is_refused(tab: BrowserTab, sent: Str) -> Bool {
  tab.visit(sent)
  tab.is_visible(refusal) and not tab.is_visible("Start")
}

pub fn number_in(tab: BrowserTab, selector: Str, attribute: Str) -> F64 {
  tab.attribute(css(selector), attribute)?.to_float() else panic("{selector} has no {attribute}")
}

// The first number in an element's transform, which is how far it has slid right or turned.
pub fn moved_by(tab: BrowserTab, selector: Str) -> F64 {
  transform = tab.attribute(css(selector), "transform") else panic("{selector} has no transform")
  words = transform.replace("(", " ").replace(")", " ").split(' ').list()
  words[1].to_float() else panic("{transform} has no number")
}

// Whether every weight on the page hangs straight, in a shaft or in a tower's peephole.
pub fn weights_are_still(tab: BrowserTab) -> Bool {
  straight = `.weight[transform="rotate(0.00)"], .small-weight[transform$=" rotate(0.0)"]`
  all = tab.count(css(".weight, .small-weight, .best-weight"))
  all > 0 and tab.count(css(straight)) == all
}

// Storage

// These are spelled out apart from the page's own, since players' saves are already under them.
pub const game_key = "tower-sway"
pub const history_key = "tower-sway-history"
pub const tried_key = "tower-sway-tried"

data Save { game: Game? }
Save is json.Json

pub fn save_text(played: Game) -> Text { json.encode(Save { game: played }) }

pub fn saved_text(tab: BrowserTab) -> Text {
  tab.stored(:local, game_key) else panic("nothing is saved")
}

pub fn saved_game(tab: BrowserTab) -> Game {
  json.try_decode<Save>(saved_text(tab))?.game else panic("no game is saved")
}

pub fn saved_history(tab: BrowserTab) -> History {
  text = tab.stored(:local, history_key) else return History()
  json.try_decode<History>(text) else panic("the past games can't be read")
}

// Saves this as the game in play, as another tab would.
pub fn store_game(tab: BrowserTab, played: Game, is_heard: Bool = true) {
  tab.store(:local, game_key, save_text(played), is_heard: is_heard)
}

// Saves these as the past games, as another tab would.
pub fn store_past(tab: BrowserTab, games: [Game], is_heard: Bool = true) {
  var history = History()
  for played in games {
    history.follow(played)
    history.follow(none)
  }

  tab.store(:local, history_key, json.encode(history), is_heard: is_heard)
}

// Gives a tab what another browser has saved, without its hearing of it.
pub fn copy_unheard(from: BrowserTab, to: BrowserTab, keys: [Str]) {
  for key in keys {
    to.store(:local, key, from.stored(:local, key), is_heard: false)
  }
}

// Takes all but this many characters, as another page of the site might. At a page's first save,
// Stet takes 102 for a key that a test can't see, and those come out of what's left.
pub fn fill_storage(tab: BrowserTab, leaving: Int = 0) {
  // Only Chromium has a real limit, and asking for a box moves the test there.
  _ = tab.bounding_box(css("html"))
  tab.store(:local, "x", "")
  used = tab.stored_keys(:local).sum(key => Int(key.size) + (tab.stored(:local, key) else "").size)
  tab.store(:local, "x", "x".repeat(5 * 1024 * 1024 - used - leaving))
}
