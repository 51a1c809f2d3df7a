// What the page tests share.
import json
import test_tabs { BrowserTab, css, open_blank_tab, wait }
import ./game { Game }
import ./history { History }

// Its towers' periods are 3.8, 4.7, 2.0, 4.2, 3.2, 6.4, 2.8, 5.8, 5.0 and 6.6 seconds. The first is
// The Needle, which has a 15 m shaft.
pub fn known_game() -> Game { Game(7) }

pub fn open_game(played: Game) -> BrowserTab { open_save(save_text(played)) }

pub fn open_save(text: Str, browser: Str = "tab") -> BrowserTab {
  tab = open_blank_tab(browser: browser)
  tab.store(:local, "tower-sway", text)
  tab.visit("/")
  tab.set_frame_rate(10)
  tab
}

// Long enough that the next press isn't the second half of a double one.
pub fn pause() { wait(350ms) }

// Clicks as a player does who has had time to see the screen.
pub fn click(tab: BrowserTab, target: Str) {
  pause()
  tab.click(target)
}

// Clicks each of these labels in turn. They're separated by "|".
pub fn click_each(tab: BrowserTab, labels: Str) {
  for label in labels.split('|') { click(tab, label) }
}

// Ends the watch, and pays out this many tenths of a meter.
pub fn pay_out_cable(tab: BrowserTab, cable: Int) {
  click(tab, "I’ve got it")
  tab.type("Cable length", "{cable}")
}

pub fn lock_cable(tab: BrowserTab, cable: Int) {
  pay_out_cable(tab, cable)
  click(tab, "Lock the cable")
}

// Goes from the storm to the next tower, or from the last storm to the chart.
pub fn leave_tower(tab: BrowserTab, is_last: Bool = false) {
  click(tab, "Skip to the result")
  click(tab, if is_last { "See your chart" } else { "Next tower" })
}

// Plays a game from its first tower, with these cables.
pub fn play(tab: BrowserTab, cables: [Int]) {
  for index, cable in cables {
    lock_cable(tab, cable)
    leave_tower(tab, is_last: index == 9)
  }
}

pub fn start_over(tab: BrowserTab) { click_each(tab, "Start over|Yes, start over") }

pub fn forget_past(tab: BrowserTab) {
  click_each(tab, "Notebook|Forget past games|Yes, forget them|Close")
}

pub fn number_in(tab: BrowserTab, selector: Str, attribute: Str) -> F64 {
  tab.attribute(css(selector), attribute)?.to_float() else panic("{selector} has no {attribute}")
}

// The first number in an element's transform, which is how far it has slid right or turned.
pub fn moved_by(tab: BrowserTab, selector: Str) -> F64 {
  transform = tab.attribute(css(selector), "transform") else panic("{selector} has no transform")
  words = transform.replace("(", " ").replace(")", " ").split(' ').list()
  words[1].to_float() else panic("{transform} has no number")
}

// Whether every weight on the page hangs straight, in a shaft or in a tower's peephole.
pub fn weights_are_still(tab: BrowserTab) -> Bool {
  straight = `.weight[transform="rotate(0.00)"], .small-weight[transform$=" rotate(0.0)"]`
  all = tab.count(css(".weight, .small-weight, .best-weight"))
  all > 0 and tab.count(css(straight)) == all
}

// Opens the known game's first tower, and locks this many tenths of a meter.
pub fn lock_first_tower(cable: Int) -> BrowserTab {
  tab = open_game(known_game())
  lock_cable(tab, cable)
  tab
}

// Plays the first towers of a game. `meters_for` gives the cable for a tower's period in seconds.
pub fn played_by(meters_for: fn(F64) -> F64, seed: Int = 7, towers: Int = 10) -> Game {
  var played = Game(seed)
  for index in 0..towers {
    tower = played.towers[index]
    cable = tower.fit((10.0 * meters_for(tower.seconds())).round().to_int_clamped())
    played.lock(index, cable)
    played.leave(index)
  }

  played
}

// The known game's best cables, and those of a player who thinks in straight lines for five towers.
pub const best_cables: List<Int> = [36, 55, 10, 44, 25, 102, 19, 84, 62, 108]
pub const learner: List<Int> = [19, 24, 10, 21, 16, 102, 19, 84, 62, 108]

// Locks these cables, in tenths of a meter, and leaves each of their towers.
pub fn played_with(cables: [Int], seed: Int = 7) -> Game {
  var played = Game(seed)
  for index, cable in cables {
    played.lock(index, played.towers[index].fit(cable))
    played.leave(index)
  }

  played
}

// The same, but still on the tenth tower, whose cable is locked.
pub fn nearly_finished(cables: [Int], seed: Int = 7) -> Game {
  var played = played_with(cables[..9], seed: seed)
  played.lock(9, played.towers[9].fit(cables[9]))
  played
}

// Saves a nearly finished game as another tab would, and finishes it in this one.
pub fn finish(tab: BrowserTab, cables: [Int], seed: Int = 7) {
  tab.store(:local, "tower-sway", save_text(nearly_finished(cables, seed: seed)))
  leave_tower(tab, is_last: true)
}

// Saves these as the past games, as another tab would.
pub fn store_past(tab: BrowserTab, games: [Game], is_heard: Bool = true) {
  var history = History()
  for played in games {
    history.follow(played)
    history.follow(none)
  }

  tab.store(:local, "tower-sway-history", json.encode(history), is_heard: is_heard)
}

pub fn saved_history(tab: BrowserTab) -> History {
  text = tab.stored(:local, "tower-sway-history") else return History()
  json.try_decode<History>(text) else panic("the past games can't be read")
}

data Save { game: Game? }
Save is json.Json

pub fn save_text(played: Game) -> Text { json.encode(Save { game: played }) }

pub fn saved_game(tab: BrowserTab) -> Game {
  text = tab.stored(:local, "tower-sway") else panic("nothing is saved")
  json.try_decode<Save>(text)?.game else panic("no game is saved")
}
