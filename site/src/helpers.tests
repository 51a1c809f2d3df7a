// What the page tests share.
import json
import test_tabs { BrowserTab, css, open_blank_tab }
import ./game { Game }

// Its towers' periods are 3.8, 4.7, 2.0, 4.2, 3.2, 6.4, 2.8, 5.8, 5.0 and 6.6 seconds. The first is
// The Needle, which has a 15 m shaft.
pub fn known_game() -> Game { Game(7) }

pub fn open_game(played: Game) -> BrowserTab {
  tab = open_blank_tab()
  tab.store(:local, "tower-sway", "\{\"game\":{json.encode(played)}}")
  tab.visit("/")
  tab.set_frame_rate(10)
  tab
}

pub fn number_in(tab: BrowserTab, selector: Str, attribute: Str) -> F64 {
  tab.attribute(css(selector), attribute)?.to_float() else panic("{selector} has no {attribute}")
}

pub fn weight_is_still(tab: BrowserTab) -> Bool {
  tab.attribute(css(".weight"), "transform") == "rotate(0.00)"
}

// Opens the known game's first tower, and locks this many tenths of a meter.
pub fn lock_first_tower(cable: Int) -> BrowserTab {
  tab = open_game(known_game())
  tab.click("I’ve got it")
  tab.type("Cable length", "{cable}")
  tab.click("Lock the cable")
  tab
}
