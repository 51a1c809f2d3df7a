// While the browser refuses its saves, a tab gets ahead of the saved game. Its trail is the way
// from there to the game that it shows, a move at a time.
import ./game { Game }

pub type Trail { games: List<Game?> }
  claim not @games.is_empty()

pub fn Trail.new() -> Trail { Trail { games: [none] } }

pub fn Trail.latest(self) -> Game? { @games[@games.size - 1] }

pub fn Trail.add(edit self, moved: Game?) {
  claim @games == old @games + [moved] and @latest() == moved

  @games.push(moved)
}

// Takes the game that's saved right now. If that's on the trail, no other tab has saved a different
// move, and this one's still stand. Otherwise the saved game wins.
pub fn Trail.start_from(edit self, saved: Game?) {
  claim @latest() == if (old @games).has(saved) { (old self).latest() } else { saved }
  claim @games[0] == saved

  match @games.find_last_where(passed => passed == saved) {
    some(at) => @games.remove_range(0, at)
    none => @games = [saved]
  }
}
