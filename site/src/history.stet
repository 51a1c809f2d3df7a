// The finished games that the notebook keeps. They're saved apart from the game in play, and a
// finished game stays in that save until the next begins, so any tab may offer it again and again.
import json { Json }
import ./game { Game }
import ./timing { Cable, Period }
import ./tower { periods_of, tower_count }

const most_kept = 20

// Enough to know a finished game again, in far less room than the game takes.
data Mark { periods: List<Period>, cables: List<Cable> }
Mark is Json

fn mark_of(played: Game) -> Mark {
  Mark { periods: periods_of(played.towers), cables: played.cables }
}

pub type History {
  // The oldest is first.
  pub readonly games: List<Game>,
  // How many older games have dropped out since numbering began.
  pub readonly dropped: Int,
  // The saved game, if it's finished and has been taken in. This outlasts forgetting.
  taken_in: Mark?,
}
  claim @games.size <= most_kept and @dropped >= 0
  claim every kept in @games { kept.at == tower_count }

pub History is Json

pub fn History.new() -> History {
  claim result.games.is_empty() and result.dropped == 0 and result.taken_in is none

  History { games: [], dropped: 0, taken_in: none }
}

pub data PastGame { number: Int, game: Game }

// The oldest is first.
pub fn History.numbered(self) -> List<PastGame> {
  claim result.size == @games.size
  claim every i, kept in result { kept.game == @games[i] and kept.number == @dropped + i + 1 }

  List.filled_by(@games.size, i => PastGame { number: @dropped + i + 1, game: @games[i] })
}

// Whether this game is finished, and has yet to be taken in.
pub fn History.is_missing(self, played: Game) -> Bool {
  played.is_finished() and @taken_in != mark_of(played)
}

// Takes in the saved game if it's missing. This has to be given the game that's saved right now,
// and never one that a tab remembers.
pub fn History.follow(edit self, saved: Game?) {
  claim if saved is some(played) and (old self).is_missing(played) {
    if old @games.size < 20 {
      @games == old @games + [played] and @dropped == old @dropped
    } else {
      @games == old @games[1..] + [played] and @dropped == old @dropped + 1
    }
  } else {
    @games == old @games and @dropped == old @dropped
  }

  if saved is some(played) and played.is_finished() {
    if not @is_missing(played) { return }
    @taken_in = mark_of(played)
    @games.push(played)
    if @games.size > most_kept {
      @games.remove(0)
      @dropped += 1
    }
  } else {
    @taken_in = none
  }
}

// Forgets the games that the player was asked about. Another tab may have finished one since, and
// that one stays, even if it's just like one of them.
pub fn History.forget(edit self, seen: [Game]) {
  claim apart_from(@games, seen) == apart_from(old @games, seen) and @dropped == 0
  claim every played: Game {
    @games.count_of(played) == max(0, (old @games).count_of(played) - seen.count_of(played))
  }

  for named in seen {
    invariant apart_from(@games, seen) == apart_from(old @games, seen)

    if @games.find(named) is some(at) { @games.remove(at) }
  }

  @dropped = 0
}

spec fn apart_from(games: [Game], seen: [Game]) -> [Game] {
  games.filter(kept => not seen.has(kept))
}

fn followed(take history: History, saved: Game?) -> History {
  history.follow(saved)
  history
}

fn forgotten(take history: History, seen: [Game]) -> History {
  history.forget(seen)
  history
}

// However many reloads and tabs offer a game, only the first has any effect.
pub proof fn no_game_is_taken_in_twice(history: History, saved: Game?) {
  claim followed(followed(history, saved), saved) == followed(history, saved)
}

// A game that's been in play is taken in when it ends, even if it's just like the one before it.
pub proof fn no_finished_game_is_missed(history: History, in_play: Game, finished: Game) {
  claim if in_play.at < tower_count and finished.at == tower_count {
    followed(followed(history, in_play), finished).games.last() == finished
  }
}

// A forgotten game doesn't come back, though it may still be the saved game.
pub proof fn forgetting_lasts(history: History, saved: Game?, seen: [Game]) {
  spec before = followed(history, saved)
  spec after = followed(forgotten(before, seen), saved)
  claim every kept in after.games {
    after.games.count_of(kept) == before.games.count_of(kept) - seen.count_of(kept)
  }
}
