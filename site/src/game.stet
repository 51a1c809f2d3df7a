// A game is ten towers, and the answers that have been locked so far.
import json { Json }
import ./timing { Cable }
import ./tower { Tower, tower_count, weight_room }

pub type Game {
  pub readonly towers: List<Tower>,
  // The locked cables, in the towers' order.
  pub readonly cables: List<Cable>,
  // How many towers the player has left behind, which is also the index of the one in play.
  pub readonly at: Int,
  // What the towers were drawn from. A page from before there were links didn't save it.
  pub readonly seed: Int? = none,
}
  claim @towers.size == tower_count
  // No tower is left behind without an answer, and none is answered ahead of its turn.
  claim 0 <= @at <= @cables.size <= min(@at + 1, tower_count)
  claim every i in 0..@cables.size { @cables[i] + weight_room <= @towers[i].shaft }
  // A locked answer is never changed or taken back.
  claim every method {
    @towers == old @towers
      and @cables.size >= old @cables.size
      and every i in 0..old @cables.size { @cables[i] == old @cables[i] }
  }
  claim every method { @seed == old @seed }

pub Game is Json

// A cable that has been locked for a tower. Only this file can make one, and nothing can set a
// pendulum swinging without one, so no answer can be tried out first.
pub type Answer { pub readonly tower: Tower, pub readonly cable: Cable }

pub type Stage = open(Tower) | locked(Answer) | over

pub fn Game.new(seed: Int) -> Game {
  claim result.towers == tower.invent_skyline(seed) and result.seed == seed
  claim result.at == 0 and result.cables.is_empty()

  Game { towers: tower.invent_skyline(seed), cables: [], at: 0, seed }
}

// The seed, if it gives these very towers. A save can outlive the code that drew them.
pub fn Game.known_seed(self) -> Int? {
  seed = try @seed
  if tower.invent_skyline(seed) == @towers { seed } else { none }
}

pub fn Game.is_finished(self) -> Bool { @at == tower_count }

pub fn Game.stage(self) -> Stage {
  claim match result {
    :open(current) => @cables.size == @at and current == @towers[@at]
    :locked(answer) => @cables.size == @at + 1 and answer == @answers()[@at]
    :over => @at == tower_count
  }

  if @is_finished() { return :over }
  current = @towers[@at]
  cable = @cables.get(@at) else return :open(current)
  :locked(Answer { tower: current, cable })
}

pub fn Game.answers(self) -> List<Answer> {
  claim result.size == @cables.size
  claim every i in 0..result.size {
    result[i].tower == @towers[i] and result[i].cable == @cables[i]
  }

  List.filled_by(@cables.size, i => Answer { tower: @towers[i], cable: @cables[i] })
}

// The answers for the towers that the player has left behind. The tower in play isn't among them
// even once it's locked, so that its result isn't given away before its storm.
pub fn Game.left_behind(self) -> List<Answer> {
  claim result.size == @at
  claim every i in 0..@at {
    result[i].tower == @towers[i] and result[i].cable == @cables[i]
  }

  @answers()[..@at]
}

// Does nothing unless the tower in play is open, and the cable fits its shaft.
pub fn Game.lock(edit self, cable: Cable) {
  spec is_open = old @cables.size == old @at < tower_count
  claim if is_open and cable + weight_room <= @towers[old @at].shaft {
    @cables == old @cables + [cable] and @at == old @at
  } else {
    identical(self, old self)
  }

  :open(current) = @stage() else return
  if cable <= current.longest_cable() { @cables.push(cable) }
}

// Does nothing unless the tower in play is locked.
pub fn Game.leave(edit self) {
  claim @cables == old @cables
  claim @at == if old @at < @cables.size { old @at + 1 } else { old @at }

  if @stage() is :locked(_) { @at += 1 }
}
