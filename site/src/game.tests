import json

test "a game runs from open to locked to the next tower, ten times" {
  var game = Game(7)
  for index in 0..10 {
    expect game.stage() == :open(game.towers[index])
    game.lock(index, 20 + index)
    expect game.stage() is :locked(answer) and answer.cable == 20 + index
    game.leave(index)
  }

  expect game.stage() == :over
  expect game.answers().map(answer => answer.cable) == [20, 21, 22, 23, 24, 25, 26, 27, 28, 29]
}

test "a move that's repeated or out of turn does nothing" {
  var game = Game(7)
  game.leave(0)
  game.lock(1, 50)
  expect game == Game(7)
  game.lock(0, 30)
  game.lock(0, 40)
  game.leave(0)
  game.leave(0)
  game.lock(0, 50)
  expect game.cables == [30] and game.at == 1
}

test "a saved game reads back, unless it skips a tower" {
  var game = Game(7)
  game.lock(0, 30)
  saved = json.encode(game)
  expect json.try_decode<Game>(saved) == game
  expect json.try_decode<Game>(saved.replace(`"at":0`, `"at":2`)) is none
}
