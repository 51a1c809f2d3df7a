import json

test "a game runs from open to locked to the next tower, ten times" {
  var game = Game(7)
  for index in 0..10 {
    expect game.stage() == :open(game.towers[index]) and not game.is_finished()
    game.lock(20 + index)
    expect game.stage() is :locked(answer) and answer.cable == 20 + index
    game.leave()
  }

  expect game.stage() == :over and game.is_finished()
  expect game.answers().map(answer => answer.cable) == [20, 21, 22, 23, 24, 25, 26, 27, 28, 29]
}

test "a tower can't be left before it's locked, nor locked or left twice" {
  var game = Game(7)
  game.leave()
  expect game == Game(7)
  game.lock(30)
  game.lock(40)
  game.leave()
  game.leave()
  expect game.cables == [30] and game.at == 1
}

test "a saved game reads back, unless it skips a tower" {
  var game = Game(7)
  game.lock(30)
  saved = json.encode(game)
  expect json.try_decode<Game>(saved) == game
  expect json.try_decode<Game>(saved.replace(`"at":0`, `"at":2`)) is none
}
