import ./helpers { played_with }

test "a move that's repeated or out of turn does nothing" {
  (first, second) = (Game(7), played_with([30]))
  var locked = Game(7)
  locked.lock(30)

  var saved: Game? = Game(7)
  for move in [Move.leave(first), Move.lock(second, 50)] { make(edit saved, move, Tried()) }
  expect saved == first
  for move in [
    Move.lock(first, 30),
    Move.lock(first, 40),
    Move.leave(locked),
    Move.leave(locked),
    Move.lock(first, 50),
  ] {
    make(edit saved, move, Tried())
  }

  expect saved?.cables == [30] and saved?.at == 1
}
