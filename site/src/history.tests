import ./helpers { learner, played_with }

test "the latest twenty games are kept, and read back as they were played" {
  var history = History(), finished = List<Game>()
  for seed in 1..=23 {
    for towers in [0, 9, 10, 10] { history.follow(played_with(learner[..towers], seed: seed)) }
    finished.push(played_with(learner, seed: seed))
    expect history.games == finished[max(0, seed - 20)..] and history.dropped == max(0, seed - 20)
  }

  expect json.try_decode<History>(json.encode(history)) == history
}

test "a game that's given up isn't kept, and one that's played again is" {
  var history = History()
  for towers in [10, 9, 3, 10] { history.follow(played_with(learner[..towers])) }
  history.follow(none)
  expect history.games == [played_with(learner), played_with(learner)]
}
