import ./helpers { learner, played_with }

test "a thousand games with a lock read back as tried, and a thousand others as untried" {
  var tried = Tried()
  for seed in 0..2000 { tried.note(played_with(learner[..seed % 2], seed: seed)) }
  text = json.encode(tried)
  read = json.try_decode<Tried>(text) else panic("it can't be read")
  for seed in 0..2000 { expect read.has(Game(seed).towers) == (seed % 2 == 1) }
  expect text.size < 33_000
}
