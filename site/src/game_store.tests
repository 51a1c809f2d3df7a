import ./helpers { played_by }

test "every game's save is the same size, and reads back" (seed: Int, length: u8, towers: u8) {
  game = played_by(_ => F64(length) / 10.0, seed: seed, towers: towers % 11)
  text = padded_text(Saved { game })
  expect text.size == save_size
  expect json.try_decode<Saved>(text) == Saved { game }
}
