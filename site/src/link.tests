import codec
import json
import sha256
import ./helpers { best_cables, known_game, learner, played_with }

test parse {
  ""                                => :absent
  "#verdict"                        => :absent
  "#"                               => :broken
  "#tow"                            => :broken
  "#towers="                        => :broken
  "#towers=7x17"                    => :towers(7)
  "#towers=123456789x93"            => :towers(123_456_789)
  "#towers=07x17"                   => :broken
  "#towers=7x170"                   => :broken
  "#towers=7é"                      => :broken
  "#towers=99999999999999999999x10" => :broken
}

// If this fails, the links that people have already sent give other towers. Towers that are drawn
// in a new way need a new `opening`.
test "a link goes on giving the very towers and gusts that it gave when it was sent" {
  expect tail_of(known_game()) == "#towers=7x17"
  expect codec.hex(sha256.sha256(json.encode(invent_skyline(7))))
    == "ec2b574098d2ae8cdcb5bc7aeb84726311d41cceff4267f605d2d670fdd71b52"
}

test "games on the same towers have the same link, however they were played" (seed: Int) {
  tail = tail_of(played_with(learner, seed: seed)) else panic("there's no link")
  expect tail_of(played_with(best_cables, seed: seed)) == tail and parse(tail) == :towers(seed)
}

test "a link with one wrong digit is broken" (seed: u32) {
  tail = tail_for(seed)
  for at in opening.size..tail.size {
    for digit in 0..=9 {
      changed = "{tail[..at]}{digit}{tail[at + 1..]}"
      expect changed == tail or parse(changed) == :broken
    }
  }
}

test "a save with no seed, or the wrong one, still opens, and has no link" {
  text = json.encode(played_with(learner)).replace(`,"seed":7`, each("", `,"seed":8`))
  played = json.try_decode<Game>(text) else panic("it can't be read")
  expect played.answers() == played_with(learner).answers() and tail_of(played) is none
}
