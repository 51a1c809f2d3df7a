// A storm is a list of gusts. Its time is counted in ticks, which are a fixed share of the tower's
// own swing, so a storm is equally hard on a quick tower and a slow one.
import json { Json }
import math { pi }
import random { Rng }

pub const ticks_per_swing = 240
pub const storm_swings = 12
pub const storm_ticks = storm_swings * ticks_per_swing

const gust_count = 10
const gust_ticks = ticks_per_swing / 2
const first_gust_tick = 30

// Gusts arrive almost in step with the tower, which is what makes a real storm dangerous. In a
// storm this short, gusts exactly in step would favor a cable 3% longer than the one that swings in
// time. Arriving a touch early cancels that.
const ticks_between_gusts = 237

pub type Tick = Int where 0 <= it < storm_ticks

// How hard a gust blows, as a percentage of the hardest.
pub type Strength = Int where 40 <= it <= 100

pub data Gust { start: Tick, strength: Strength }
pub Gust is Json

pub type Gusts = List<Gust> where not it.is_empty()

// The game's storms differ only in their gusts' strengths. The tests of every storm rely on that.
pub spec fn is_on_schedule(gusts: [Gust]) -> Bool {
  gusts.size == gust_count
    and every i in 0..gusts.size { gusts[i].start == first_gust_tick + i * ticks_between_gusts }
}

pub fn invent_gusts(edit rng: Rng) -> Gusts {
  claim is_on_schedule(result)

  var gusts = List<Gust>()
  for index in 0..gust_count {
    start = first_gust_tick + index * ticks_between_gusts
    gusts.push(Gust { start, strength: 40 + rng.below(61) })
  }

  gusts
}

// The wind's push at one moment, where the peak of the hardest gust is 1.
pub fn push_at(gusts: [Gust], tick: Int) -> F64 {
  var push = 0.0
  for gust in gusts {
    age = tick - gust.start
    if 0 <= age < gust_ticks {
      swell = (pi * F64(age) / F64(gust_ticks)).sin()
      push += swell * swell * F64(gust.strength) / 100.0
    }
  }

  push
}
