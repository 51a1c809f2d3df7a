// The invented towers.
import json { Json }
import random
import ./timing { Cable, Period, quickest_period, shortest_cable }
import ./wind { Gusts }

pub const tower_count = 10

// Each tower's period comes from its own band of this many tenths of a second, so that every game
// covers the whole range and its chart has something to show.
const band_width = 5

// The room that the weight needs below the end of its cable, in tenths of a meter.
pub const weight_room = 10

pub table Design | title: Str {
  needle         | "The Needle"
  ziggurat       | "Empire Steps"
  pagoda         | "Jade Pagoda"
  hourglass      | "The Hourglass"
  blade          | "Harbor Blade"
  cigar          | "The Zeppelin"
  pencil         | "One Pencil Place"
  fork           | "Tuning Fork"
  obelisk        | "Meridian Obelisk"
  lantern        | "Lantern House"
}

pub Design is Json

// A shaft's depth below the winch, in tenths of a meter. It's drawn by lot, so it gives no hint.
pub type Depth = Int where 140 <= it <= 160

pub type Floors = Int where 40 <= it <= 120

pub data Tower { design: Design, floors: Floors, period: Period, shaft: Depth, gusts: Gusts }
pub Tower is Json

// The most cable that the winch can pay out before the weight would touch the shaft's floor.
pub fn Tower.longest_cable(self) -> Cable { @shaft - weight_room }

pub fn Tower.best_cable(self) -> Cable {
  claim (timing.from_tenths(result) - timing.meters_for(@seconds())).abs() <= 0.0501
  claim timing.is_schoolbook_length(result, @period)

  // The weight hangs clear of the floor, and the player has room to be wrong in both directions.
  claim result + weight_room < @shaft
  claim shortest_cable + 3 <= result <= @longest_cable() - 10

  timing.best_cable(@period)
}

// The cable that the winch gives when it's asked for `length`.
pub fn Tower.fit(self, length: Int) -> Cable {
  claim result + weight_room <= @shaft
  claim if shortest_cable <= length <= @shaft - weight_room { result == length }

  length.clamp(shortest_cable, @longest_cable())
}

pub fn Tower.seconds(self) -> F64 { timing.from_tenths(@period) }

pub fn periods_of(towers: [Tower]) -> List<Period> { towers.map(tower => tower.period) }

pub fn invent_skyline(seed: Int) -> List<Tower> {
  claim result.size == tower_count
  claim every invented in result { wind.is_on_schedule(invented.gusts) }

  var rng = random.new(seed), towers = List<Tower>()
  var designs: List<Design> = copy Design.all
  rng.shuffle(edit designs)
  for band in 0..tower_count {
    period = quickest_period + band * band_width + rng.below(band_width)
    towers.push(Tower {
      design: designs[band],
      // Taller towers tend to be slower, but too loosely to stand in for watching.
      floors: 30 + period / 2 + rng.below(50),
      period,
      shaft: 140 + 10 * rng.below(3),
      gusts: wind.invent_gusts(edit rng),
    })
  }

  rng.shuffle(edit towers)
  towers
}
