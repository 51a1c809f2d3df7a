// What a player's answers say about their sense of how timing grows with length.
import math
import ./game { Answer }
import ./timing { from_tenths }

// The rule that best fits the answers, by least squares on their logarithms. It says that a tower
// whose swing takes t seconds gets `scale` × t ^ `power` meters of cable. Nature's power is 2.
pub data Rule {
  scale: F64,
  power: F64,
  // How far the answers stray from the rule, as the root mean square of their logarithms.
  scatter: F64,
  // The answers as a multiple of the best cables, on average.
  bias: F64,
}

pub fn fit(answers: [Answer]) -> Rule {
  times = answers.map(answer => answer.tower.seconds().ln())
  lengths = answers.map(answer => from_tenths(answer.cable).ln())
  bests = answers.map(answer => from_tenths(answer.tower.best_cable()).ln())
  (time_offsets, length_offsets) = (centered(times), centered(lengths))
  spread = math.dot(time_offsets, time_offsets)
  power = if spread < 1e-9 { 0.0 } else { math.dot(time_offsets, length_offsets) / spread }
  misses = List.filled_by(answers.size, i => length_offsets[i] - power * time_offsets[i])
  Rule {
    scale: (mean(lengths) - power * mean(times)).exp(),
    power,
    scatter: mean(misses.map(miss => miss * miss)).sqrt(),
    bias: (mean(lengths) - mean(bests)).exp(),
  }
}

fn mean(values: [F64]) -> F64 { math.sum(values) / F64(max(values.size, 1)) }

fn centered(values: [F64]) -> List<F64> {
  middle = mean(values)
  values.map(value => value - middle)
}

pub fn Rule.meters_for(self, seconds: F64) -> F64 { @scale * seconds.pow(@power) }

// How many times the cable the rule gives to a tower that takes twice as long. It's rounded as the
// page shows it, so that the verdict agrees with the figure.
pub fn Rule.doubling(self) -> F64 { @power.exp2().round_to(1) }

pub table Verdict | title: Str                       | advice: Str {
  scattered       | "No steady rule yet"             | "Your answers are too scattered to show a rule. Try counting the seconds in one sway, there and back."
  flat            | "Slow towers need longer cables" | "Your cables didn’t grow much as the towers got slower. They need to grow a great deal."
  straight        | "You think in straight lines"    | "That’s the natural guess, but timing grows far more slowly than length, so slow towers need surprisingly long cables."
  bending         | "You’re bending the right way"   | "You sensed that length has to outrun timing. It has to outrun it by even more."
  steep           | "You overshot the curve"         | "Timing does grow slowly with length, but not quite as slowly as your answers say."
  short           | "The right curve, but short"     | "You know how slowly timing grows with length, but your cables ran short on the whole."
  long            | "The right curve, but long"      | "You know how slowly timing grows with length, but your cables ran long on the whole."
  understood      | "You feel the square root"       | "Your cables grew much faster than the towers’ timing, just as they must."
}

pub fn Rule.verdict(self) -> Verdict {
  doubling = @doubling()
  if @scatter > 0.35 { return :scattered }
  if doubling < 1.5 { return :flat }
  if doubling < 2.6 { return :straight }
  if doubling < 3.4 { return :bending }
  if doubling > 4.7 { return :steep }
  if @bias < 0.8 { return :short }
  if @bias > 1.25 { :long } else { :understood }
}
