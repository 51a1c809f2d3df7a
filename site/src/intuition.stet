// What a player's answers say about their sense of how timing grows with length.
import ./game { Answer }
import ./timing { from_tenths, shortest_cable }
import ./tower { tower_count }

// The rule that the answers follow. It says that a tower whose swing takes t seconds gets
// `scale` × t ^ `power` meters of cable. Nature's power is 2.
pub data Rule {
  scale: F64,
  power: F64,
  // Eight answers in ten are within this factor of the rule.
  scatter: F64,
  // The typical answer, as a multiple of the best cable.
  bias: F64,
}

// A cable at one of the winch's stops may be only as far as the player could go. So it's left out
// if their other answers point beyond that stop, as long as those are at least half of them all.
pub fn fit(answers: [Answer]) -> Rule {
  require not answers.is_empty()

  free = answers.filter(answer => shortest_cable < answer.cable < answer.tower.longest_cable())
  if 2 * free.size < answers.size { return fit_line(answers) }
  draft = fit_line(free)
  fit_line(answers.filter(answer => not was_stopped(answer, draft)))
}

fn was_stopped(answer: Answer, rule: Rule) -> Bool {
  (wanted, given) = (rule.meters_for(answer.tower.seconds()), from_tenths(answer.cable))
  if answer.cable == shortest_cable { return wanted < given }
  answer.cable == answer.tower.longest_cable() and wanted > given
}

// Fits a line to the logarithms by Theil and Sen's method, which takes the median slope between
// pairs. Most people's first guess is wild, and least squares would let it decide the verdict.
fn fit_line(answers: [Answer]) -> Rule {
  require not answers.is_empty()

  times = answers.map(answer => answer.tower.seconds().ln())
  lengths = answers.map(answer => from_tenths(answer.cable).ln())
  power = median(slopes(times, lengths)) else 0.0
  scales = List.filled_by(answers.size, i => lengths[i] - power * times[i])
  scale = median(scales) else panic("there are answers")
  misses = scales.map(other => (other - scale).abs()).sorted()
  ratios = answers.map(answer => F64(answer.cable) / F64(answer.tower.best_cable()))
  Rule {
    scale: scale.exp(),
    power,
    scatter: misses[(misses.size - 1) * 8 / 10].exp(),
    bias: median(ratios) else panic("there are answers"),
  }
}

fn slopes(xs: [F64], ys: [F64]) -> List<F64> {
  var found = List<F64>()
  for i in 0..xs.size {
    for j in 0..i {
      if xs[i] != xs[j] { found.push((ys[i] - ys[j]) / (xs[i] - xs[j])) }
    }
  }

  found
}

fn median(values: [F64]) -> F64? {
  if values.is_empty() { return none }
  sorted = values.sorted()
  (sorted[(sorted.size - 1) / 2] + sorted[sorted.size / 2]) / 2.0
}

pub fn Rule.meters_for(self, seconds: F64) -> F64 { @scale * seconds.pow(@power) }

// How many times the cable the rule gives to a tower that takes twice as long. It's rounded as the
// page shows it, so that the verdict agrees with the figure.
pub fn Rule.doubling(self) -> F64 { @power.exp2().round_to(1) }

pub table Verdict | title: Str                       | advice: Str {
  scattered       | "No steady rule yet"             | "Your answers are too scattered to show a rule. Try counting the seconds in one sway, there and back."
  flat            | "Slow towers need longer cables" | "Your cables didn’t grow much as the towers got slower. They need to grow a great deal."
  straight        | "You think in straight lines"    | "That’s the natural guess, but timing grows far more slowly than length, so slow towers need surprisingly long cables."
  bending         | "You’re bending the right way"   | "You sensed that length has to outrun timing. It has to outrun it by even more."
  steep           | "You overshot the curve"         | "Timing does grow slowly with length, but not quite as slowly as your answers say."
  short           | "The right curve, but short"     | "You know how slowly timing grows with length, but your cables ran short on the whole."
  long            | "The right curve, but long"      | "You know how slowly timing grows with length, but your cables ran long on the whole."
  understood      | "You feel the square root"       | "Your cables grew much faster than the towers’ timing, just as they must."
}

pub fn Rule.verdict(self) -> Verdict {
  doubling = @doubling()
  if @scatter > 1.55 { return :scattered }
  if doubling < 1.5 { return :flat }
  if doubling < 2.6 { return :straight }
  if doubling < 3.4 { return :bending }
  if doubling > 4.7 { return :steep }
  if @bias < 0.8 { return :short }
  if @bias > 1.25 { :long } else { :understood }
}

fn is_close(answer: Answer) -> Bool {
  // It's from three quarters to four thirds of the best cable. Twelfths keep both ends exact.
  claim result
    == (9 * answer.tower.best_cable() <= 12 * answer.cable <= 16 * answer.tower.best_cable())

  best = answer.tower.best_cable()
  4 * answer.cable >= 3 * best and 3 * answer.cable <= 4 * best
}

// Whether the answers turn from mostly wrong to right at this tower. Towers are numbered from 1.
fn turns_at(answers: [Answer], number: Int) -> Bool {
  require 1 <= number <= answers.size

  (earlier, later) = (answers[..number - 1], answers[number..])
  is_close(answers[number - 1])
    and later.count(answer => not is_close(answer)) <= 1
    and 2 * earlier.count(answer => not is_close(answer)) > earlier.size
    and fit(answers[number - 1..]).doubling() >= 3.0
}

// The number of the tower at which the player caught on, if they did.
fn caught_on_at(answers: [Answer]) -> Int? {
  require answers.size == tower_count
  claim match result {
    some(number) => 3 <= number <= 7
      and turns_at(answers, number)
      and every sooner in 3..number { not turns_at(answers, sooner) }
    none => every number in 3..=7 { not turns_at(answers, number) }
  }

  // Nobody is told that they caught on who was close all along, or who ended on two misses.
  claim if answers.all(is_close) { result is none }
  claim if not is_close(answers[8]) and not is_close(answers[9]) { result is none }

  for number in 3..=7 {
    if turns_at(answers, number) { return number }
  }

  none
}

// What a finished game says about the player. If they caught on, its rule leaves out the cables
// before that tower, and `slipped_at` is the later tower whose cable isn't close, if there's one.
pub data Finding { rule: Rule, caught_on_at: Int? = none, slipped_at: Int? = none }

pub fn judge(answers: [Answer]) -> Finding {
  require answers.size == tower_count
  claim if result.slipped_at is some(slip) {
    result.caught_on_at is some(first) and first < slip <= tower_count
  }

  // Nobody is told that they kept close where they didn't, or that they slipped where they didn't.
  claim if result.caught_on_at is some(first) {
    every i in first - 1..tower_count { is_close(answers[i]) == (result.slipped_at != i + 1) }
  }

  number = caught_on_at(answers) else return Finding { rule: fit(answers) }
  proof a_lone_miss_is_the_first(answers[number..])
  miss = answers[number..].find_where(answer => not is_close(answer))
  Finding {
    rule: fit(answers[number - 1..]),
    caught_on_at: number,
    slipped_at: miss.map(offset => number + 1 + offset),
  }
}

proof fn a_lone_miss_is_the_first(answers: [Answer]) {
  require answers.count(answer => not is_close(answer)) <= 1
  claim every i in 0..answers.size {
    is_close(answers[i]) or answers.find_where(answer => not is_close(answer)) == i
  }

  if answers.size > 0 { a_lone_miss_is_the_first(answers[1..]) }
}

pub fn Finding.title(self) -> Text {
  number = @caught_on_at else return @rule.verdict().title
  "You caught on at tower {number}"
}

pub fn Finding.advice(self) -> Text {
  number = @caught_on_at else return @rule.verdict().advice
  exception = if @slipped_at is some(slip) { ", except at tower {slip}" } else { "" }
  "Most of your early cables were well off, "
    + "but from tower {number} on you kept close to the best{exception}. "
    + "The trend and the figure below come from those cables alone."
}

pub fn Finding.is_rough(self) -> Bool { @caught_on_at is none and @rule.verdict() == :scattered }
