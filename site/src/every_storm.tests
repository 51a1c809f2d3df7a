// How to check a rule for all of the 61¹⁰ storms that the game can draw, without running each.
//
// The motion is linear, so a storm's sway is the sum of its gusts' sways, each times its strength.
// The sum of its squares is then a quadratic form in the ten strengths.
import math
import ./motion { Frame }
import ./wind { Gust, Strength }

const weakest = 40
const hardest = 100

expect Strength.of(weakest - 1) is none and Strength.of(hardest + 1) is none

// The furthest from zero that some part of the motion gets in any storm with these gusts' timing.
// `alone` has its values with only the first gust, at a strength of 100.
pub fn greatest(gusts: [Gust], alone: [F64]) -> F64 {
  var furthest = 0.0
  for tick in 0..alone.size {
    var right = 0.0, left = 0.0
    for gust in gusts {
      value = alone.get(tick - (gust.start - gusts[0].start)) else break
      right += max(value * F64(hardest), value * F64(weakest))
      left += min(value * F64(hardest), value * F64(weakest))
    }

    furthest = max(furthest, max(right, -left) / 100.0)
  }

  furthest
}

// At the last tick, the first gust is at its hardest and the second, which opposes it, its weakest.
expect greatest([Gust { start: 0, strength: 70 }, Gust { start: 1, strength: 70 }], [1.0, -5.0])
  == 4.6

// For strengths s, its value is the sum of terms[i][j] × s[i] × s[j]. The terms are symmetric.
pub data Form { terms: List<List<F64>> }

// The sum of the squared sways in a storm that has these gusts' timing. `alone` is a run with only
// the first gust, at a strength of 100, and each later gust does the same after a delay.
pub fn squared_sway(gusts: [Gust], alone: [Frame]) -> Form {
  sways = alone.map(frame => frame.sway / 100.0)
  delays = gusts.map(gust => gust.start - gusts[0].start)
  var terms = List.filled(gusts.size, List.filled(gusts.size, 0.0))
  for i in 0..gusts.size {
    for j in 0..=i {
      var sum = 0.0
      lag = delays[i] - delays[j]
      for tick in 0..sways.size - delays[i] { sum += sways[tick] * sways[tick + lag] }
      terms[i][j] = sum
      terms[j][i] = sum
    }
  }

  Form { terms }
}

pub fn Form.at(self, strengths: [F64]) -> F64 {
  var sum = 0.0
  for i, row in @terms {
    for j, term in row { sum += term * strengths[i] * strengths[j] }
  }

  sum
}

pub fn Form.plus(self, factor: F64, other: Form) -> Form {
  size = @terms.size
  Form {
    terms: List.filled_by(
      size,
      i => List.filled_by(size, j => @terms[i][j] + factor * other.terms[i][j]),
    ),
  }
}

// The strengths of one gust that a search has still to cover.
data Span { low: Int, high: Int }

// The strengths of a storm in which the form isn't positive, or none if it is in every storm.
pub fn Form.storm_where_not_positive(self) -> List<Int>? {
  find_not_positive(self, List.filled(@terms.size, Span { low: weakest, high: hardest }))
}

// Halves the spans until the form is sure to be positive in each part, or one storm is left.
fn find_not_positive(form: Form, spans: [Span]) -> List<Int>? {
  middles = spans.map(span => F64(span.low + span.high) / 2.0)
  reaches = spans.map(span => F64(span.high - span.low) / 2.0)

  // The most that each strength can take off the form's value, by moving away from its middle.
  drops = List.filled_by(spans.size, i => {
    var slope = 0.0, bend = 0.0
    for j, term in form.terms[i] {
      slope += 2.0 * term * middles[j]
      bend += reaches[j] * if i == j { max(-term, 0.0) } else { term.abs() }
    }

    reaches[i] * (slope.abs() + bend)
  })

  if form.at(middles) > math.sum_of(drops, drop => drop) { return none }
  open = List.filled_by(spans.size, i => i).filter(i => reaches[i] > 0.0)
  widest = open.max_by(i => drops[i]) else return spans.map(span => span.low)
  Span { low, high } = spans[widest]
  middle = (low + high) / 2
  var part = spans.map(span => span)
  for half in [Span { low, high: middle }, Span { low: middle + 1, high }] {
    part[widest] = half
    if find_not_positive(form, part) is some(found) { return found }
  }

  none
}

test "the search agrees with trying every storm of two gusts" (a: i8, b: i8, c: i8) {
  form = Form { terms: [[F64(a), F64(b)], [F64(b), F64(c)]] }
  var lowest = 1.0
  for first in weakest..=hardest {
    for second in weakest..=hardest { lowest = min(lowest, form.at([F64(first), F64(second)])) }
  }

  found = form.storm_where_not_positive()
  expect (found is none) == (lowest > 0.0)
  if found is some(strengths) { expect form.at(strengths.map(s => F64(s))) <= 0.0 }
}

test "the search finds a dip that no corner shows" {
  // This is (3s - 2t)², which is only zero where t is half as much again as s.
  form = Form { terms: [[9.0, -6.0], [-6.0, 4.0]] }
  found = form.storm_where_not_positive() else panic("the dip was missed")
  expect 3 * found[0] == 2 * found[1]
}
