// The towers' shapes, as SVG paths. The origin is at the middle of the base, and up is negative.
import math { pi }
import random
import ./tower { Design, Tower }

// A tower is drawn as a stack of slices, each sheared a little more than the one below.
const slice_count = 24
const window_pitch = 8.0

pub data Slice { index: Int, wall: Text, shade: Text, lit_windows: Text, dark_windows: Text }

pub fn height(tower: Tower) -> F64 { 350.0 + 1.6 * F64(tower.floors) }

// Half of the tower's width at a share of its height. `slice` is for the designs that have steps.
fn half_width(design: Design, slice: Int, up: F64) -> F64 {
  match design {
    :needle => 15.0 + 40.0 * (1.0 - up).powi(2)
    :ziggurat => [52.0, 42.0, 42.0, 42.0, 34.0, 34.0, 26.0, 18.0][slice / 3]
    :pagoda if slice < 6 => 48.0 - 64.0 * up
    :pagoda => 28.0 + 3.4 * (up * F64(slice_count) - F64(slice / 3 * 3))
    :hourglass => 24.0 + 70.0 * (up - 0.58).powi(2)
    :blade => 42.0 - 12.0 * up
    :cigar => 20.0 + 26.0 * (pi * (0.2 + 0.8 * up)).sin()
    :pencil => 22.0
    :fork => 40.0 - 8.0 * up * up
    :obelisk => 48.0 - 26.0 * up
    :lantern => if 19 <= slice < 23 { 42.0 } else { 27.0 }
  }
}

// What stands on the roof, and how high its tip is.
pub table crown(design: Design) -> (Str, F64) {
  :needle    => ("M -15 1 L -9 -16 L -3 -22 L 0 -74 L 3 -22 L 9 -16 L 15 1 Z", 74.0)
  :ziggurat  => ("M -12 1 V -12 H -6 V -30 L -2 -36 L 0 -68 L 2 -36 L 6 -30 V -12 H 12 V 1 Z", 68.0)
  :pagoda    => ("M -16 1 L -20 -12 H -8 L -11 -26 H -2 L 0 -62 L 2 -26 H 11 L 8 -12 H 20 L 16 1 Z", 62.0)
  :hourglass => ("M -36 1 L -39 -8 H -2 L 0 -44 L 2 -8 H 39 L 36 1 Z", 44.0)
  :blade     => ("M -30 1 V -6 Q -16 -40 0 -58 Q 10 -24 30 -14 V 1 Z", 58.0)
  :cigar     => ("M -20 1 Q -14 -28 0 -36 Q 14 -28 20 1 Z", 36.0)
  :pencil    => ("M -22 1 L 0 -52 L 22 1 Z", 52.0)
  :fork      => ("M -32 1 L -29 -62 Q -22 -8 0 -8 Q 22 -8 29 -62 L 32 1 Z", 10.0)
  :obelisk   => ("M -22 1 L -20 -14 L 0 -42 L 20 -14 L 22 1 Z", 42.0)
  :lantern   => ("M -38 1 L -8 -16 H -2 L 0 -50 L 2 -16 H 8 L 38 1 Z", 50.0)
}

pub fn slices(tower: Tower) -> List<Slice> {
  var rng = random.new(tower.floors), all = List<Slice>()
  for index in 0..slice_count { all.push(slice_of(tower, index, edit rng)) }
  all
}

fn slice_of(tower: Tower, index: Int, edit rng: random.Rng) -> Slice {
  (low, high) = (share_below(index), share_below(index + 1))
  (base, roof) = (half_width(tower.design, index, low), half_width(tower.design, index, high))

  // Each slice overlaps the one below, so that no seam shows between them.
  (bottom, top) = (0.7 - low * height(tower), -high * height(tower))
  columns = (2.0 * min(base, roof) / window_pitch - 0.6).to_int_clamped(1, 20)
  var lit_windows = "", dark_windows = ""
  for row in [0.14, 0.62] {
    for column in 0..columns {
      x = (F64(column) - F64(columns) / 2.0) * window_pitch + 1.5
      window = "M {x} {(top + row * (bottom - top)).to_fixed(1)} h 5 v 5 h -5 Z "
      if rng.chance(0.36) { lit_windows.add(window) } else { dark_windows.add(window) }
    }
  }

  Slice {
    index,
    wall: "M {-base} {bottom} L {-roof} {top} H {roof} L {base} {bottom} Z",
    shade: "M {base * 0.35} {bottom} L {roof * 0.35} {top} H {roof} L {base} {bottom} Z",
    lit_windows,
    dark_windows,
  }
}

fn share_below(index: Int) -> F64 { F64(index) / F64(slice_count) }

// The transform that puts a slice in its place, when the roof has moved sideways by `lean`.
pub fn bend(index: Int, height: F64, lean: F64) -> Text {
  (low, high) = (share_below(index), share_below(index + 1))
  (from, to) = (lean * low.pow(1.7), lean * high.pow(1.7))
  shear = (from - to) / ((high - low) * height)
  "matrix(1 0 {shear.to_fixed(4)} 1 {(from + shear * low * height).to_fixed(2)} 0)"
}
