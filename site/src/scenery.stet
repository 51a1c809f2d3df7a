// The stormy city that the towers stand in.
import random

const city_width = 1600.0
const city_height = 300.0

data Blocks { walls: Text, windows: Text }

const far_blocks = invent_blocks(3, tallest: 280.0)
const near_blocks = invent_blocks(8, tallest: 170.0)

fn invent_blocks(seed: Int, tallest: F64) -> Blocks {
  var rng = random.new(seed), walls = "", windows = "", left = 0
  while F64(left) < city_width {
    width = 30 + 10 * rng.below(4)
    top = (city_height - tallest * (0.35 + 0.65 * rng.float())).to_int_clamped()
    walls.add("M{left} 300V{top}h{width}V300Z")
    if rng.chance(0.3) { walls.add("M{left + 12} {top}v-16h2v16Z") }
    for _ in 0..width / 4 {
      windows.add(
        "M{left + 5 + 8 * rng.below(width / 8 - 1)} {top + 8 + 10 * rng.below(14)}h3v4h-3Z"
      )
    }

    left += width
  }

  Blocks { walls, windows }
}

// Its children stand side by side in front of the city.
pub view Scenery(children: view()) {
  <div id="scenery" class="scenery">
    <div class="clouds"></div>
    <svg
      class="city"
      viewBox="0 0 {city_width} {city_height}"
      preserveAspectRatio="xMidYMax slice"
      aria-hidden="true"
    >
      <path class="far" d={far_blocks.walls}/>
      <path class="far-windows" d={far_blocks.windows}/>
      <path class="near" d={near_blocks.walls}/>
      <path class="near-windows" d={near_blocks.windows}/>
    </svg>
    <div class="rain"></div>
    <div class="panes">children()</div>
  </div>
}

// Streaks of wind, which reach further and show more clearly as a gust pushes harder.
pub view Gusting(push: F64) {
  <svg
    class="gusting"
    viewBox="0 0 100 100"
    preserveAspectRatio="none"
    aria-hidden="true"
    opacity={push.to_fixed(2)}
  >
    <path
      transform="translate({(14.0 * push).to_fixed(1)} 0)"
      d="M -4 22 q 12 -2 24 0 M -10 29 q 16 2 32 0 M 0 37 q 9 -1.5 18 0 M -8 45 q 14 2 27 0 M -2 54 q 8 -1.5 17 0"
    />
  </svg>
}
