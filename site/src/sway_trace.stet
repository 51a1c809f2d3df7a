// A recorder's strip for the storm: the gusts along the top, and both towers' sway below them.
import ./motion { Frame }
import ./replay { Replay }
import ./wind { storm_ticks }

const width = 320.0
const ticks_per_point = 10

const gust_base = 24.0
const sway_base = 84.0

pub view SwayTrace(replay: Replay, ticks: Int) {
  live gusts = line(replay.bare, frame => gust_base - 22.0 * frame.push)
  live bare = line(replay.bare, sway_height)
  live damped = line(replay.damped, sway_height)

  <figure class="trace">
    <svg
      viewBox="0 0 {width} 142"
      preserveAspectRatio="none"
      role="img"
      aria-label="The gusts, and each tower’s sway over time"
    >
      <clipPath id="so-far"><rect width={x_of(ticks).to_fixed(1)} height="142"/></clipPath>
      <polygon class="gusts coming" points={@gusts}/>
      <path class="axis" d="M 0 {sway_base} H {width}"/>
      <g clip-path="url(#so-far)">
        <polygon class="gusts" points={@gusts}/>
        <polyline class="bare" points={@bare}/>
        <polyline class="damped" points={@damped}/>
      </g>
    </svg>
    <figcaption class="legend">
      <span class="key-gusts">"Gusts"</span>
      <span class="key-bare">"Sway without"</span>
      <span class="key-yours">"Sway with yours"</span>
    </figcaption>
  </figure>
}

fn x_of(tick: Int) -> F64 { width * F64(tick) / F64(storm_ticks) }

fn sway_height(frame: Frame) -> F64 { sway_base - 6.0 * frame.sway }

fn line(frames: [Frame], height: fn(Frame) -> F64) -> Text {
  var points = List<Text>()
  for tick in 0..frames.size by ticks_per_point {
    points.push("{x_of(tick).to_fixed(1)},{height(frames[tick]).to_fixed(1)}")
  }

  points.join(" ")
}
