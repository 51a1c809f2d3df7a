// A cutaway of the shaft at the top of a tower. Every shaft is drawn to the same scale, and the
// origin is the point that the cable hangs from.
import ./pose { Pose }
import ./timing { Cable, meters_text }
import ./tower { Tower }

const per_tenth = 3.3
const half_width = 114.0
const weight_radius = 20.0

const view_width = 290.0
const view_height = 600.0
const view_top = -56.0

fn drop_of(tenths: Int) -> F64 { F64(tenths) * per_tenth }

// The length of cable that would reach the pointer, in tenths of a meter. The drawing keeps its
// proportions and sits at the top of its element.
pub fn length_at(event: PointerEvent) -> Int {
  scale = min(event.width / view_width, event.height / view_height)
  ((event.y / scale + view_top) / per_tenth).round().to_int_clamped()
}

// Its children are what hangs in it.
pub view Shaft(tower: Tower, label: Str, children: view(), ...svg) {
  live depth = drop_of(tower.shaft)

  <svg
    class="shaft"
    viewBox="-162 {view_top} {view_width} {view_height}"
    preserveAspectRatio="xMidYMin meet"
    role="img"
    aria-label={label}
    ...
  >
    <defs>
      <radialGradient id="brass" cx="0.35" cy="0.3" r="0.8">
        <stop offset="0" stop-color="#fff0bd"/>
        <stop offset="0.45" stop-color="#ffc454"/>
        <stop offset="1" stop-color="#a2620f"/>
      </radialGradient>
    </defs>
    <rect
      class="concrete"
      x={-half_width - 8.0}
      y="-52"
      width={2.0 * half_width + 16.0}
      height={@depth + 62.0}
      rx="8"
    />
    <rect class="hollow" x={-half_width} width={2.0 * half_width} height={@depth}/>
    <Ruler depth={tower.shaft}/>
    <g class="engineer" transform="translate(88 {@depth})">
      <circle cy="-52" r="5.5"/>
      <path d="M -6 0 L -6 -24 L -9 -25 L -8 -41 Q 0 -48 8 -41 L 9 -25 L 6 -24 L 6 0 H 1.5 L 0 -22 L -1.5 0 Z"/>
      <path class="hat" d="M -8 -54 h 16 l -2 -1.5 a 6.2 6.2 0 0 0 -12 0 Z"/>
    </g>
    children()
  </svg>
}

view Ruler(depth: Int) {
  for meters in 0..=depth / 10 {
    y = drop_of(meters * 10)
    <path class="ruling" d="M {-half_width} {y} H {half_width}"/>
    <path class="notch" d="M {-half_width} {y} h 9"/>
    if meters % 2 == 0 {
      <text class="mark" x={-half_width - 14.0} y={y + 5.0}>"{meters}"</text>
    }
  }
}

// The drum turns as the cable runs off it.
pub view Winch(cable: Cable) {
  <path class="mount" d="M -46 -6 L -22 -26 L 2 -6 Z"/>
  <g
    class="drum"
    transform="translate(-18 -26) rotate({(drop_of(cable) / 18.0).to_degrees().to_fixed(1)})"
  >
    <circle r="18"/>
    <path d="M -18 0 H 18 M -9 -15.6 L 9 15.6 M -9 15.6 L 9 -15.6"/>
  </g>
  <path class="cable" d="M 0 -26 V 0"/>
}

pub view Weight(cable: Cable, pose: Pose) {
  <g class="weight" transform={swing_of(pose)}>
    <path class="cable" d="M 0 0 V {drop_of(cable).to_fixed(1)}"/>
    <g transform="translate(0 {drop_of(cable).to_fixed(1)})">
      <circle r={weight_radius} fill="url(#brass)"/>
      <path class="plates" d="M -17 -10 H 17 M -20 -3 H 20 M -19.5 4 H 19.5 M -16.5 11 H 16.5"/>
    </g>
  </g>
}

// The arms that hold the weight still until the answer is locked.
pub view Clamps(cable: Cable) {
  <g class="clamps" transform="translate(0 {drop_of(cable).to_fixed(1)})">
    for side in [-1, 1] {
      <path
        transform="scale({side} 1)"
        d="M {half_width} -9 V 9 m 0 -9 H 24 M 20 -13 A 24 24 0 0 1 20 13"
      />
    }
    <text x="-64" y="-8">{meters_text(cable)}</text>
  </g>
}

// An outline of the best pendulum, to compare with the player's.
pub view BestWeight(cable: Cable, pose: Pose) {
  <g class="best-weight" transform={swing_of(pose)}>
    <path d="M 0 0 V {(drop_of(cable) - weight_radius).to_fixed(1)}"/>
    <circle cy={drop_of(cable).to_fixed(1)} r={weight_radius + 2.0}/>
  </g>
}

fn swing_of(pose: Pose) -> Text {
  "rotate({(0.0 - pose.frame.angle).to_degrees().to_fixed(2)})"
}
