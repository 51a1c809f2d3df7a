// A window on the top floor, where a mug of coffee stands on a desk.
import ./motion { mug_rim }
import ./pose { Pose }
import ./replay { percent }

// The origin is the middle of the mug's inside bottom.
const half_width = 23.0
const full_depth = 40.0
const rim = mug_rim * full_depth

pub view Mug(pose: Pose) {
  live coffee = pose.frame.coffee
  live slosh = pose.frame.slosh
  live level = @coffee * full_depth
  live rise = @slosh * full_depth
  live is_spilling = @coffee < 1.0 and @coffee + @slosh.abs() > mug_rim - 0.06

  // The wave is drawn no lower than the mug's bottom.
  live left = (-max(@level - @rise, 0.0)).to_fixed(1)
  live right = (-max(@level + @rise, 0.0)).to_fixed(1)
  live surface = "M {-half_width} {@left} C -4 {@left} 4 {@right} {half_width} {@right}"

  <div class="mug">
    <svg viewBox="-62 -72 124 90" aria-hidden="true">
      <text x="-56" y="-61">"TOP FLOOR"</text>
      <rect class="desk" x="-62" y="5" width="124" height="13"/>
      <ellipse class="puddle" cy="7" rx={(62.0 * (1.0 - @coffee).sqrt()).to_fixed(1)} ry="4"/>
      <path class="handle" d="M 26 -41 c 22 -2 22 30 0 28"/>
      <rect class="inside" x={-half_width} y={-rim} width={2.0 * half_width} height={rim}/>
      <path class="coffee" d="{@surface} V 0 H {-half_width} Z"/>
      <path class="foam" d={@surface}/>
      <path class="china" d="M -25 {-rim} V -4 q 0 6 6 6 H 19 q 6 0 6 -6 V {-rim}"/>
      if @is_spilling {
        <g class="splash" transform="scale({@slosh.sign()} 1) translate(24 {-rim})">
          <path d="M -5 3 Q 2 -14 14 -7 Q 21 -2 19 12 Q 14 -3 3 1 Z"/>
          <circle cx="24" cy="-9" r="2.4"/>
          <circle cx="23" cy="21" r="2.8"/>
          <circle cx="14" cy="-16" r="1.8"/>
        </g>
      }
    </svg>
    <p><strong>"{percent(@coffee)}%"</strong>" coffee left"</p>
  </div>
}
