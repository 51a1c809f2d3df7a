// A skyscraper that bends in the wind.
import ./architecture
import ./pose { Pose }
import ./tower { Tower }

// How far the roof moves for each unit of sway. It's hundreds of times more than a real one would.
const lean_per_sway = 6.0

pub view Building(tower: Tower, pose: Pose, label: Str, has_pendulum: Bool = true) {
  live slices = architecture.slices(tower)
  live height = architecture.height(tower)
  live crown = architecture.crown(tower.design)
  live lean = pose.frame.sway * lean_per_sway

  <svg
    class="building design-{tower.design.name}"
    viewBox="-105 -620 210 620"
    preserveAspectRatio="xMidYMax meet"
    role="img"
    aria-label={label}
  >
    <path class="plumb-line" d="M 0 0 V -612"/>
    for slice in @slices key slice.index {
      <g transform={architecture.bend(slice.index, @height, @lean)}>
        <path class="wall" d={slice.wall}/>
        <path class="dark-windows" d={slice.dark_windows}/>
        <path class="lit-windows" d={slice.lit_windows}/>
        <path class="shade" d={slice.shade}/>
      </g>
    }
    <g class="roof" transform="translate({@lean.to_fixed(2)} {-@height})">
      <g transform="skewX({(-1.7 * @lean / @height).to_degrees().to_fixed(2)})">
        <path class="crown" d={@crown.0}/>
        <circle class="beacon" cy={-@crown.1} r="2.6"/>
      </g>
      if has_pendulum {
        // It stays upright, or a clamped weight would seem to swing as the tower leans.
        <g transform="translate({(-44.0 * @lean / @height).to_fixed(2)} 0)">
          <Peephole pose={pose}/>
        </g>
      }
    </g>
  </svg>
}

// Marks where the shaft is. It isn't to scale.
view Peephole(pose: Pose) {
  live angle = pose.frame.angle

  <rect class="peephole" x="-12" y="8" width="24" height="36" rx="3"/>
  <g class="small-weight" transform="translate(0 10) rotate({(-@angle).to_degrees().to_fixed(1)})">
    <path d="M 0 0 V 22"/>
    <circle cy="22" r="4.5"/>
  </g>
}
