svg { display: block; width: 100%; overflow: visible }
polyline { fill: none; stroke-linejoin: round; vector-effect: non-scaling-stroke }
.axis { stroke: var(--line) }
.gusts { fill: var(--gusts) }
.coming { opacity: 0.25 }
.bare { stroke: var(--bare); stroke-width: 1.4 }
.damped { stroke: var(--yours); stroke-width: 2.4 }

@media (max-width: 760px), (max-height: 680px), (orientation: portrait) {
  svg { height: 84px }
}
