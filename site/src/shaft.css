.shaft { display: block; width: 100%; height: 100%; user-select: none }

.concrete { fill: #39456b }
.hollow { fill: #0c1226 }
.ruling { stroke: white; opacity: 0.07; pointer-events: none }
.notch { stroke: #aab6dc; stroke-width: 1.5 }
.mark { fill: #e6ebfb; font-size: 15px; text-anchor: end; paint-order: stroke; stroke: #141b38; stroke-width: 3 }
.engineer { fill: #7484b3 }
.hat { fill: #e9eefc }

.mount { fill: #1a2242 }
.drum { fill: #1a2242; stroke: #c3cdea; stroke-width: 2.5 }
.cable { stroke: #e9eefc; stroke-width: 2 }
.plates { stroke: #6b3f05; opacity: 0.4 }

.best-weight { fill: #6fe3c122; stroke: var(--best); stroke-width: 2; stroke-dasharray: 5 3 }

.clamps path { fill: none; stroke: #7484b3; stroke-width: 4; stroke-linecap: round }
.clamps text { fill: var(--yours); font-size: 19px; font-weight: 700; text-anchor: middle }

@media (max-width: 760px), (max-height: 560px) {
  .mark { font-size: 21px }
  .clamps text { font-size: 24px }
}
