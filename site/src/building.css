.building { display: block; width: 100%; height: 100%; overflow: visible }

.design-needle { --wall: #6f8fb8 }
.design-ziggurat { --wall: #a08e86 }
.design-pagoda { --wall: #4c968c }
.design-hourglass { --wall: #8d7cb8 }
.design-blade { --wall: #4f8dbd }
.design-cigar { --wall: #7d93a3 }
.design-pencil { --wall: #b39470 }
.design-fork { --wall: #7486c4 }
.design-obelisk { --wall: #98a0b3 }
.design-lantern { --wall: #b0706a }

.wall { fill: var(--wall) }
.crown { fill: color-mix(in srgb, var(--wall) 70%, white) }
.shade { fill: #0a1030; opacity: 0.34 }
.dark-windows { fill: #101a38; opacity: 0.6 }
.lit-windows { fill: #ffe6a8 }
.plumb-line { stroke: white; stroke-dasharray: 2 6; opacity: 0.4 }
.beacon { fill: #ff6b5e; stroke: #ff6b5e44; stroke-width: 7 }
.peephole { fill: #0d1428; stroke: var(--yours); stroke-width: 1.2 }
.small-weight { fill: var(--yours); stroke: var(--yours) }
