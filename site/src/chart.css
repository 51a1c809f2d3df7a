.chart { display: grid; align-content: start; gap: 10px; padding: 20px; border-radius: 16px; background: var(--panel) }
h3 { margin-bottom: 4px; font-family: var(--font-sans); font-size: 19px; text-align: center }
svg { display: block; width: 100%; max-height: max(380px, 100dvh - 190px); overflow: visible }

.key-best { --key: var(--best) }
.key-straight { --key: var(--soft-ink) }
.legend .key-straight::before { border-top-style: dotted }
.legend .key-early::before { width: 11px; height: 11px; margin-bottom: -1px; border: 2px solid var(--yours) }
.legend :is(.key-dot, .key-target)::before { width: 11px; height: 11px; margin-bottom: -1px; border-radius: 50% }
.legend .key-dot::before { border: 0; background: var(--yours) }
.legend .key-target::before { border: 2px solid var(--best) }

.grid { stroke: var(--line) }
.tick, .title { fill: var(--soft-ink); font-size: 14px }
.title { text-anchor: middle }

polyline { fill: none; stroke-linecap: round; stroke-linejoin: round }
.straight { stroke: var(--soft-ink); stroke-width: 2; stroke-dasharray: 1 7 }
.truth { stroke: var(--best); stroke-width: 3.5 }
.trend { stroke: var(--yours); stroke-width: 2.5; opacity: 0.85 }
.miss { stroke: var(--yours); opacity: 0.4 }
.target { fill: var(--panel); stroke: var(--best); stroke-width: 2 }
.answer circle { fill: var(--yours); stroke: var(--panel); stroke-width: 1.5 }
.answer text { fill: #241700; font-size: 12.5px; font-weight: 700; text-anchor: middle; cursor: default }
.early rect { fill: var(--panel); stroke: var(--yours); stroke-width: 1.5 }
.early text { fill: var(--yours) }

@media (max-width: 760px) {
  .chart { padding: 14px 12px }
  h3 { font-size: 16px }
  .tick, .title { font-size: 22px }
  .answer > * { scale: 1.5 }
}
