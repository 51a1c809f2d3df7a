.report { grid-template-rows: auto auto; align-content: start }
hgroup { outline: none }
.panel h3 { font-size: 16px }

.doubling { display: grid; grid-template-columns: 1fr 1fr; gap: 6px; text-align: center }
.doubling div { display: grid; align-content: end; padding: 10px 4px; border-radius: 10px; background: var(--night) }
dt, dd { color: inherit; font-size: 13px }
dd strong { display: block; font-size: 34px; line-height: 1.15 }

.total strong { font-size: 28px }
.report > :global(.logbook) { grid-column: 1 / -1 }
