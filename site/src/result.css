.grade { display: flex; align-items: baseline; justify-content: space-between }
.points { color: var(--soft-ink); white-space: nowrap }
.points strong { color: var(--yours); font-size: 34px; line-height: 1 }

.timings { display: grid; grid-template-columns: repeat(3, 1fr); gap: 6px; text-align: center }
.timings div { padding: 8px 2px; border-radius: 10px; background: var(--night) }
dt, dd { color: inherit; font-size: 13px }
dt + dd { font-size: 22px; font-weight: 700; line-height: 1.25 }
