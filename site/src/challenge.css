.challenge { display: grid; grid-template-columns: minmax(0, 1fr) }
button { height: 44px; border-color: var(--line); background: var(--night); font-size: inherit }
p { color: var(--soft-ink); font-size: 14px }
p:not(:empty), input { margin-top: 8px }
