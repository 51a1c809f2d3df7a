.back { height: 44px; border-color: var(--line); background: var(--night); font-size: inherit }
