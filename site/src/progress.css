.progress { display: flex; gap: 5px; margin: 0; padding: 0; list-style: none }
li { display: grid; align-items: end; width: 12px; height: 28px; margin: 0; overflow: hidden; border-radius: 5px 5px 0 0; background: var(--line) }
li div { min-height: 2px; background: var(--yours) }
.current { box-shadow: inset 0 0 0 1.5px var(--ink) }
.score { font-size: 14px; font-weight: 600; white-space: nowrap }

@media (max-width: 760px) {
  .progress { gap: 2px }
  li { width: 6px; height: 20px }
  .score { display: none }
}
