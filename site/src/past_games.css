.past-list { padding: 12px 24px; border-radius: 16px; background: var(--panel) }
.past-list :global(:is(th, td):nth-child(-n + 2)) { width: 1%; white-space: nowrap }
.past-list :global(:is(th, td):first-child), .past-list :global(th:first-child *) { justify-content: start; text-align: start }
.past-list :global(td:last-child) { min-width: 0; white-space: normal }
.row-link { color: var(--yours); font-size: inherit; white-space: nowrap }

@media (max-width: 760px) {
  .past-list { padding: 8px 10px }
  .past-list :global(:is(th, td)) { padding-inline: 4px; font-size: 13px }
  .past-list :global(:is(th, td):last-child) { padding-left: 12px }
}
