.logbook { padding: 12px 24px; border-radius: 16px; background: var(--panel) }

@media (max-width: 760px) {
  .logbook { padding: 8px 14px }
  .logbook :global(:is(th, td)) { padding-inline: 3px; font-size: 12px }
  .logbook :global(:is(th, td):nth-child(6)) { display: none }
}

@media (max-width: 400px) {
  .logbook { padding-inline: 10px }
  .logbook :global(td:nth-child(2)) { min-width: 0; white-space: normal }
}
