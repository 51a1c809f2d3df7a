aside { padding: 14px 16px; border-radius: 10px; background: var(--night); color: var(--soft-ink); font-size: 14px }
.eyebrow { margin-bottom: 4px; color: inherit; font-size: 11px }

/* It's only there when the panel has room to spare. */
@media (max-width: 760px), (max-height: 700px), (orientation: portrait) {
  aside { display: none }
}
