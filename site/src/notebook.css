:global(dialog.notebook) {
  width: min(1240px, 100vw - 32px);
  max-width: none;
  height: min(960px, 100dvh - 32px);
  max-height: none;
  padding: 0;
  overflow-y: auto;
  scroll-padding-top: 72px;
  background: var(--night);
  color: var(--ink);
}

:global(dialog.notebook[open]) { display: block }
:global(:root:has(dialog.notebook)) { overflow: hidden }

header { position: sticky; top: 0; z-index: 5; display: flex; align-items: center; gap: 8px; margin: 0; padding: 12px 20px; border-bottom: 1px solid var(--line); background: var(--night) }
h2 { margin-right: auto; font-family: var(--font-heading); font-size: 22px }
h3 { font-family: var(--font-sans); font-size: 19px }

.pages { display: grid; grid-template-columns: minmax(0, 1fr); gap: 24px; margin: 0; padding: 20px }
section { display: grid; grid-template-columns: minmax(0, 1fr); gap: 10px; outline: none }
.forget { justify-self: end }
.blank { padding: 16px 24px; border-radius: 16px; background: var(--panel); color: var(--soft-ink) }
.so-far { display: grid; grid-template-columns: repeat(auto-fit, minmax(min(100%, 560px), 1fr)); gap: 16px }

/* Beside the chart, the table has half the room that it has on the closing screen. */
@media (min-width: 761px) {
  .so-far :global(:is(th, td)) { padding-inline: 4px; font-size: 14px }
}

@media (max-width: 760px), (max-height: 560px) {
  :global(dialog.notebook) { width: 100vw; height: 100dvh; margin: 0; border: 0; border-radius: 0; scroll-padding-top: 56px }
  header { padding: 6px 12px }
  h2 { font-size: 18px }
  h3 { font-size: 16px }
  .pages { gap: 16px; padding: 12px 8px }
  .so-far { gap: 8px }
}
