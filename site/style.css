@import "stet/look";

@palette { color: #ffc454; gray: cool }

:root {
  --yours: #ffc454;
  --best: #6fe3c1;
  --bare: #ff8f85;
  --gusts: #8fa3dd;
  --ink: #e9eefc;
  --soft-ink: #aab6dc;
  --night: #0a0f20;
  --panel: #141b35;
  --line: #2c3760;
  --radius: 10px;
  color-scheme: dark;
  --background: var(--panel);
  --popover: var(--panel);
  --border: var(--line);
  --font-heading: "Iowan Old Style", "Palatino Linotype", Palatino, Georgia, serif;
}

html, body { background: var(--night) }
h1, h2, h3, p, figure, dl, dd { margin: 0 }

/* The frame */

.app {
  display: grid;
  grid-template: auto 1fr / minmax(0, 1fr);
  max-width: 1440px;
  min-height: min(100dvh, 1000px);
  margin: auto;
  padding: 0 20px 20px;
  background: var(--night);
  color: var(--ink);
  font-size: 16px;
}

.app > header { display: flex; align-items: center; gap: 8px 20px; min-height: 60px }
h1 { margin-right: auto; font-size: 22px; white-space: nowrap }
main { display: grid; grid-template-columns: minmax(0, 1fr) }
main:has(> .broken-link) { display: flex; flex-direction: column }
.broken-link + .screen { flex: 1 }

.screen { display: grid; grid-template-columns: minmax(0, 1fr) 370px; gap: 16px; min-height: 500px }

/* Toasts keep to the left, clear of the panel's buttons. */
.toasts { --toasts-inset: auto auto 1rem 1rem }

/* The panes that stand in the scenery */

.pane {
  position: relative;
  display: grid;
  flex: 1;
  grid-template: auto minmax(0, 1fr) / minmax(0, 1fr);
  min-width: 0;
  padding-top: 14px;
}

.pane > [role="img"] { grid-row: 2 }
.pane figcaption { padding-bottom: 8px; font-size: 14px; font-weight: 600; text-align: center }
.cutaway { max-width: 380px; padding-inline: 8px }
.draggable { cursor: ns-resize; touch-action: none }

.yours { color: var(--yours) }
.best { color: var(--best) }
.pane.bare figcaption { color: var(--bare) }
.pane.damped figcaption { color: var(--yours) }

/* The side panel */

.panel {
  display: flex;
  flex-direction: column;
  gap: 14px;
  padding: 24px;
  border-radius: 16px;
  background: var(--panel);
}

.panel h2 { font-family: var(--font-heading); font-size: 30px; line-height: 1.15 }
.panel h3 { font-family: var(--font-sans); font-size: 19px }
.panel > p { color: var(--soft-ink) }
.panel progress { width: 100%; accent-color: var(--yours) }
.panel footer { display: flex; flex-direction: column-reverse; gap: 8px; margin-top: auto; text-align: center }
.panel footer:has(.ghost) { flex-flow: row-reverse wrap; align-items: center }
.panel footer:has(.ghost) .step { flex: 1 }
.panel small { color: var(--soft-ink) }

.step { height: 50px; border: 0; background: var(--yours); color: #241700; font-size: 17px; font-weight: 700 }
.step:hover:enabled { background: #ffd583 }

.tower-heading { padding-bottom: 14px; border-bottom: 1px solid var(--line) }
.eyebrow { color: var(--yours); font-size: 12px; font-weight: 700; letter-spacing: 0.1em; text-transform: uppercase }
.facts { color: var(--soft-ink); font-size: 14px }
.hint { padding-left: 12px; border-left: 2px solid var(--line); font-size: 14px }

.legend { display: flex; flex-wrap: wrap; justify-content: center; gap: 2px 14px; color: var(--soft-ink); font-size: 13px }
.legend span::before { content: ""; display: inline-block; width: 14px; margin: 0 5px 3px 0; border-top: 3px solid var(--key) }
.key-gusts { --key: var(--gusts) }
.key-bare { --key: var(--bare) }
.key-yours { --key: var(--yours) }

.welcome .panel { gap: 20px }
.welcome h2 { font-size: 40px }
.steps { display: grid; gap: 12px; margin: 0; padding-left: 22px; color: var(--soft-ink) }
.steps strong { color: var(--ink) }
.steps ::marker { color: var(--yours); font-weight: 700 }

.winch { display: grid; grid-template-columns: auto 1fr auto; align-items: center; gap: 8px }
.winch button { width: 44px; height: 44px; border-color: var(--line); background: var(--night); touch-action: manipulation }
.winch input { grid-column: 1 / -1; width: 100%; accent-color: var(--yours) }
.length { color: var(--yours); font-size: 46px; font-weight: 700; font-variant-numeric: tabular-nums; text-align: center }

/* On a small screen, everything draws closer together. */
@media (max-width: 760px), (max-height: 560px) {
  .app { padding: 0 8px 8px; font-size: 15px }
  .app > header { flex-wrap: wrap; gap: 0 8px; min-height: 48px; padding: 4px }
  h1 { font-size: 18px }

  .screen { gap: 8px; min-height: 0 }
  .pane { padding-top: 8px }
  .pane figcaption { font-size: 12px }
  .cutaway { padding-inline: 2px }

  .panel, .welcome .panel { gap: 8px; padding: 14px }
  .panel h2, .welcome h2 { font-size: 22px }
  .panel h3 { font-size: 16px }
  .tower-heading { display: flex; align-items: baseline; justify-content: space-between; padding-bottom: 8px }
  .facts { display: none }
  .steps { gap: 2px }
  .length { font-size: 30px }
}

/* On an upright phone, the title takes two lines so that the header keeps to one row. */
@media (max-width: 480px) {
  .app > header { flex-wrap: nowrap; gap: 4px }
  .app > header h1 { font-size: 15px; line-height: 1.1; white-space: normal }
  .open-notebook { padding-inline: 6px }
  .open-notebook svg { display: none }
}

/* On a narrow or an upright one, the panel goes below the scenery. */
@media (max-width: 660px), (orientation: portrait) {
  .screen { grid-template: clamp(300px, 48svh, 430px) 1fr / minmax(0, 1fr) }
}
