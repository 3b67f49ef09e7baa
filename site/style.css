@import "stet/look";

@palette { color: #1f4f8f; gray: warm }

:root {
  --font-heading: "Iowan Old Style", "Palatino Linotype", Palatino, Georgia, "Liberation Serif", serif;
  --font-size: 15px;
  --radius: 10px;
  --background: light-dark(#faf6ec, #0b1016);

  /* The stage is the dark cloth of a scanning table, in light and dark mode alike. */
  --stage: #12202f;
  --stage-line: #51647a;
  --stage-text: #f1e9d6;
  --stage-muted: #aab7c5;
  --gold: #f0c35a;
  --miss: #ff9d83;
  --right-tone: light-dark(#1c7049, #62cf9b);
  --wrong-tone: light-dark(#b5371f, #ff9d83);
}

/* Arabic has no italics, so a browser would only slant it. */
:root:lang(ar) * { font-synthesis-style: none }

/* Each sheet has one color, in the picture and in the chart. */
.sheet-0 { --sheet: #58b7e8 }
.sheet-1 { --sheet: #f08fb4 }
.sheet-2 { --sheet: #62cf9b }
.sheet-3 { --sheet: #b79cf5 }
.sheet-4 { --sheet: #f5a352 }
.sheet-5 { --sheet: #5fd6d6 }
.sheet-6 { --sheet: #c5d95c }
.sheet-7 { --sheet: #e3b8a0 }

/* Every screen is a stage with a panel beside it, or under it on a phone. */
.screen {
  display: grid;
  grid-template-columns: minmax(0, 1fr) minmax(22rem, 28rem);
  gap: 2rem;
  align-items: start;
  max-width: 82rem;
  margin-inline: auto;
  padding: 0 1.5rem 1.5rem;
}

.whole-row { grid-column: 1 / -1 }

/* Left to itself, a browser would turn ٨-٣ around, and 8-3 too in an Arabic sentence. */
code, .notation { direction: ltr; unicode-bidi: isolate-override }

.stage {
  position: sticky;
  top: 1rem;
  display: flex;
  flex-direction: column;
  gap: 0.75rem;
  height: clamp(31rem, 100dvh - 6rem, 52rem);
  padding: 1.25rem 1.5rem;
  border-radius: 18px;
  color: var(--stage-text);
  background: radial-gradient(ellipse at 50% 42%, #263d55, var(--stage) 72%);
}

.stage > header { display: flex; gap: 0.5rem 1rem; align-items: start; justify-content: space-between }
.stage .picture { position: relative; flex: 1; min-height: 0 }
.stage .picture > * { position: absolute; inset: 0 }
.stage .segmented { background: #ffffff14 }
.stage .segmented button { color: var(--stage-muted) }
.stage .segmented button[aria-pressed="true"] { color: var(--stage); background: var(--stage-text) }

.panel { display: flex; flex-direction: column; align-self: stretch; gap: 1rem; padding-top: 0.5rem }
.panel hgroup { display: grid; gap: 0.5rem }
.panel h2 { font: 600 1.6rem / 1.25 var(--font-heading); letter-spacing: 0 }
.panel h2:focus { outline: none }
.panel .large { min-height: 2.9rem; font-size: 1.05rem }
.panel p { margin: 0; line-height: 1.55 }
.panel .eyebrow { display: flex; flex-wrap: wrap; gap: 0.3rem 0.8rem; align-items: center; color: var(--primary-text); font-size: 0.85rem; font-weight: 600 }

@media (width < 56rem) {
  .screen { grid-template-columns: minmax(0, 1fr); gap: 0.75rem; padding: 0 0.75rem 1.5rem }
  .stage { position: static; height: clamp(22rem, 50svh, 34rem); gap: 0.4rem; padding: 0.75rem }
  .panel { gap: 0.8rem; padding-inline: 0.25rem }
  .panel h2 { font-size: 1.25rem }
  .stage .segmented button { font-size: 0.85rem }
}

/* On a tall phone, the quire stays in sight while the explanation scrolls under it. */
@media (width < 56rem) and (height >= 44rem) {
  :root:has(.unfolds) { --covered: calc(50svh + 3rem); scroll-padding-top: var(--covered) }

  /* The padding keeps other things from under the stage, which mustn't count as hidden itself. */
  .stage.unfolds { position: sticky; top: 0; z-index: 1; scroll-margin-top: calc(-1 * var(--covered)) }
}

/* Desk prints its shot list, and nothing else. */
@media print {
  :is(.masthead, .unread):has(~ * #totals), :is(.panel, .help):has(~ #totals), #totals ~ section { display: none !important }
  .screen:has(> #totals) { display: block; padding: 0 }
}
