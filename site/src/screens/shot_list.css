header { display: flex; flex-wrap: wrap; gap: 0.75rem 2rem; align-items: center; padding-top: 1.25rem; border-top: 1px solid var(--border) }
hgroup { flex: 1 1 16rem; min-width: 0 }
h2 { margin: 0; font: 600 1.6rem / 1.25 var(--font-heading); letter-spacing: 0 }
hgroup p { margin: 0.25rem 0 0; color: var(--muted-foreground); overflow-wrap: anywhere }

dl { display: flex; gap: 1.75rem; margin: 0 }
dt { color: var(--muted-foreground); font-size: 0.85rem }
dd { margin: 0; font: 600 1.6rem / 1.2 var(--font-heading) }

:is(.shots, .on-paper) :global(table) { width: 100% !important; font-size: 0.9rem }
:is(.shots, .on-paper) :global(:is(th, td)) { padding-inline: 0.35rem }
td { height: auto; padding-block: 0.45rem; white-space: normal }
.loss td { color: var(--wrong-tone); background: color-mix(in srgb, var(--wrong-tone) 9%, transparent); font-weight: 600 }

@media screen {
  .shots { max-height: clamp(22rem, 100dvh - 6rem, 52rem) }
  .on-paper { display: none }
}

@media screen and (width < 56rem) {
  h2, dd { font-size: 1.25rem }
  .shots { max-height: 65svh }
}

@media print {
  header { padding: 0 0 0.75rem; border: 0 }
  header .row, .shots { display: none }
  .on-paper { margin-inline: 0 }
}
