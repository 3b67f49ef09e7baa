.check { display: grid; grid-template-columns: subgrid; row-gap: 1rem; align-items: start; padding-top: 0.75rem; border-top: 1px solid var(--border) }
textarea { height: 12rem; field-sizing: fixed; font-family: var(--font-mono, monospace) }

.limit { display: flex; gap: 0.45rem; color: var(--muted-foreground) }
.limit :global(svg) { flex: none; margin-top: 0.25rem }

.report { display: grid; grid-template-columns: minmax(0, 1fr); gap: 0.4rem; padding-top: 0.75rem }
.report p { margin: 0 }
h3 { margin: 0; color: var(--wrong-tone); font: 700 1rem var(--font-sans) }

ul { max-height: 20rem; margin: 0 0 0.75rem; padding: 0.6rem 1rem; overflow-y: auto; border: 1px solid var(--border); border-radius: var(--radius); background: var(--card); list-style: none }
li { margin: 0.15rem 0 }
.cause { font-weight: 600 }
.name { font: 0.9rem / 1.6 var(--font-mono, monospace); overflow-wrap: anywhere }
.repeats .name { padding-inline-start: 1rem }
