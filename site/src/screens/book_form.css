form { max-width: none }
.fields { display: flex; flex-wrap: wrap; gap: 0.8rem 2rem; align-items: end }
fieldset { display: grid; flex: 0 1 22rem; grid-template-columns: 1fr 1fr; gap: 0.25rem 0.75rem; min-width: 0; margin: 0; padding: 0; border: 0 }
fieldset label { color: var(--muted-foreground); font-weight: 400 }
input { min-width: 0; width: 100% }
textarea { max-height: 12rem; font-family: var(--font-mono, monospace) }
.primary { align-self: start }
.refusal p { overflow-wrap: anywhere }

.help { display: grid; gap: 0.6rem; padding: 1rem 1.25rem; border: 1px solid var(--border); border-radius: var(--radius); background: var(--card); font-size: 0.92rem }
.help h3 { margin: 0; font: 700 1rem var(--font-sans) }
.help p { margin: 0 }
dl { display: grid; grid-template-columns: auto 1fr; gap: 0.35rem 0.9rem; align-items: baseline; margin: 0 }
dt, dd { margin: 0; color: inherit; font-size: inherit }

.locked { display: flex; gap: 0.45rem; color: var(--muted-foreground) }
.locked :global(svg) { flex: none; margin-top: 0.2rem }
