.quire { display: grid; flex: 1; grid-template-columns: 2fr minmax(0, 3fr); gap: 0.5rem; align-items: center; min-height: 0 }
.quire .picture { height: 100% }
.quire.only { grid-template: minmax(0, 1fr) auto / minmax(0, 1fr) }

.coming { display: grid; gap: 0.5rem; padding: 1rem; border: 1px solid var(--border); border-radius: var(--radius); background: var(--card) }
.coming h3 { margin: 0; font: 700 1rem var(--font-sans) }
.coming button { margin-top: 0.35rem }

.review { display: grid; gap: 0.35rem; margin: 0; padding: 0; font-size: 0.9rem; list-style: none }
.review li { display: flex; gap: 0.6rem; margin: 0 }
.review small { display: block; color: var(--foreground); font-size: inherit; font-weight: 600 }
.mark { color: var(--right-tone) }
.missed .mark { color: var(--wrong-tone) }
