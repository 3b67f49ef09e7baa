.progress { display: grid; gap: 0.5rem; margin-top: auto; padding-top: 0.9rem; border-top: 1px solid var(--border); font-size: 0.85rem }
dl { display: grid; grid-template-columns: repeat(3, 1fr); gap: 1rem; margin: 0 }
dl div { display: grid; gap: 0.3rem; align-content: space-between }
dt { color: var(--foreground); font-size: inherit; font-weight: 600 }
dd { margin: 0 }

.run { display: flex; gap: 3px }
.run span { flex: 1; height: 0.5rem; border-radius: 1rem; background: light-dark(#e3dbc8, #2c3642); transition: background 0.5s }
.run .earned { background: var(--right-tone) }

p { display: flex; gap: 0.45rem; align-items: center; color: var(--muted-foreground) }
p :global(svg) { flex: none }
.totals { justify-content: space-between }
.totals button { font-size: inherit }
