.tools { display: grid; gap: 0.6rem; padding-top: 1rem; border-top: 1px solid var(--border) }
h3 { display: flex; gap: 0.5rem; align-items: center; margin: 0; font: 700 1rem var(--font-sans) }
p { color: var(--muted-foreground) }
.buttons { display: flex; flex-wrap: wrap; gap: 0.5rem }
