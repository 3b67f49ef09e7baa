header { display: flex; flex-wrap: wrap; gap: 0.75rem 2rem; align-items: center; padding-top: 1.25rem; border-top: 1px solid var(--border) }
hgroup { flex: 1 1 16rem; min-width: 0 }
h2 { margin: 0; font: 600 1.6rem / 1.25 var(--font-heading); letter-spacing: 0 }
hgroup p { margin: 0.25rem 0 0; color: var(--muted-foreground); overflow-wrap: anywhere }

dl { display: flex; gap: 1.75rem; margin: 0 }
dt { color: var(--muted-foreground); font-size: 0.85rem }
dd { margin: 0; font: 600 1.6rem / 1.2 var(--font-heading) }

@media (width < 56rem) {
  h2, dd { font-size: 1.25rem }
}
