.sides { display: grid; grid-template-columns: 1fr 1fr; gap: 0.75rem }

.side {
  display: grid;
  justify-content: start;
  gap: 0.1rem;
  padding: 0.8rem 1rem;
  border: 1px solid var(--border);
  border-radius: var(--radius);
  background: var(--card);
  text-align: start;
}

.side:hover, .side[aria-pressed="true"] { border-color: var(--primary); box-shadow: 0 0 0 1px var(--primary) }
.side strong { font: italic 600 1.5rem var(--font-heading) }
.side span { color: var(--muted-foreground) }
