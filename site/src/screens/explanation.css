.explanation {
  --tone: var(--wrong-tone);
  display: grid;
  gap: 0.35rem;
  padding: 0.85rem 1rem;
  border: 1px solid var(--border);
  border-radius: var(--radius);
  background: var(--card);
}

.explanation.right { --tone: var(--right-tone) }
h3 { display: flex; gap: 0.5rem; align-items: center; margin: 0; color: var(--tone); font: 700 1rem / 1.35 var(--font-sans) }
h3 :global(svg) { flex: none }
