.choices { display: grid; grid-template-columns: 1fr 1fr; grid-auto-rows: 1fr; gap: 0.6rem }

.choice {
  display: flex;
  gap: 0.7rem;
  align-items: center;
  justify-content: start;
  min-height: 3.4rem;
  padding: 0.55rem 0.75rem;
  border: 1.5px solid var(--border);
  border-radius: var(--radius);
  background: var(--card);
  font-size: 1.05rem;
  font-weight: 600;
  text-align: start;
  white-space: normal;
}

.choice:enabled:hover { border-color: var(--primary) }
.choice:disabled { opacity: 0.5 }
.choice.right { --tone: var(--right-tone) }
.choice.wrong { --tone: var(--wrong-tone) }
.choice:is(.right, .wrong) { opacity: 1; border-color: var(--tone); background: color-mix(in srgb, var(--tone) 10%, var(--card)) }
.choice:is(.right, .wrong) .key { color: var(--card); background: var(--tone) }

.key {
  display: grid;
  flex: none;
  place-items: center;
  width: 1.5rem;
  height: 1.5rem;
  border-radius: 6px;
  color: var(--muted-foreground);
  background: var(--muted);
  font-size: 0.75rem;
  font-weight: 500;
}

@media (width < 30rem) {
  .choice { gap: 0.5rem; padding-inline: 0.55rem; font-size: 0.95rem }
}

/* A small open book, whose two pages dip toward the fold. */
.opening { display: flex; flex: 1; justify-content: center; padding-block: 0.15rem }
.opening bdi {
  display: grid;
  place-items: center;
  width: 3.3rem;
  height: 3.2rem;
  border: 1px solid #b99c66;
  color: #3c2a1a;
  font: italic 600 1.2rem var(--font-heading);
}

.opening bdi:first-child { border-right: 0; border-radius: 3px 9px 0 3px; background: linear-gradient(to left, #cdb485, #f5e9cc 28%) }
.opening bdi:last-child { border-radius: 9px 3px 3px 0; background: linear-gradient(to right, #cdb485, #f5e9cc 28%) }
