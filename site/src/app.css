.masthead {
  display: flex;
  flex-wrap: wrap;
  gap: 0.25rem 2.5rem;
  align-items: center;
  max-width: 82rem;
  margin-inline: auto;
  padding: 0.9rem 1.5rem;
}

h1 { display: flex; gap: 0.7rem; align-items: center; margin: 0; font: 600 1.4rem var(--font-heading); letter-spacing: 0 }
.masthead :global([role="tablist"]) { margin: 0; border: 0; box-shadow: none }
.masthead :global([role="tab"]) { font-size: 1rem }

.language { display: flex; gap: 0.4rem; align-items: center; margin-inline-start: auto; text-decoration: none }

.emblem { width: 2.2rem; flex: none }

.unread { max-width: 82rem; margin-inline: auto; padding: 0 1.5rem 0.9rem }
.unread p { margin: 0 }

@media (width < 56rem) {
  .masthead { gap: 0 1rem; padding: 0.6rem 0.75rem }
  h1 { flex-basis: 100%; font-size: 1.15rem }
  .emblem { width: 1.8rem }
  .unread { padding: 0 0.75rem 0.6rem }
}

/* Four tabs and the other language still share one line on a small phone. */
@media (width < 26rem) {
  .masthead { gap: 0 0.5rem }
  .masthead :global([role="tablist"]) { gap: 0.8rem }
  .masthead :global([role="tab"]) { font-size: 0.92rem }
  .language :global(svg) { display: none }
}
