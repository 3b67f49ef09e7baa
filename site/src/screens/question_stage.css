footer { display: flex; gap: 0.5rem; align-items: center; justify-content: space-between; min-height: 2.4rem }
footer p { flex: 1; color: var(--stage-muted); font-size: 0.9rem; text-align: center }
footer .ghost { color: var(--stage-text) }
footer .ghost:hover { background: #ffffff1f }

.stage .picture > .mirrored {
  inset: auto 0 0;
  width: fit-content;
  margin-inline: auto;
  padding: 0.1rem 0.8rem;
  border-radius: 1rem;
  color: var(--stage);
  background: var(--stage-text);
  font-size: 0.8rem;
}
