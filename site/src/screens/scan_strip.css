.strip {
  display: grid;
  grid-auto-columns: minmax(0, 5.2rem);
  grid-auto-flow: column;
  gap: 0.4rem;
  justify-content: center;
  margin: 0;
  padding: 0.55rem;
  border-radius: var(--radius);
  background: var(--stage);
  list-style: none;
}

li { margin: 0; text-align: center }
svg { display: block; width: 100% }
text { fill: #2b2b33; font: 700 58px var(--font-heading); text-anchor: middle }
.name { color: var(--stage-text); font-size: 0.85rem }
.gap { display: grid; place-items: center; aspect-ratio: 210 / 270; border: 2px dashed var(--gold); color: var(--gold); font-size: 0.7rem }
