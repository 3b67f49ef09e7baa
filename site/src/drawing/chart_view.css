.chart { max-width: 100%; margin-inline: auto }
.leaves { display: grid; grid-auto-flow: column; grid-auto-columns: minmax(0, 1fr); align-items: end }

.column {
  display: grid;
  place-items: center;
  height: 2.6rem;
  margin-inline: 6%;
  border-radius: 4px 4px 1px 1px;
  color: #3c2a1a;
  background: #f5e9cc;
  font-size: clamp(0.7rem, 3.2vw, 0.95rem);
  font-weight: 600;
  transition: background 0.3s, translate 0.3s;
}

.column.added_leaf { background: #bfdde0 }
.column.stub { height: 0.7rem; background: #bfdde0 }
.column.lost_leaf { background: none; border: 2px dashed var(--miss) }
.column.colored { box-shadow: 0 3px var(--sheet) }
.column.lit { background: var(--gold); translate: 0 -2px }
.column.wrong { background: var(--miss) }

/* Three digits lie on their side, where a thick quire's columns are too narrow for them. */
.column:has(.long) { container-type: inline-size }
@container (width < 2.1em) { .long { writing-mode: vertical-rl; line-height: 1 } }

.column button { width: 100%; height: 100%; min-height: 0; padding: 0; justify-content: center; text-align: center; color: inherit; background: none; font: inherit }
.column:has(button):hover { translate: 0 -3px }
.column button:focus-visible { outline: 2px solid white; outline-offset: 2px }

svg { display: block; width: 100%; height: clamp(2.2rem, 6vh, 3.6rem); overflow: visible }
.fold { animation: unfold 0.8s ease-out }
.fold path { fill: none; stroke: var(--sheet); stroke-width: 3; vector-effect: non-scaling-stroke }
.fold .lost_leaf { stroke-dasharray: 3 5 }

@keyframes unfold { from { transform: scaleY(0) } }
@media (prefers-reduced-motion: reduce) { .fold { animation: none } }

@media (width < 56rem) {
  .column { height: 2rem }
  svg { height: 1.9rem }
  .fold path { stroke-width: 2 }
}
