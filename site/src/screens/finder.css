section { display: flex; flex-direction: column; gap: 0.75rem; height: clamp(31rem, 100dvh - 6rem, 52rem); scroll-margin: 0.5rem }
.lookup { display: grid; grid-template-columns: 9rem minmax(0, 1fr); gap: 0.5rem 1.25rem; align-items: start }
input { min-width: 0; width: 100% }

/* There's room for four lines, so that the quire doesn't jump from one page to the next. */
.facts { min-height: 4lh }
.facts p { margin: 0; line-height: inherit }
.facts p:first-child:not(:last-child) { font-weight: 600 }

.stage { position: static; flex: 1; height: auto; min-height: 0 }
.stage > header { justify-content: end }

@media (width < 56rem) {
  section { height: auto }
  .lookup { grid-template-columns: minmax(0, 1fr) }
  .stage { flex: none; height: clamp(20rem, 50svh, 34rem) }
  .stage:empty { display: none }
}
