.count { margin: 0; color: var(--stage-muted); text-align: center }
.panel.guide { justify-content: center }
.guide .body { color: var(--foreground); font-size: 1.1rem }
dfn { color: light-dark(#a5321c, var(--gold)); font-style: normal; font-weight: 700 }
.buttons { display: flex; gap: 0.6rem }
.buttons .primary { flex: 1 }
.link { align-self: center }

@media (width >= 56rem) {
  .guide h2 { font-size: 2.3rem; line-height: 1.15 }

  /* The buttons stay still from one step to the next. */
  .guide hgroup { min-height: 17.5rem; align-content: end }
}
