div { display: grid; gap: 0.15rem }
span { color: var(--stage-muted); font-size: 0.9rem }
.title strong { font: italic 600 1.35rem / 1.3 var(--font-heading) }
.extent { text-align: end; white-space: nowrap }
.extent strong { font-weight: 600; line-height: 1.75rem }

@media (width < 56rem) {
  .title strong { font-size: 1.05rem }
  .extent strong { font-size: 0.9rem; line-height: 1.35rem }
  span { font-size: 0.78rem }
}
