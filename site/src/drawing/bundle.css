.bundle {
  display: block;
  width: 100%;
  height: 100%;
  /* Sheets that are pulled apart run off the bottom, and fade as they go. */
  mask-image: linear-gradient(to top, transparent, black 7%);
}

/* In a fan, the tags take the place of the pages' own numbers. */
.bundle :global(.folio) { transition: opacity 0.6s }
.fanned :global(.folio) { opacity: 0 }

.stub { fill: #e6d5ab; stroke: #8d7040; stroke-width: 0.8 }
.stub.added { fill: #b9d5d8; stroke: #4f7d84 }
.ghost-leaf { fill: #3a1f24b8; stroke: var(--miss); stroke-width: 2; stroke-dasharray: 7 6 }
.ghost-leaf.dim { opacity: 0.45 }
.shade { fill: #2b1704 }
.veil { fill: #2e1d0b; opacity: 0; transition: opacity 0.8s }
.veil.dim { opacity: 0.5 }
.edge { stroke: var(--sheet); stroke-width: 5; stroke-linecap: round; vector-effect: non-scaling-stroke }

.tag circle { fill: var(--stage); stroke: var(--stage-line); stroke-width: 1.5 }
.tag text { fill: var(--stage-text); font: 600 16px var(--font-sans); text-anchor: middle }
.tag.lit circle { fill: var(--gold); stroke: var(--stage) }
.tag.wrong circle { fill: var(--miss); stroke: var(--stage) }
.tag.lit text, .tag.wrong text { fill: var(--stage) }

.caption { fill: var(--stage-muted); font: 600 18px var(--font-sans); text-anchor: middle; animation: appear 0.4s }
.caption.lit { fill: var(--gold) }

@keyframes appear { from { opacity: 0 } }

@media (width < 56rem) {
  .caption { font-size: 23px }
  .tag circle { r: 18px }
  .tag text { font-size: 21px; translate: 0 2px }
}
