.paints { position: absolute; width: 0; height: 0 }
.paper { fill: #f5e9cc; stroke: #8d7040; stroke-width: 0.8 }
.added .paper { fill: #d3e6e8; stroke: #4f7d84 }
.ruling { fill: none; stroke: #b5502f; stroke-width: 0.7; opacity: 0.7 }
.ink { fill: none; stroke: #3c2a1a; stroke-width: 1.35; stroke-linecap: round; stroke-linejoin: round }
.ink.red { stroke: #b5371f }
.lapis { fill: #1f4287; stroke: #c9972c; stroke-width: 1.2 }
.gold { fill: #dcae45 }
.vermilion { fill: #b5371f }
.folio { fill: #3c2a1a; font: italic 600 25px var(--font-heading); text-anchor: middle }
