@import "stet/look";

@palette { color: #1f4f8f; gray: warm }

:root {
  --font-heading: "Iowan Old Style", "Palatino Linotype", Palatino, Georgia, "Liberation Serif", serif;
  --radius: 10px;

  /* The stage is the dark cloth of a scanning table, in light and dark mode alike. */
  --stage: #12202f;
  --stage-line: #51647a;
  --stage-text: #f1e9d6;
  --stage-muted: #aab7c5;
  --gold: #f0c35a;
  --miss: #ff9d83;
}

/* Each sheet has one color, in the picture and in the chart. */
.sheet-0 { --sheet: #58b7e8 }
.sheet-1 { --sheet: #f08fb4 }
.sheet-2 { --sheet: #62cf9b }
.sheet-3 { --sheet: #b79cf5 }
.sheet-4 { --sheet: #f5a352 }
.sheet-5 { --sheet: #5fd6d6 }
.sheet-6 { --sheet: #c5d95c }
.sheet-7 { --sheet: #e3b8a0 }

.stage {
  color: var(--stage-text);
  background: radial-gradient(ellipse at 50% 42%, #263d55, var(--stage) 72%);
}
