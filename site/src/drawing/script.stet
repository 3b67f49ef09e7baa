// Make-believe handwriting, as SVG paths. It has the look of a script and says nothing.
import random { Rng }
import ../rules/pages { Direction }

const line_start = 32
const line_end = 178

// A glyph's path starts on the baseline, at the side that the pen comes from.
data Glyph { path: Str, width: Int }

const arabic_middles: List<Glyph> = [
  Glyph { path: "q-2 0-2-4q0 4-4 4m3 3h.1", width: 6 },
  Glyph { path: "q-2 0-2-4q0 4-4 4m3-7h.1m2 0h.1", width: 6 },
  Glyph { path: "q-1 0-1-3q0 3-2 3q-1 0-1-3q0 3-2 3q-1 0-1-3q0 3-3 3", width: 10 },
  Glyph { path: "q-2 0-2-11q0 11-4 11", width: 6 },
  Glyph { path: "h-3a1.7 1.7 0 1 1 .1 0h-4", width: 7 },
  Glyph { path: "h-1l-6-4m6 4h-8", width: 9 },
  Glyph { path: "h-2l-4-6l6-4m-2 10h-7", width: 9 },
  Glyph { path: "c0-6-6-5-8 0m8 0h-11", width: 11 },
  Glyph { path: "h-7", width: 7 },
]

const arabic_endings: List<Glyph> = [
  Glyph { path: "q-2 0-2-11", width: 6 },
  Glyph { path: "m0-2c1 8-9 8-8 1m4-3h.1", width: 12 },
  Glyph { path: "m0-2q1 6-6 7", width: 9 },
  Glyph { path: "m0-3q1 3-6 3t-6-3m6 6h.1", width: 16 },
  Glyph { path: "m0-11v12c0 5-8 5-7-1", width: 11 },
]

const coptic_letters: List<Glyph> = [
  Glyph { path: "m3 0a3 3.5 0 1 1 .1 0", width: 9 },
  Glyph { path: "v-7h5v7", width: 8 },
  Glyph { path: "v-7l5 7v-7", width: 8 },
  Glyph { path: "m0-7h6m-3 0v7", width: 8 },
  Glyph { path: "m5-1a3.2 3.5 0 1 1 0-5m-5 2.5h4", width: 8 },
  Glyph { path: "m0-7c-1 9 4 8 4 3c0 5 5 6 4-3m-2 7q0 4-6 4", width: 11 },
  Glyph { path: "m6 0l-4-7m2 3q-6 3-3 4l3-2", width: 9 },
  Glyph { path: "m0 3v-10c6 0 6 5 0 5", width: 7 },
  Glyph { path: "m0-7l3 5l3-5m-3 5v5", width: 8 },
  Glyph { path: "v-7", width: 3 },
]

// One line of writing on each of the baselines. The same seed gives the same writing.
pub fn lines(direction: Direction, baselines: [Int], seed: Int) -> Text {
  var rng = random.new(seed), path = ""
  for y in baselines {
    path.add(match direction {
      :right_to_left => arabic_line(edit rng, y)
      :left_to_right => coptic_line(edit rng, y)
    })
  }

  path
}

fn arabic_line(edit rng: Rng, y: Int) -> Text {
  var path = "", x = line_end
  while x > line_start + 6 {
    is_ending = x < line_start + 18 or rng.chance(0.3)
    glyph = pick(edit rng, if is_ending { arabic_endings } else { arabic_middles })
    path.add("M{x} {y}{glyph.path}")
    x -= glyph.width
  }

  path
}

fn coptic_line(edit rng: Rng, y: Int) -> Text {
  var path = "", x = line_start
  while x < line_end - 5 {
    glyph = pick(edit rng, coptic_letters)
    path.add("M{x} {y}{glyph.path}")
    x += glyph.width
  }

  path
}

fn pick(edit rng: Rng, glyphs: [Glyph]) -> Glyph { glyphs[rng.below(glyphs.size)] }
