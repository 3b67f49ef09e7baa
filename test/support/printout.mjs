// Reads the words on a PDF that Chromium has printed.
import zlib from "node:zlib"

const code_of = hex => parseInt(hex, 16)
const references = text => [...text.matchAll(/(\d+) 0 R/g)].map(it => it[1])

// Each object's dictionary, and its stream if it has one, by its number.
function objects_in(pdf) {
  const found = pdf.toString("latin1").matchAll(/(\d+) 0 obj\n(.*?)(?: stream\n(.*?)\nendstream)?\nendobj/gs)
  return new Map([...found].map(([, number, head, stream]) => [number, { head, stream }]))
}

const unpacked = object => zlib.inflateSync(Buffer.from(object.stream, "latin1")).toString("latin1")

// Returns a function that spells out a string of this font's glyphs, with one letter for each.
function speller_for(objects, font) {
  const table = unpacked(objects.get(font.head.match(/ToUnicode (\d+)/)[1])).split("endcodespacerange")[1]
  const letters = new Map()
  for (const [, first, last = first, letter] of table.matchAll(/^<(\w+)> (?:<(\w+)> )?<(\w{4})/gm)) {
    for (let glyph = code_of(first); glyph <= code_of(last); glyph++) {
      letters.set(glyph, String.fromCharCode(code_of(letter) + glyph - code_of(first)))
    }
  }
  const one_glyph = font.head.includes("/Type3") ? /\w{2}/g : /\w{4}/g
  return glyphs => glyphs.match(one_glyph).map(it => letters.get(code_of(it)) ?? "").join("")
}

function pages_under(objects, number) {
  const { head } = objects.get(number)
  const kids = head.match(/Kids \[(.*?)\]/s)
  return kids ? references(kids[1]).flatMap(it => pages_under(objects, it)) : [head]
}

// Each run of text on a page, and where it starts.
function runs_on(objects, page) {
  const fonts = new Map([...page.matchAll(/\/(F\d+) (\d+) 0 R/g)]
    .map(([, name, number]) => [name, speller_for(objects, objects.get(number))]))
  const runs = [], outer = []
  let place = { x: 0, y: 0, scale: 1 }, spell
  for (const line of unpacked(objects.get(page.match(/Contents (\d+)/)[1])).split("\n")) {
    const words = line.split(" "), [a, , , , x, y] = words.map(Number)
    const moved = { x: place.x + place.scale * x, y: place.y + place.scale * y }
    switch (words.at(-1)) {
      case "q": outer.push(place); break
      case "Q": place = outer.pop(); break
      case "cm": place = { ...moved, scale: place.scale * a }; break
      case "Tf": spell = fonts.get(words[0].slice(1)); break
      case "Tm": runs.push({ ...moved, text: "" }); break
      case "Tj": runs.at(-1).text += spell(words.at(-2))
    }
  }
  return runs
}

// For each page, its lines from the top down. A line is its runs of text, from left to right.
export function read_pages(pdf) {
  const objects = objects_in(pdf)
  const root = [...objects.values()].find(it => it.head.includes("/Type /Catalog")).head.match(/\/Pages (\d+)/)[1]
  return pages_under(objects, root).map(page => {
    const lines = []
    for (const run of runs_on(objects, page).sort((one, other) => one.y - other.y)) {
      if (lines.length && run.y - lines.at(-1)[0].y < 4) lines.at(-1).push(run)
      else lines.push([run])
    }
    return lines.map(line => line.sort((one, other) => one.x - other.x).map(run => run.text))
  })
}
