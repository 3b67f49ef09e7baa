// Compares every Arabic sentence with its English, so that someone who can't read Arabic can still
// tell when left and right, recto and verso, or two numbers have changed places.

const catalog: Str = embed "../catalogs/ar.json"

data Meaning { fact: Str?, phrases: List<Str> }

// The first phrase that fits is taken. Those with no fact only look as if they stated one.
const meanings: List<Meaning> = [
  Meaning { fact: none, phrases: ["left and right", "left in the box", "left a mark", "in front"] },
  Meaning { fact: none, phrases: ["اليمين واليسار", "تظهر"] },
  Meaning {
    fact: "both sides",
    phrases: ["both sides of leaf \{other}", "وجه الورقة \{other} وظهرها"],
  },
  Meaning {
    fact: "from the right",
    phrases: ["right to left", "من اليمين إلى اليسار", "من اليمين"],
  },
  Meaning {
    fact: "from the left",
    phrases: ["left to right", "من اليسار إلى اليمين", "من اليسار"],
  },
  Meaning { fact: "left", phrases: ["\{left}", "left", "يسار", "يسرى"] },
  Meaning { fact: "right", phrases: ["\{right}", "right", "يمين", "يمنى"] },
  Meaning { fact: "recto", phrases: ["\{recto}", "recto", "front of", "وجه", "وجوه"] },
  Meaning { fact: "verso", phrases: ["\{verso}", "verso", "back of", "back comes", "ظهر"] },
]

const name_letters = ascii_set_where(c => c is 'a'..='z' | '_')
const digits = ascii_set("0123456789")

// The size of the number or the placeholder that this text starts with, or 0.
fn number_size(text: [u8]) -> Int {
  if not text.starts_with("\{") { return text.skip(0, digits) }
  end = text.skip(1, name_letters)
  if text[end..].starts_with("}") { end + 1 } else { 0 }
}

fn leading_phrase(text: [u8]) -> (Text, Meaning)? {
  for meaning in meanings {
    for phrase in meaning.phrases {
      if text.starts_with(phrase) { return (phrase, meaning) }
    }
  }

  none
}

// The numbers, placeholders, pages and sides that a sentence names, in order.
fn facts(sentence: Str) -> List<Text> {
  text = sentence.bytes.lower_ascii()
  var found = List<Text>(), at = 0
  while at < text.size {
    rest = text[at..]
    size = number_size(rest)
    if leading_phrase(rest) is some((phrase, meaning)) {
      if meaning.fact is some(fact) { found.push(fact) }
      at += phrase.size
    } else if size > 0 {
      found.push(rest[..size].utf8_lossy() + side_after(rest[size..]))
      at += size
    } else {
      at += 1
    }
  }

  found
}

fn side_after(text: [u8]) -> Str {
  if text.starts_with("r") or text.starts_with("و") { return "r" }
  if text.starts_with("v") or text.starts_with("ظ") { "v" } else { "" }
}

test facts {
  `So 3v faces 14r, on the left.`                => ["3v", "14r", "left"]
  `إذن 3ظ تقابل 14و، على اليسار.`                => ["3v", "14r", "left"]
  `الورقتان {leaf} و{other}`                     => ["\{leaf}", "\{other}"]
  `{hand, select, left {اليمنى} other {اليسرى}}` => ["left", "right", "left"]
}

test "each Arabic sentence names the same things as its English, in the same order" {
  entries = messages.read_catalog(catalog)
  expect entries.size > 150
  for key, arabic in entries {
    (name, some(english)) = key.cut_text(": ") else panic("a key ends with its English")
    expect (name, facts(arabic)) == (name, facts(english))
  }
}
