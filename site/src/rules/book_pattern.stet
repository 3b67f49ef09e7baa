// Picks the book's pattern from among those of the pasted names. Only names in that pattern count.
import ./book { Book }
import ./file_names { Pattern, file_named, pattern_named }

// The first line that has the book's pattern.
pub fn first_to_count(book: Book, names: [Text]) -> Text? {
  spec patterns = names.map(name => pattern_named(book, name))
  claim match result {
    none => every name in names { file_named(book, name) is none }
    some(first) => any at in 0..names.size {
      names[at] == first and leads(patterns, at, names.size)
    }
  }

  names[try find_commonest(names.map(name => pattern_named(book, name)))]
}

// Where the commonest pattern first comes. In a tie, it's the one that comes first.
fn find_commonest(patterns: [Pattern?]) -> Int? {
  claim match result {
    none => every it in patterns { it is none }
    some(at) => leads(patterns, at, patterns.size)
  }

  var tally = Map<Pattern, Int>()
  for at, it in patterns {
    invariant every pattern: Pattern {
      (tally.get(pattern) else 0) == share(patterns[..at], pattern)
    }

    if it is some(pattern) { tally.get_or_insert(pattern, 0) += 1 }
  }

  var leader: Int? = none, most = 0
  for at, it in patterns {
    invariant match leader {
      none => most == 0 and every earlier in patterns[..at] { earlier is none }
      some(best) =>
        best < at and leads(patterns, best, at) and most == share(patterns, patterns[best])
    }

    pattern = it else continue
    count = tally.get(pattern) else panic("every pattern was tallied")
    if count > most { (leader, most) = (some(at), count) }
  }

  leader
}

spec fn share(patterns: [Pattern?], pattern: Pattern?) -> Int {
  patterns.count(it => it == pattern)
}

// Of the patterns before `end`, none is commoner than the one at `at`, and no earlier one is as
// common.
spec fn leads(patterns: [Pattern?], at: Int, end: Int) -> Bool {
  0 <= at < patterns.size and patterns[at] is not none and every other in 0..end {
    patterns[other] is none
      or share(patterns, patterns[other]) + Int(other < at) <= share(patterns, patterns[at])
  }
}
