// What a question's seed settles about its wrong choices, so that they don't always lie the same
// way from the right one.
//
// The seed is saved with its question. Reading it differently here would change the choices in a
// drill that someone has already begun.
import ./question { Question }

// Whether a miscount goes down (-1) or up (1). Each comes up half of the time.
pub fn lean(question: Question) -> Int {
  if question.seed % 2 == 0 { -1 } else { 1 }
}

// Whether a mistaken opening turns over the question's own leaf, or else the one that it faces.
// This shares a remainder with `lean`, which no question about an opening uses.
pub fn turns_own_leaf(question: Question) -> Bool { question.seed % 2 == 0 }

// Whether an irregular quire's choices have the mix-up of pages and leaves. If they always did, it
// would show where the right one is. So they do half of the time, whichever way they lean.
pub fn offers_mix_up(question: Question) -> Bool { question.seed % 4 < 2 }

// How many leaves the scans on offer are moved by, which is -1, 0 or 1. That keeps the facing scan
// from having a usual place among them.
pub fn scan_shift(question: Question) -> Int { Int(question.seed) % 3 - 1 }
