// Invents a manuscript: a few quires whose leaves are numbered straight through.
import json { Json }
import random { Rng }
import ./pages { Direction }
import ./quire { Quire }

// The Arabic works are read from right to left, and the Coptic ones from left to right.
pub table Work | direction: Direction {
  astrolabe    | :right_to_left
  herbal       | :right_to_left
  nilometer    | :right_to_left
  optics       | :right_to_left
  tales        | :right_to_left
  psalter      | :left_to_right
  sayings      | :left_to_right
  accounts     | :left_to_right
  remedies     | :left_to_right
}

pub data Manuscript { work: Work, shelf_number: Int, quires: List<Quire> }
pub Manuscript is Json

pub type Change = lose_leaf | add_leaf
pub type QuireCount = Int where 1 <= it <= 3

// What the next manuscript should be like. Thin quires have few enough pages to count.
pub data Order {
  direction: Direction,
  quire_count: QuireCount,
  is_thin: Bool,
  changes: List<Change>,
}

pub fn Manuscript.is_regular(self) -> Bool { @quires.all(quire => quire.is_regular()) }

pub fn invent(edit rng: Rng, order: Order) -> Manuscript {
  claim result.work.direction == order.direction and result.quires.size == order.quire_count
  claim if order.changes.is_empty() { result.is_regular() }
  claim if order.is_thin and order.changes.is_empty() {
    every quire in result.quires { quire.sheets.size <= 3 }
  }

  // All the changes go in one quire, so the others are always regular.
  changed = rng.below(order.quire_count)
  var quires = List<Quire>()
  for index in 0..order.quire_count {
    changes = if index == changed { order.changes } else { [] }
    first_leaf = (quires.last()?.last_leaf() else 0) + 1
    var next = quire.regular(first_leaf, pick_sheet_count(edit rng, order.is_thin, changes))
    for change in changes { apply(edit rng, edit next, change) }
    quires.push(next)
  }

  works = Work.all.filter(work => work.direction == order.direction)
  work = rng.choice(works) else panic("there are works in both directions")
  Manuscript { work, shelf_number: rng.between(101, 989), quires }
}

fn pick_sheet_count(edit rng: Rng, is_thin: Bool, changes: [Change]) -> Int {
  if not is_thin { return rng.between(4, 5) }
  if changes.is_empty() { rng.between(2, 3) } else { 3 }
}

// The outer sheet is left whole, so that a change always has a leaf on each side of it.
fn apply(edit rng: Rng, edit changed: Quire, change: Change) {
  inner_leaves = changed.leaves()
    .filter(leaf => changed.sheet_of(leaf) > 0 and changed.partner(leaf) is not none)
  leaf = rng.choice(inner_leaves) else panic("a quire that's changed has inner sheets")

  // allow(slow-guard): A quire has at most sixteen places to look through.
  match change {
    :lose_leaf => changed.cut(leaf)
    :add_leaf => changed.add_after(leaf)
  }
}
