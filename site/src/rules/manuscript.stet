// Invents a manuscript: a few quires whose leaves are numbered straight through.
import json { Json }
import random { Rng }
import ./pages { Direction }
import ./quire { Quire }

// The Arabic works are read from right to left, and the Coptic ones from left to right.
pub table Work | direction: Direction {
  astrolabe    | :right_to_left
  herbal       | :right_to_left
  nilometer    | :right_to_left
  optics       | :right_to_left
  tales        | :right_to_left
  psalter      | :left_to_right
  sayings      | :left_to_right
  accounts     | :left_to_right
  remedies     | :left_to_right
}

pub data Manuscript { work: Work, shelf_number: Int, quires: List<Quire> }
pub Manuscript is Json

pub type Change = lose_leaf | add_leaf
pub type QuireCount = Int where 1 <= it <= 3

// What the next manuscript should be like. Thin quires have few enough pages to count.
pub data Order {
  direction: Direction,
  quire_count: QuireCount,
  is_thin: Bool,
  changes: List<Change>,
}

pub fn Manuscript.is_regular(self) -> Bool { @quires.all(quire => quire.is_regular()) }

// The first leaf is 1, and each quire goes on from the one before it.
pub spec fn Manuscript.is_numbered_through(self) -> Bool {
  every i, quire in @quires {
    quire.first_leaf == if i == 0 { 1 } else { @quires[i - 1].last_leaf() + 1 }
  }
}

// One quire shows each of these changes, and the others are regular.
pub spec fn Manuscript.has_only(self, changes: [Change]) -> Bool {
  any changed in 0..@quires.size {
    shows(@quires[changed], changes)
      and every i, quire in @quires { i == changed or quire.is_regular() }
  }
}

pub spec fn shows(quire: Quire, changes: [Change]) -> Bool {
  quire.lost_count() == changes.count(change => change == :lose_leaf)
    and quire.added_count() == changes.count(change => change == :add_leaf)
}

// It was bound with two or three sheets if it's thin, and otherwise with four or five. The outer
// one is still whole.
pub spec fn is_bound_to_order(quire: Quire, is_thin: Bool) -> Bool {
  sheet_count = quire.sheets.size - quire.added_count()
  quire.sheets[0] == :intact and if is_thin { 2 <= sheet_count <= 3 } else { 4 <= sheet_count <= 5 }
}

pub fn invent(edit rng: Rng, order: Order) -> Manuscript {
  claim result.work.direction == order.direction and result.quires.size == order.quire_count
  claim result.is_numbered_through() and result.has_only(order.changes)
  claim every quire in result.quires { is_bound_to_order(quire, order.is_thin) }

  // All the changes go in one quire, so the others are always regular.
  changed = rng.below(order.quire_count)
  var quires = List<Quire>()
  for index in 0..order.quire_count {
    invariant quires.size == index

    invariant every i, it in quires {
      if i == changed { shows(it, order.changes) } else { it.is_regular() }
    }

    changes = if index == changed { order.changes } else { [] }
    first_leaf = (quires.last()?.last_leaf() else 0) + 1
    var next = quire.regular(first_leaf, pick_sheet_count(edit rng, order.is_thin, changes))
    for at, change in changes {
      invariant next.first_leaf == first_leaf
        and shows(next, changes[..at])
        and is_bound_to_order(next, order.is_thin)

      apply(edit rng, edit next, change)
    }

    quires.push(next)
  }

  // Naming the quire that has the changes saves the prover a long search.
  prove shows(quires[changed], order.changes)

  works = Work.all.filter(work => work.direction == order.direction)
  work = rng.choice(works) else panic("there are works in both directions")
  Manuscript { work, shelf_number: rng.between(101, 989), quires }
}

fn pick_sheet_count(edit rng: Rng, is_thin: Bool, changes: [Change]) -> Int {
  if not is_thin { return rng.between(4, 5) }
  if changes.is_empty() { rng.between(2, 3) } else { 3 }
}

// The outer sheet is left whole, so that a change always has a leaf on each side of it.
fn apply(edit rng: Rng, edit changed: Quire, change: Change) {
  spec was = old changed
  claim changed.first_leaf == was.first_leaf and changed.sheets[0] == was.sheets[0]
  claim changed.lost_count() == was.lost_count() + Int(change == :lose_leaf)
  claim changed.added_count() == was.added_count() + Int(change == :add_leaf)
  claim changed.sheets.size == was.sheets.size + Int(change == :add_leaf)

  inner_leaves = changed.leaves()
    .filter(leaf => changed.sheet_of(leaf) > 0 and changed.partner(leaf) is not none)
  leaf = rng.choice(inner_leaves) else panic("a quire that's changed has inner sheets")

  // allow(slow-guard): A quire has at most sixteen places to look through.
  match change {
    :lose_leaf => changed.cut(leaf)
    :add_leaf => changed.add_after(leaf)
  }
}
