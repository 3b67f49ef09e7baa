import random

test "a manuscript has the changes that were ordered, and no gap in its numbers" (
  seed: u32,
  direction: Direction,
  is_thin: Bool,
  loses: Bool,
  adds: Bool,
) {
  var changes = List<Change>()
  if loses { changes.push(:lose_leaf) }
  if adds { changes.push(:add_leaf) }
  var rng = random.new(seed)
  manuscript = invent(edit rng, Order { direction, quire_count: 3, is_thin, changes })

  sheets = manuscript.quires.flat_map(it => it.sheets)
  expect sheets.count(sheet => sheet is :lost(_)) == (if loses { 1 } else { 0 })
  expect sheets.count(sheet => sheet is :added(_)) == (if adds { 1 } else { 0 })
  expect manuscript.quires.count(it => it.is_regular()) >= 2
  for i, leaf in manuscript.quires.flat_map(it => it.leaves()) { expect leaf == i + 1 }
}
