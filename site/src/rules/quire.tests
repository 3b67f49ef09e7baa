fn partners(quire: Quire) -> List<Int?> { quire.leaves().map(leaf => quire.partner(leaf)) }

test "a regular quire pairs its leaves from the outside in" {
  expect partners(regular(9, 3)) == [14, 13, 12, 11, 10, 9]
  expect partners(regular(1, 1)) == [2, 1]
}

test "a lost leaf takes no number, and leaves its partner alone" {
  quire = Quire { first_leaf: 1, sheets: [:intact, :lost(:first), :intact] }
  expect partners(quire) == [5, 3, 2, none, 1]
  expect quire.content(1) == :lost_leaf and quire.leaf_at(1) is none
}

test "a sheet that has lost both leaves keeps its two places, and parts no other pair" {
  quire = Quire { first_leaf: 996, sheets: [:intact, :gone, :intact] }
  expect partners(quire) == [999, 998, 997, 996]
  expect quire.content(1) == :lost_leaf and quire.content(4) == :lost_leaf
}

test "an added leaf takes a number, and its stub doesn't" {
  quire = Quire { first_leaf: 1, sheets: [:intact, :added(:first), :intact] }
  expect partners(quire) == [5, none, 4, 3, 1]
  expect quire.content(1) == :added_leaf and quire.content(4) == :stub
}

test "a quire says where it lost or gained each leaf, and why a leaf stands alone" {
  // Its places hold a loss, 9, 10 (added), 11, 12, a stub, another loss and 13.
  quire = Quire { first_leaf: 9, sheets: [:lost(:first), :lost(:second), :added(:first), :intact] }
  expect quire.alterations() == [:lost(8), :added(10), :lost(12)]
  expect quire.leaves().map(leaf => quire.join(leaf))
    == [:partner_lost, :added, :partner(12), :partner(11), :partner_lost]
  expect regular(9, 3).alterations().is_empty()
}

// The model binds the quire by hand, wrapping each sheet around those inside it, and labels each
// leaf with its sheet.
test "partners match a quire that's bound by hand" (quire: Quire) {
  var pile = List<Int>()
  for depth, sheet in reverse quire.sheets {
    if sheet is :intact | :lost(:second) | :added(:first) { pile.insert(0, depth) }
    if sheet is :intact | :lost(:first) | :added(:second) { pile.push(depth) }
  }

  expect quire.leaf_count() == pile.size
  for i, depth in pile {
    var expected: Int? = none
    for j, other in pile {
      if j != i and other == depth { expected = quire.first_leaf + j }
    }

    expect quire.partner(quire.first_leaf + i) == expected
  }
}

test "cutting a leaf renumbers the later ones, and parts no other pair" (quire: Quire, pick: u8) {
  leaf = quire.first_leaf + Int(pick) % quire.leaf_count()
  if quire.partner(leaf) is none { return }
  var changed = copy quire
  changed.cut(leaf)
  var expected = partners(quire).map(partner => match partner {
    some(other) if other < leaf => some(other)
    some(other) if other > leaf => some(other - 1)
    else => none
  })

  _ = expected.remove(leaf - quire.first_leaf)
  expect partners(changed) == expected
}

test "adding a leaf renumbers the later ones, and parts no pair" (quire: Quire, pick: u8) {
  if quire.sheets.size == max_sheets { return }
  leaf = quire.first_leaf + Int(pick) % quire.leaf_count()
  var changed = copy quire
  changed.add_after(leaf)
  var expected =
    partners(quire).map(partner => partner.map(it => if it > leaf { it + 1 } else { it }))
  expected.insert(leaf + 1 - quire.first_leaf, none)
  expect partners(changed) == expected
}
