test "an Arabic quire starts on the right, and a Coptic one on the left" {
  quire = Quire { first_leaf: 9, sheets: [:intact, :lost(:first)] }
  expect draw(quire, :right_to_left).columns.map(column => column.leaf) == [11, 10, none, 9]
  expect draw(quire, :left_to_right).columns.map(column => column.leaf) == [9, none, 10, 11]
  expect draw(quire, :right_to_left).arcs.map(arc => (arc.left, arc.right)) == [(0, 3), (1, 2)]
}
