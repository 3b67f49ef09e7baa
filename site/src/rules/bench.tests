type SheetCount = Int where 1 <= it <= 6
type Step = pick(leaf: u8) | rebind(SheetCount) | cut | add

test "whatever is done to the quire, the picked leaf is one of its own" (steps: List<Step>) {
  var bench = Bench()
  for step in steps {
    match step {
      :pick(leaf) => bench.pick(verso(leaf))
      :rebind(count) => bench.rebind(count)
      :cut => bench.cut()
      :add => bench.add()
    }

    expect bench.quire.has_leaf(bench.picked.leaf) and bench.sheet_count() >= 1
  }
}
