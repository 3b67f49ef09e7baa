// The quire on the workbench, and the page that's been picked in it.
import ./pages { Page, verso }
import ./quire { Quire, max_sheets }
import ./runs { Runs }

pub type Bench { pub readonly quire: Quire, pub readonly picked: Page }

pub fn Bench.new() -> Bench { Bench { quire: quire.regular(1, 4), picked: verso(2) } }

// What this learner may be shown. An irregular quire is hidden from one who isn't secure.
pub fn Bench.for_learner(self, regular: Runs) -> Bench {
  claim regular.is_secure() or result.quire.is_regular()
  claim if regular.is_secure() or @quire.is_regular() { result == self }

  if regular.is_secure() or @quire.is_regular() { self } else { Bench() }
}

pub fn Bench.pick(edit self, page: Page) {
  @picked = Page { ..page, leaf: page.leaf.clamp(@quire.first_leaf, @quire.last_leaf()) }
}

// An added leaf isn't counted as a sheet.
pub fn Bench.sheet_count(self) -> Int { @quire.sheets.count(sheet => sheet is not :added(_)) }

// Starts again with a regular quire.
pub fn Bench.rebind(edit self, sheet_count: Int) {
  @quire = quire.regular(1, sheet_count)
  @pick(@picked)
}

pub fn Bench.can_cut(self) -> Bool { @quire.partner(@picked.leaf) is not none }

pub fn Bench.can_add(self) -> Bool { @quire.sheets.size < max_sheets }

// The leaf that's left alone is picked next, which also keeps a second press from cutting more.
pub fn Bench.cut(edit self) {
  partner = @quire.partner(@picked.leaf) else return
  @quire.cut(@picked.leaf)
  @picked.leaf = if partner > @picked.leaf { partner - 1 } else { partner }
}

pub fn Bench.add(edit self) {
  if not @can_add() { return }
  @quire.add_after(@picked.leaf)
  @picked.leaf += 1
}
