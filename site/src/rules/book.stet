// A real book: its quires, numbered straight through, and the scans of covers around its pages.
// Nothing here knows which way it's read, so that can't change a join or a number.
import ./quire { Quire, max_leaves }

pub const max_covers = 20

// How many scans of covers and flyleaves there are at one end.
pub type CoverCount = Int where 0 <= it <= max_covers

pub type Book {
  pub readonly before: CoverCount,
  pub readonly after: CoverCount,
  pub readonly quires: List<Quire> = [],
  pub readonly leaf_count: Int = 0,
}
  claim 0 <= @leaf_count <= max_leaves
  // The surviving leaves are numbered from 1 without gaps, and no two quires share a number.
  claim every leaf: Int {
    (any quire in @quires { quire.has_leaf(leaf) }) == (1 <= leaf <= @leaf_count)
  }
  claim every later in 0..@quires.size {
    every earlier in 0..later { @quires[earlier].last_leaf() < @quires[later].first_leaf }
  }

// Whether a leaf shares its sheet, and if it doesn't, why not.
pub type Join = partner(Int) | partner_lost | added

pub fn Book.new(before: CoverCount, after: CoverCount) -> Book { Book { before, after } }

// Binds a quire on at the end, and numbers its leaves. Returns false if that makes too many.
pub fn Book.add(edit self, unnumbered: Quire) -> Bool {
  if unnumbered.leaf_count() > max_leaves - @leaf_count { return false }
  next = Quire { ..unnumbered, first_leaf: @leaf_count + 1 }
  @leaf_count += next.leaf_count()
  @quires.push(next)
  true
}

pub fn Book.has_leaf(self, leaf: Int) -> Bool { 1 <= leaf <= @leaf_count }

// Quires are counted from 1, as people count them.
pub fn Book.quire_number(self, leaf: Int) -> Int {
  require @has_leaf(leaf)
  claim @quires[result - 1].has_leaf(leaf)

  1 + (@quires.find_last_where(quire => quire.first_leaf <= leaf) else panic("leaf 1 starts one"))
}

pub fn Book.quire_of(self, leaf: Int) -> Quire {
  require @has_leaf(leaf)

  @quires[@quire_number(leaf) - 1]
}

pub fn Book.join(self, leaf: Int) -> Join {
  require @has_leaf(leaf)

  quire = @quire_of(leaf)
  if quire.partner(leaf) is some(other) { return :partner(other) }
  if quire.content(quire.place_of(leaf)) == :added_leaf { :added } else { :partner_lost }
}
