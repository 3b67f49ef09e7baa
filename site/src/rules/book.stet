// A real book: its quires, numbered straight through, and the scans of covers around its pages.
// Nothing here knows which way it's read, so that can't change a join or a number.
import ./quire { Join, Quire, max_leaves }
import ./truth

pub const max_covers = 20

// How many scans of covers and flyleaves there are at one end.
pub type CoverCount = Int where 0 <= it <= max_covers

pub type Book {
  pub readonly before: CoverCount,
  pub readonly after: CoverCount,
  pub readonly quires: List<Quire> = [],
  pub readonly leaf_count: Int = 0,
}
  claim 0 <= @leaf_count <= max_leaves
  // The surviving leaves are numbered from 1 without gaps, and no two quires share a number.
  claim every leaf: Int {
    (any quire in @quires { quire.has_leaf(leaf) }) == (1 <= leaf <= @leaf_count)
  }
  claim every later in 0..@quires.size {
    every earlier in 0..later { @quires[earlier].last_leaf() < @quires[later].first_leaf }
  }

pub fn Book.new(before: CoverCount, after: CoverCount) -> Book { Book { before, after } }

// Binds a quire on at the end, and numbers its leaves. Returns false if that makes too many.
pub fn Book.add(edit self, unnumbered: Quire) -> Bool {
  claim result == (old @leaf_count + unnumbered.leaf_count() <= 999)
  claim if result {
    @quires == old @quires + [Quire { ..unnumbered, first_leaf: old @leaf_count + 1 }]
  } else {
    identical(self, old self)
  }

  if unnumbered.leaf_count() > max_leaves - @leaf_count { return false }
  next = Quire { ..unnumbered, first_leaf: @leaf_count + 1 }
  prove every earlier in @quires { earlier.has_leaf(earlier.last_leaf()) }
  @leaf_count += next.leaf_count()
  @quires.push(next)
  true
}

pub spec fn Book.is_regular(self) -> Bool {
  every quire in @quires { quire.is_regular() }
}

pub fn Book.has_leaf(self, leaf: Int) -> Bool { 1 <= leaf <= @leaf_count }

// Quires are counted from 1, as people count them.
pub fn Book.quire_number(self, leaf: Int) -> Int {
  require @has_leaf(leaf)
  claim @quires[result - 1].has_leaf(leaf)

  1 + (@quires.find_last_where(quire => quire.first_leaf <= leaf) else panic("leaf 1 starts one"))
}

pub fn Book.quire_of(self, leaf: Int) -> Quire {
  require @has_leaf(leaf)

  @quires[@quire_number(leaf) - 1]
}

pub fn Book.join(self, leaf: Int) -> Join {
  require @has_leaf(leaf)
  claim every own in @quires {
    not own.has_leaf(leaf) or match result {
      :partner(other) => truth.share_a_sheet(own, leaf, other)
      :partner_lost => own.sheets[own.sheet_of(leaf)] is :lost(_)
      :added => own.sheets[own.sheet_of(leaf)] is :added(_)
    }
  }

  @quire_of(leaf).join(leaf)
}

// A sheet's two leaves name each other, so no third leaf can name either.
pub proof fn partners_are_pairs(book: Book, leaf: Int) {
  require book.has_leaf(leaf)
  claim if book.join(leaf) is :partner(other) {
    other != leaf and book.has_leaf(other) and book.join(other) == :partner(leaf)
  }
}

// If a leaf lies between the two leaves of a sheet, so does its partner, anywhere in the book.
pub proof fn no_sheets_cross(book: Book, outer: Int, inner: Int) {
  require book.has_leaf(outer) and book.has_leaf(inner)
  claim if book.join(outer) is :partner(end)
      and outer < inner < end
      and book.join(inner) is :partner(other) {
    outer < other < end
  }
}
