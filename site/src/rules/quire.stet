// A quire is a bundle of folded sheets, one inside another.
//
// Going through it in reading order, you pass the first half of each sheet on the way in, and the
// second halves on the way out. Each of those halves is a *place*, counted from 0. Most places hold
// a leaf, and the leaves that are there today are numbered without gaps, as a librarian would
// pencil them. Nothing here knows which way the book is read.
import json { Json }

part proofs/quire

// These limits are what the drawings have room for.
pub const max_sheets = 8
pub const max_leaves = 999
pub type FirstLeaf = Int where 1 <= it <= max_leaves

pub type Half = first | second

// `lost` names the half that was cut away. `added` names the half where a single leaf was put in
// later, which is held by a stub that shows in the other half. A sheet that's `gone` has lost both
// of its leaves.
pub type Sheet = intact | lost(Half) | added(Half) | gone

pub type Content = original_leaf | added_leaf | lost_leaf | stub

// Whether a leaf shares its sheet, and if it doesn't, why not.
pub type Join = partner(Int) | partner_lost | added

// A leaf that was lost after the surviving leaf with this number, or one that was added.
pub type Alteration = lost(after: Int) | added(leaf: Int)

// The outermost sheet comes first. There's always a leaf to carry the first number.
pub data Quire { first_leaf: FirstLeaf, sheets: List<Sheet> }
  where 1 <= sheets.size <= max_sheets and sheets.any(sheet => sheet != :gone)

pub Quire is Json

pub fn regular(first_leaf: FirstLeaf, sheet_count: Int) -> Quire {
  require 1 <= sheet_count <= max_sheets
  claim result.is_regular() and result.sheets.size == sheet_count
  claim result.first_leaf == first_leaf

  Quire { first_leaf, sheets: List.filled(sheet_count, Sheet.intact) }
}

pub fn Quire.is_regular(self) -> Bool { @sheets.all(sheet => sheet == :intact) }

pub fn Quire.place_count(self) -> Int { 2 * @sheets.size }

// The place on the other side of the same fold.
pub fn Quire.across(self, place: Int) -> Int { @place_count() - 1 - place }

// How many sheets lie outside the one that has this place.
pub fn Quire.depth(self, place: Int) -> Int { min(place, @across(place)) }

pub fn Quire.half(self, place: Int) -> Half {
  if place < @sheets.size { :first } else { :second }
}

pub fn Quire.content(self, place: Int) -> Content {
  match @sheets[@depth(place)] {
    :intact => :original_leaf
    :lost(half) => if half == @half(place) { :lost_leaf } else { :original_leaf }
    :added(half) => if half == @half(place) { :added_leaf } else { :stub }
    :gone => :lost_leaf
  }
}

pub fn Quire.holds_leaf(self, place: Int) -> Bool {
  @content(place) is :original_leaf | :added_leaf
}

// How many of the places before this one hold a leaf.
spec fn Quire.leaves_before(self, place: Int) -> Int {
  if place <= 0 or place > @place_count() { return 0 }
  @leaves_before(place - 1) + (if @holds_leaf(place - 1) { 1 } else { 0 })
}

// The place of each leaf, in reading order.
fn Quire.leaf_places(self) -> List<Int> {
  claim every place in result { 0 <= place < @place_count() and @holds_leaf(place) }
  claim every place in 0..@place_count() { result.has(place) == @holds_leaf(place) }
  claim every later in 0..result.size {
    every earlier in 0..later { result[earlier] < result[later] }
  }

  claim result.size <= @place_count() and result.size == @leaves_before(@place_count())
  claim every i, place in result { @leaves_before(place) == i }
  claim if @is_regular() {
    result.size == @place_count() and every i, place in result { place == i }
  }

  var places = List<Int>()
  for place in 0..@place_count() {
    if @holds_leaf(place) { places.push(place) }
  }

  places
}

pub fn Quire.leaf_count(self) -> Int { @leaf_places().size }

pub fn Quire.last_leaf(self) -> Int { @first_leaf + @leaf_count() - 1 }

pub fn Quire.has_leaf(self, leaf: Int) -> Bool { @first_leaf <= leaf <= @last_leaf() }

pub fn Quire.leaves(self) -> List<Int> { List.filled_by(@leaf_count(), i => @first_leaf + i) }

pub fn Quire.place_of(self, leaf: Int) -> Int {
  require @has_leaf(leaf)

  @leaf_places()[leaf - @first_leaf]
}

pub fn Quire.leaf_at(self, place: Int) -> Int? {
  @leaf_places().find(place).map(index => @first_leaf + index)
}

// The depth of the sheet that a leaf belongs to.
pub fn Quire.sheet_of(self, leaf: Int) -> Int {
  require @has_leaf(leaf)

  @depth(@place_of(leaf))
}

// The leaf that shares a sheet with this one, if there is one.
pub fn Quire.partner(self, leaf: Int) -> Int? {
  require @has_leaf(leaf)

  @leaf_at(@across(@place_of(leaf)))
}

pub fn Quire.join(self, leaf: Int) -> Join {
  require @has_leaf(leaf)

  if @partner(leaf) is some(other) { return :partner(other) }
  if @content(@place_of(leaf)) == :added_leaf { :added } else { :partner_lost }
}

// The leaf that would be this one's partner, if the quire were regular.
pub fn Quire.mirror_leaf(self, leaf: Int) -> Int { @first_leaf + @last_leaf() - leaf }

// This leaf, and then its partner if it has one.
pub fn Quire.with_partner(self, leaf: Int) -> List<Int> {
  require @has_leaf(leaf)

  if @partner(leaf) is some(other) { [leaf, other] } else { [leaf] }
}

// Each lost or added leaf, in reading order. A loss at the very start comes after the last leaf of
// the quire before, or after 0.
pub fn Quire.alterations(self) -> List<Alteration> {
  var found = List<Alteration>(), passed = @first_leaf - 1
  for place in 0..@place_count() {
    match @content(place) {
      :original_leaf => passed += 1
      :added_leaf => {
        passed += 1
        found.push(:added(passed))
      }
      :lost_leaf => found.push(:lost(passed))
      :stub => {}
    }
  }

  found
}

pub spec fn Quire.lost_count(self) -> Int {
  @sheets.count(sheet => sheet is :lost(_)) + 2 * @sheets.count(sheet => sheet == :gone)
}

pub spec fn Quire.added_count(self) -> Int { @sheets.count(sheet => sheet is :added(_)) }

// Only a leaf with a partner can be cut, so that something is always left of its sheet.
pub fn Quire.cut(edit self, leaf: Int) {
  require @has_leaf(leaf) and @partner(leaf) is not none
  spec was = old self
  claim @first_leaf == was.first_leaf and @leaf_count() == was.leaf_count() - 1
  claim @sheets.size == was.sheets.size and @content(was.place_of(leaf)) == :lost_leaf
  claim @lost_count() == was.lost_count() + 1 and @added_count() == was.added_count()
  claim parts_only(was, self, leaf)

  place = @place_of(leaf)
  @sheets[@depth(place)] = :lost(@half(place))
  proof pairs_after_cut(was, self, leaf)
}

// The cut leaf's partner is left alone, and every other leaf has the partner that it had.
spec fn parts_only(was: Quire, now: Quire, cut: Int) -> Bool {
  every leaf in was.first_leaf..=was.last_leaf() {
    leaf == cut
      or now.partner(after_cut(cut, leaf)) == match was.partner(leaf) {
        some(partner) if partner != cut => some(after_cut(cut, partner))
        else => none
      }
  }
}

// A leaf's new number, once another has been cut.
spec fn after_cut(cut: Int, leaf: Int) -> Int {
  if leaf > cut { leaf - 1 } else { leaf }
}

pub fn Quire.add_after(edit self, leaf: Int) {
  require @has_leaf(leaf) and @sheets.size < max_sheets
  spec was = old self
  claim @first_leaf == was.first_leaf and @leaf_count() == was.leaf_count() + 1
  claim @content(@place_of(leaf + 1)) == :added_leaf and @partner(leaf + 1) is none
  claim @lost_count() == was.lost_count() and @added_count() == was.added_count() + 1
  claim parts_none(was, self, leaf)

  place = @place_of(leaf)
  match @half(place) {
    :first => @sheets.insert(@depth(place) + 1, :added(:first))
    :second => @sheets.insert(@depth(place), :added(:second))
  }

  proof pairs_after_addition(was, self, leaf, was.depth(place) + Int(was.half(place) == :first))
}

// Every leaf that was there has the partner that it had, or still has none.
spec fn parts_none(was: Quire, now: Quire, before: Int) -> Bool {
  every leaf in was.first_leaf..=was.last_leaf() {
    now.partner(after_addition(before, leaf))
      == was.partner(leaf).map(partner => after_addition(before, partner))
  }
}

// A leaf's new number, once another has been put in after the leaf `before`.
spec fn after_addition(before: Int, leaf: Int) -> Int {
  if leaf > before { leaf + 1 } else { leaf }
}

// Each leaf takes the next number, and a lost leaf or a stub takes none.
pub proof fn numbered_without_gaps(quire: Quire, place: Int) {
  require 0 <= place < quire.place_count()
  claim (quire.leaf_at(place) is none) == (quire.content(place) is :lost_leaf | :stub)
  claim if quire.leaf_at(place) is some(leaf) {
    leaf == quire.first_leaf + quire.leaves_before(place) and quire.place_of(leaf) == place
  }
}

// An intact sheet has two different leaves, which are each other's partners, and no third.
pub proof fn intact_sheet_has_two_leaves(quire: Quire, depth: Int) {
  require 0 <= depth < quire.sheets.size and quire.sheets[depth] == :intact
  claim quire.leaf_at(depth) is some(a)
    and quire.leaf_at(quire.across(depth)) is some(b)
    and a < b
    and quire.partner(a) == b
    and quire.partner(b) == a
    and every leaf in quire.first_leaf..=quire.last_leaf() {
      (quire.sheet_of(leaf) == depth) == (leaf == a or leaf == b)
    }
}

// A leaf stands alone just when it was added, or when the other half of its sheet was lost.
pub proof fn partners_share_a_sheet(quire: Quire, leaf: Int) {
  require quire.has_leaf(leaf)
  claim (quire.partner(leaf) is none) == (quire.sheets[quire.sheet_of(leaf)] != :intact)
  claim if quire.partner(leaf) is some(other) {
    other != leaf
      and quire.has_leaf(other)
      and quire.partner(other) == leaf
      and quire.sheet_of(other) == quire.sheet_of(leaf)
  }
}

// If a leaf lies between the two leaves of a sheet, so does its partner.
pub proof fn sheets_never_cross(quire: Quire, outer: Int, inner: Int) {
  require quire.has_leaf(outer) and quire.has_leaf(inner)
  claim if quire.partner(outer) is some(end)
      and outer < inner < end
      and quire.partner(inner) is some(other) {
    outer < other < end
  }
}

// This is the shortcut that the drill teaches.
pub proof fn regular_partners_have_one_sum(quire: Quire, leaf: Int) {
  require quire.is_regular() and quire.has_leaf(leaf)
  claim quire.leaf_count() == 2 * quire.sheets.size
  claim quire.partner(leaf) == quire.first_leaf + quire.last_leaf() - leaf
}
