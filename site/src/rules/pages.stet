// The two sides of a leaf, how they're numbered as scans, and where they lie in an open book.
import json { Json }

pub type Side = recto | verso
pub type Direction = right_to_left | left_to_right

// The reader's left or right, when the book lies open.
pub type Hand = left | right

pub data Page { leaf: Int, side: Side }
pub Page is Json

// The two pages that are seen together.
pub data Opening { left: Page, right: Page }
pub Opening is Json

pub fn recto(leaf: Int) -> Page { Page { leaf, side: :recto } }

pub fn verso(leaf: Int) -> Page { Page { leaf, side: :verso } }

pub fn Direction.opposite(self) -> Direction {
  if self == :right_to_left { :left_to_right } else { :right_to_left }
}

// Each page gets one scan, and 1r is scan 1.
pub fn Page.scan(self) -> Int {
  if @side == :recto { 2 * @leaf - 1 } else { 2 * @leaf }
}

pub fn page_in_scan(scan: Int) -> Page {
  claim result.scan() == scan

  if scan % 2 == 0 { verso(scan / 2) } else { recto((scan + 1) / 2) }
}

// The other side of the same leaf.
pub fn Page.overleaf(self) -> Page {
  if @side == :recto { verso(@leaf) } else { recto(@leaf) }
}

// The page that touches this one when the book is shut.
pub fn Page.facing(self) -> Page {
  if @side == :recto { verso(@leaf - 1) } else { recto(@leaf + 1) }
}

// A recto is read first, so it lies on the side that hasn't been turned yet.
pub table hand(side: Side, direction: Direction) -> Hand {
  :recto | :right_to_left => :left
  :verso | :right_to_left => :right
  :recto | :left_to_right => :right
  :verso | :left_to_right => :left
}

// What a reader sees when the book is open at this page.
pub fn Page.opening(self, direction: Direction) -> Opening {
  claim (result.left == self and result.right == @facing())
    or (result.right == self and result.left == @facing())

  // The eye meets the earlier page first.
  claim match direction {
    :right_to_left => result.right.scan() + 1 == result.left.scan()
    :left_to_right => result.left.scan() + 1 == result.right.scan()
  }

  match hand(@side, direction) {
    :left => Opening { left: self, right: @facing() }
    :right => Opening { left: @facing(), right: self }
  }
}

pub fn Opening.mirrored(self) -> Opening { Opening { left: @right, right: @left } }

pub proof fn a_leaf_has_two_sides(page: Page, other: Page) {
  claim page.overleaf() != page and page.overleaf().leaf == page.leaf
  claim (other.leaf == page.leaf) == (other == page or other == page.overleaf())
  claim (other.scan() == page.scan()) == (other == page)
}

// Facing pages are on different leaves, and no scan comes between them.
pub proof fn pages_face_each_other(page: Page) {
  claim page.facing().facing() == page and page.facing().leaf != page.leaf
  claim (page.facing().scan() - page.scan()).abs() == 1
}
