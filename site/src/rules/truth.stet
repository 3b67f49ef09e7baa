// What's true of the book that a question describes, said without the code that works out answers.
// The answer key is proved against this, so it mustn't call `partner`, `facing` or `opening`.
import ./pages { Direction, Hand, Page, Side }
import ./question { Answer, Question }
import ./quire { Quire }

// Whether this is a true answer to what the learner is asked.
pub spec fn is_true(question: Question, answer: Answer) -> Bool {
  (quire, page) = (question.quire, question.page)
  match (question.form, answer) {
    (:join | :join_by_scan, :leaf(other)) => share_a_sheet(quire, page.leaf, other)
    (:join | :join_by_scan, :no_leaf) => stands_alone(quire, page.leaf)
    (:loose_sheet, :both_sides(other)) => share_a_sheet(quire, page.leaf, other)
    (:loose_sheet, :nothing_missing) => stands_alone(quire, page.leaf)
    (:opening, :opening(pair)) => (pair.left == page or pair.right == page)
      and match question.direction {
        :right_to_left => is_followed_by(pair.right, pair.left)
        :left_to_right => is_followed_by(pair.left, pair.right)
      }
    (:facing_scan, :scan(scan)) =>
      (scan - scan_of(page)).abs() == 1 and not is_scan_of_leaf(scan, page.leaf)
    (:faced_when_new, :page(other)) => quire.has_leaf(other.leaf)
      and other.side != page.side
      and lay_against(quire, page, quire.place_of(other.leaf))
    (:faced_when_new, :lost_leaf) => any place in 0..quire.place_count() {
      quire.content(place) == :lost_leaf and lay_against(quire, page, place)
    }
    (:strip | :text_break, :page(other)) =>
      question.full_run().has(other) and not question.is_scanned(other)
    (:strip | :text_break, :nothing_missing) => every other in question.full_run() {
      question.is_scanned(other)
    }
    (:missing_number, :page(other)) => scan_of(other) == page.scan()
    (:camera, :page(other)) => is_seen_after(other, question.earlier_of_opening().leaf)
      and hand_of(other, question.direction) == pages.hand(page.side, question.direction)
    else => false
  }
}

pub spec fn share_a_sheet(quire: Quire, leaf: Int, other: Int) -> Bool {
  quire.has_leaf(leaf)
    and quire.has_leaf(other)
    and other != leaf
    and quire.sheet_of(other) == quire.sheet_of(leaf)
}

pub spec fn stands_alone(quire: Quire, leaf: Int) -> Bool {
  every other in quire.first_leaf..=quire.last_leaf() { not share_a_sheet(quire, leaf, other) }
}

// Each earlier leaf took two scans, and a recto is shot before its verso.
pub spec fn scan_of(page: Page) -> Int {
  2 * (page.leaf - 1) + (if page.side == :recto { 1 } else { 2 })
}

pub spec fn is_scan_of_leaf(scan: Int, leaf: Int) -> Bool { 2 * (leaf - 1) < scan <= 2 * leaf }

// The back of one leaf, and the front of the next.
spec fn is_followed_by(earlier: Page, later: Page) -> Bool {
  earlier.side == :verso and later.side == :recto and later.leaf == earlier.leaf + 1
}

// Whether this page shows when the book lies open just after that leaf.
spec fn is_seen_after(page: Page, leaf: Int) -> Bool {
  page.leaf == if page.side == :verso { leaf } else { leaf + 1 }
}

// The verso is read first in an opening, so it's on the side where a line begins.
pub spec fn hand_of(page: Page, direction: Direction) -> Hand {
  if (page.side == :verso) == (direction == :right_to_left) { :right } else { :left }
}

// Whether this page touched the leaf in that place, when the book was new.
pub spec fn lay_against(quire: Quire, page: Page, place: Int) -> Bool {
  own = quire.place_of(page.leaf)
  (first, last) = if page.side == :verso { (own, place) } else { (place, own) }
  first < last
    and was_bound_in(quire, first)
    and was_bound_in(quire, last)
    and every between in first + 1..last { not was_bound_in(quire, between) }
}

pub spec fn was_bound_in(quire: Quire, place: Int) -> Bool {
  quire.content(place) is :original_leaf | :lost_leaf
}
