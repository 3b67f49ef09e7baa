// What the drill can ask, and the right answer to each question.
import json { Json }
import ./pages { Direction, Opening, Page, page_in_scan }
import ./quire { Quire }
import ./truth

pub type Skill = joins | facing | gaps

// Every question is about one page, or about the leaf that it's on.
pub table Form   | skill: Skill {
  join           | :joins   // Which leaf shares a sheet with this one?
  join_by_scan   | :joins   // The same, when the leaf is named by a scan's number.
  opening        | :facing  // What faces this page, and on which side?
  facing_scan    | :facing  // Which scan faces this scan?
  faced_when_new | :facing  // What faced it before a leaf was lost or added?
  strip          | :gaps    // Which scan is missing from this run of pictures?
  text_break     | :gaps    // The same, when it's the book that lacks a leaf, and not the run.
  missing_number | :gaps    // Which page belongs in the scan with this number?
  camera         | :gaps    // Which page did the left or the right camera miss?
  loose_sheet    | :gaps    // Which other scans went missing with this leaf's sheet?
}

pub type Answer =
  | leaf(Int)
  | no_leaf
  | opening(Opening)
  | scan(Int)
  | page(Page)
  | lost_leaf
  | both_sides(leaf: Int)
  | nothing_missing

pub Answer is Json

// The seed shuffles the choices, and picks among the wrong ones as variation.stet sets out.
pub data Question { form: Form, quire: Quire, direction: Direction, page: Page, seed: u16 = 0 }
  where can_ask(form, quire, page)

pub Question is Json

pub fn can_ask(form: Form, quire: Quire, page: Page) -> Bool {
  if not quire.has_leaf(page.leaf) { return false }
  is_inside = quire.has_leaf(page.facing().leaf)
  match form {
    :join | :join_by_scan | :loose_sheet => true
    :opening | :facing_scan | :missing_number | :camera => is_inside
    :faced_when_new =>
      is_inside and faced_when_new(quire, page) is some(faced) and faced != :page(page.facing())
    :strip => quire.has_leaf(page.leaf - 1) and quire.has_leaf(page.leaf + 1)
    :text_break =>
      is_inside and page.side == :verso and faced_when_new(quire, page) == Answer.lost_leaf
  }
}

// What touched this page before any leaf was lost or added. It's none if the page wasn't there
// then, or faced another quire.
fn faced_when_new(quire: Quire, page: Page) -> Answer? {
  start = quire.place_of(page.leaf)
  if quire.content(start) == :added_leaf { return none }
  for distance in 1..quire.place_count() {
    place = if page.side == :verso { start + distance } else { start - distance }
    if not (0 <= place < quire.place_count()) { break }
    match quire.content(place) {
      :lost_leaf => return Answer.lost_leaf
      :original_leaf => {
        return Answer.page(Page { leaf: try quire.leaf_at(place), side: page.overleaf().side })
      }
      :added_leaf | :stub => {}
    }
  }

  none
}

pub fn Question.partner(self) -> Int? { @quire.partner(@page.leaf) }

pub fn Question.is_about_sheet(self) -> Bool { @form is :join | :join_by_scan | :loose_sheet }

// The verso, when the book lies open at this question's page.
pub fn Question.earlier_of_opening(self) -> Page {
  if @page.side == :verso { @page } else { @page.facing() }
}

pub fn Question.right_answer(self) -> Answer {
  claim truth.is_true(self, result)

  // Nobody is marked wrong for saying what's true.
  claim every other: Answer { other == result or not truth.is_true(self, other) }

  match @form {
    :join | :join_by_scan => if @partner() is some(leaf) { :leaf(leaf) } else { :no_leaf }
    :opening => :opening(@page.opening(@direction))
    :facing_scan => :scan(@page.facing().scan())
    :faced_when_new => faced_when_new(@quire, @page) else panic("can_ask found what it faced")
    :strip | :missing_number | :camera => :page(@page)
    :text_break => :nothing_missing
    :loose_sheet => if @partner() is some(leaf) { :both_sides(leaf) } else { :nothing_missing }
  }
}

// The pages that a run of pictures ought to have: this leaf's, and those of the leaves beside it.
pub fn Question.full_run(self) -> List<Page> {
  claim every page: Page {
    result.has(page) == (@quire.has_leaf(page.leaf) and (page.leaf - @page.leaf).abs() <= 1)
  }

  claim every i in 1..result.size { result[i].scan() == result[i - 1].scan() + 1 }

  List
    .filled_by(6, i => page_in_scan(2 * @page.leaf - 3 + i))
    .filter(page => @quire.has_leaf(page.leaf))
}

pub fn Question.is_scanned(self, page: Page) -> Bool { @form == :text_break or page != @page }

// Only a question that's about left and right has an answer that depends on the direction.
pub proof fn direction_changes_no_other_answer(question: Question, direction: Direction) {
  require question.form != :opening
  claim Question { ..question, direction }.right_answer() == question.right_answer()
}
