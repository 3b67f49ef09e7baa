// Finds the slip behind a wrong answer, by working out what each common slip would have given.
import ./pages { Opening, Page, Side, page_in_scan, recto, verso }
import ./question { Answer, Question }
import ./quire { Quire }
import ./slips
import ./variation { turns_own_leaf }

pub type Slip = pages_for_leaves | wrong_side | overlooked_change

// A tempting answer, and the slips that lead to it.
data Lure { answer: Answer, slips: List<Slip> }

pub fn slips_in(question: Question, answer: Answer) -> List<Slip> {
  // Nobody is blamed for being right.
  claim if answer == question.right_answer() { result.is_empty() }

  if answer == question.right_answer() { return [] }
  lures(question).first_where(lure => lure.answer == answer)?.slips else []
}

// Nobody is told of a slip that doesn't lead to their answer, whichever page offered it.
pub proof fn blames_no_other_slip(question: Question, answer: Answer, slip: Slip) {
  require answer != question.right_answer()
  claim if slips_in(question, answer).has(slip) { slips.explains(slip, question, answer) }

  if question.quire.is_regular() {
    quire.regular_partners_have_one_sum(question.quire, question.page.leaf)
  }
}

// Nobody is told of a change to a quire that has had none, or that they took the wrong side when
// they weren't asked about left and right.
pub proof fn blames_only_what_was_asked(question: Question, answer: Answer) {
  claim if question.quire.is_regular() { not slips_in(question, answer).has(:overlooked_change) }
  claim question.form is :opening | :camera or not slips_in(question, answer).has(:wrong_side)
}

// The leaf whose two sides this answer mixes up. In a question that gives a scan's number and asks
// for a leaf or a page, the mix-up is over that number instead.
pub fn confused_leaf(question: Question, answer: Answer) -> Int? {
  claim (result is not none)
    == (slips_in(question, answer).has(:pages_for_leaves)
      and question.form is not :join_by_scan | :missing_number)

  // Nobody is taught about a leaf that they didn't pick, or one that they got right.
  claim if result is some(leaf) {
    (any side: Side { names(answer, Page { leaf, side }) }) and any side: Side {
      names(answer, Page { leaf, side }) != names(question.right_answer(), Page { leaf, side })
    }
  }

  if question.form is :join_by_scan | :missing_number { return none }
  if not slips_in(question, answer).has(:pages_for_leaves) { return none }
  match answer {
    :opening(pair) => if pair.left == question.page { pair.right.leaf } else { pair.left.leaf }
    :page(page) => page.leaf
    :scan(scan) => page_in_scan(scan).leaf
    :leaf(leaf) | :both_sides(leaf) => leaf
    :no_leaf | :lost_leaf | :nothing_missing => none
  }
}

// Whether this page is part of what the answer says.
spec fn names(answer: Answer, page: Page) -> Bool {
  match answer {
    :page(named) => page == named
    :scan(scan) => page.scan() == scan
    :opening(pair) => page == pair.left or page == pair.right
    :leaf(leaf) | :both_sides(leaf) => page.leaf == leaf
    :no_leaf | :lost_leaf | :nothing_missing => false
  }
}

// What each slip leads to, whether or not it's offered, since a saved answer may have been offered
// by an earlier version of the page. One may repeat another, or turn out to be the right answer.
fn lures(question: Question) -> List<Lure> {
  page = question.page
  match question.form {
    :join => [pages_lure(:page(verso(page.leaf)))] + mirror_lures(question)
    :join_by_scan =>
      [pages_lure(:leaf(scan_taken_for_leaf(question.quire, page)))] + mirror_lures(question)
    :opening => opening_lures(question)
    :facing_scan => [pages_lure(:scan(page.overleaf().scan()))]
    :faced_when_new => [change_lure(:page(page.facing())), pages_lure(:page(page.overleaf()))]
    :strip => [pages_lure(:both_sides(page.leaf))]
    :text_break => [
      change_lure(:page(page)),
      change_lure(:page(page.overleaf())),
      change_lure(:page(page.facing())),
      change_lure(:both_sides(page.leaf)),
      change_lure(:both_sides(page.leaf + 1)),
    ]
    :missing_number => [
      pages_lure(:page(numbered_as_scan(page))),
      pages_lure(:both_sides(page.leaf)),
    ]
    :camera => [
      side_lure(:page(page.facing())),
      side_lure(:page(page.overleaf())),
      pages_lure(:both_sides(page.leaf)),
    ]
    :loose_sheet => match question.partner() {
      some(partner) => [pages_lure(:page(recto(partner)))] + mirror_lures(question)
      none => mirror_lures(question)
    }
  }
}

fn pages_lure(answer: Answer) -> Lure { Lure { answer, slips: [:pages_for_leaves] } }

fn side_lure(answer: Answer) -> Lure { Lure { answer, slips: [:wrong_side] } }

fn change_lure(answer: Answer) -> Lure { Lure { answer, slips: [:overlooked_change] } }

fn mirror_lures(question: Question) -> List<Lure> {
  mirror = question.quire.mirror_leaf(question.page.leaf)
  if question.quire.is_regular() or mirror == question.page.leaf { return [] }
  [change_lure(if question.form == :loose_sheet { :both_sides(mirror) } else { :leaf(mirror) })]
}

fn opening_lures(question: Question) -> List<Lure> {
  mistaken = mistaken_opening(question)
  [
    side_lure(:opening(question.page.opening(question.direction).mirrored())),
    pages_lure(:opening(mistaken)),
    Lure { answer: :opening(mistaken.mirrored()), slips: [:pages_for_leaves, :wrong_side] },
  ]
}

// The page lies where it should, but across from it is the wrong side of one of the two leaves.
pub fn mistaken_opening(question: Question) -> Opening {
  page = question.page
  actual = page.opening(question.direction)
  impostor = if turns_own_leaf(question) { page.overleaf() } else { page.facing().overleaf() }
  if actual.left == page {
    Opening { ..actual, right: impostor }
  } else {
    Opening { ..actual, left: impostor }
  }
}

// Someone who reads a scan's number as a leaf's looks for the same side of that leaf.
pub fn numbered_as_scan(page: Page) -> Page { Page { ..page, leaf: page.scan() } }

// Someone who reads a scan's number as a leaf's looks for that leaf's partner. If the quire has no
// such leaf, they count in from its last scan.
pub fn scan_taken_for_leaf(quire: Quire, page: Page) -> Int {
  scan = page.scan()
  if quire.has_leaf(scan) and quire.partner(scan) is some(partner) { return partner }
  recto(quire.first_leaf).scan() + verso(quire.last_leaf()).scan() - scan
}
