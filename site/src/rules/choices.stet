// The answers that a question offers. The wrong ones are what a learner would reach by a common
// slip, so the one that's picked says what went wrong.
import random
import ./pages { Opening, Page, Side, page_in_scan, recto, verso }
import ./question { Answer, Question }
import ./quire
import ./slips

const choice_count = 4

pub type Slip = pages_for_leaves | wrong_side | overlooked_change

// A tempting answer, and the slips that lead to it. A plain miscount has none.
data Lure { answer: Answer, slips: List<Slip> = [] }

pub fn choices(question: Question) -> List<Answer> {
  claim result.has(question.right_answer()) and result.size <= choice_count
  claim every answer in result { result.count(other => other == answer) == 1 }
  claim every answer in result {
    answer == question.right_answer() or is_lure(question, answer)
  }

  var offered: List<Answer> = [question.right_answer()]
  for lure in lures(question) {
    if offered.size < choice_count and not offered.has(lure.answer) { offered.push(lure.answer) }
  }

  var rng = random.new(question.seed)
  rng.shuffle(edit offered)
  offered
}

// The choices to show once there's an answer. One that was saved by an earlier version of the page
// may no longer be offered, and then it takes a wrong choice's place.
pub fn choices_with(question: Question, given: Answer) -> List<Answer> {
  claim result.has(given) and result.has(question.right_answer())
  claim if choices(question).has(given) { result == choices(question) }

  var shown = choices(question)
  if shown.has(given) { return shown }
  match shown.find_where(answer => answer != question.right_answer()) {
    some(wrong) => shown[wrong] = given
    none => shown.push(given)
  }

  shown
}

pub fn slips_in(question: Question, answer: Answer) -> List<Slip> {
  // Nobody is blamed for being right.
  claim if answer == question.right_answer() { result.is_empty() }

  if answer == question.right_answer() { return [] }
  lures(question).first_where(lure => lure.answer == answer)?.slips else []
}

spec fn is_lure(question: Question, answer: Answer) -> Bool {
  any lure in lures(question) { lure.answer == answer }
}

// A wrong choice is put down to a slip just if that slip leads to it.
pub proof fn finds_the_slips(question: Question, answer: Answer, slip: Slip) {
  require choices(question).has(answer) and answer != question.right_answer()
  claim slips_in(question, answer).has(slip) == slips.explains(slip, question, answer)

  if question.quire.is_regular() {
    quire.regular_partners_have_one_sum(question.quire, question.page.leaf)
  }

  if question.form is :join | :join_by_scan {
    prove answer == lures(question)[0].answer or answer is :leaf(_) | :no_leaf
    prove slips.explains(:pages_for_leaves, question, answer)
      == (answer == lures(question)[0].answer)
    prove if slips.explains(:overlooked_change, question, answer) { is_misled_by_mirror(question) }
    prove if slips.explains(:overlooked_change, question, answer) {
      lures(question)[1] == change_lure(answer)
    }
  }
}

// Nobody is told of a change to a quire that has had none, or that they took the wrong side when
// they weren't asked about left and right.
pub proof fn blames_only_what_was_asked(question: Question, answer: Answer) {
  claim if question.quire.is_regular() { not slips_in(question, answer).has(:overlooked_change) }
  claim question.form is :opening | :camera or not slips_in(question, answer).has(:wrong_side)
}

// The leaf whose two sides this answer mixes up. In a question that gives a scan's number and asks
// for a leaf or a page, the mix-up is over that number instead.
pub fn confused_leaf(question: Question, answer: Answer) -> Int? {
  claim (result is not none)
    == (slips_in(question, answer).has(:pages_for_leaves)
      and question.form is not :join_by_scan | :missing_number)

  // Nobody is taught about a leaf that they didn't pick, or one that they got right.
  claim if result is some(leaf) {
    (any side: Side { names(answer, Page { leaf, side }) }) and any side: Side {
      names(answer, Page { leaf, side }) != names(question.right_answer(), Page { leaf, side })
    }
  }

  if question.form is :join_by_scan | :missing_number { return none }
  if not slips_in(question, answer).has(:pages_for_leaves) { return none }
  match answer {
    :opening(pair) => if pair.left == question.page { pair.right.leaf } else { pair.left.leaf }
    :page(page) => page.leaf
    :scan(scan) => page_in_scan(scan).leaf
    :leaf(leaf) | :both_sides(leaf) => leaf
    :no_leaf | :lost_leaf | :nothing_missing => none
  }
}

// Whether this page is part of what the answer says.
spec fn names(answer: Answer, page: Page) -> Bool {
  match answer {
    :page(named) => page == named
    :scan(scan) => page.scan() == scan
    :opening(pair) => page == pair.left or page == pair.right
    :leaf(leaf) | :both_sides(leaf) => page.leaf == leaf
    :no_leaf | :lost_leaf | :nothing_missing => false
  }
}

// A slip sometimes lands on the right answer by luck, and then the question can't show it up.
pub fn can_catch(question: Question, slip: Slip) -> Bool {
  choices(question).any(answer => slips_in(question, answer).has(slip))
}

// The most telling come first. One may repeat another, or turn out to be the right answer.
fn lures(question: Question) -> List<Lure> {
  page = question.page
  match question.form {
    :join => [pages_lure(:page(verso(page.leaf)))] + partner_lures(question)
    :join_by_scan => [pages_lure(:leaf(scan_taken_for_leaf(question)))] + partner_lures(question)
    :opening => opening_lures(question)
    :facing_scan => [pages_lure(:scan(page.overleaf().scan()))] + nearby_scans(page.scan())
    :faced_when_new => [
      change_lure(:page(page.facing())),
      pages_lure(:page(page.overleaf())),
      Lure { answer: :lost_leaf },
      Lure { answer: :page(page.facing().overleaf()) },
    ]
    :strip => [
      pages_lure(:both_sides(page.leaf)),
      Lure { answer: :page(page.facing()) },
      Lure { answer: :nothing_missing },
    ]
    :text_break => [
      change_lure(:both_sides(page.leaf + 1)),
      change_lure(:page(page.facing())),
      change_lure(:page(page)),
    ]
    :missing_number => [
      pages_lure(:page(Page { ..page, leaf: page.scan() })),
      pages_lure(:both_sides(page.leaf)),
      Lure { answer: :page(page.overleaf()) },
    ]
    :camera => [
      side_lure(:page(page.facing())),
      side_lure(:page(page.overleaf())),
      pages_lure(:both_sides(page.leaf)),
    ]
    :loose_sheet => loose_sheet_lures(question)
  }
}

fn pages_lure(answer: Answer) -> Lure { Lure { answer, slips: [:pages_for_leaves] } }

fn side_lure(answer: Answer) -> Lure { Lure { answer, slips: [:wrong_side] } }

fn change_lure(answer: Answer) -> Lure { Lure { answer, slips: [:overlooked_change] } }

// Someone who reads a scan's number as a leaf's looks for that leaf's partner. If the quire has no
// such leaf, they count in from its last scan.
fn scan_taken_for_leaf(question: Question) -> Int {
  (quire, scan) = (question.quire, question.page.scan())
  if quire.has_leaf(scan) and quire.partner(scan) is some(partner) { return partner }
  recto(quire.first_leaf).scan() + verso(quire.last_leaf()).scan() - scan
}

// What the partner would be if the quire were regular.
fn mirror_leaf(question: Question) -> Int {
  question.quire.first_leaf + question.quire.last_leaf() - question.page.leaf
}

// The quire's other leaves, starting with those that a miscount of one would give.
fn near_misses(question: Question) -> List<Int> {
  target = question.partner() else mirror_leaf(question)
  question.quire.leaves()
    .filter(leaf => leaf != question.page.leaf)
    .sorted_by(leaf => (leaf - target).abs())
}

fn is_misled_by_mirror(question: Question) -> Bool {
  not question.quire.is_regular() and mirror_leaf(question) != question.page.leaf
}

fn partner_lures(question: Question) -> List<Lure> {
  claim every lure in result { lure.answer is :leaf(_) | :no_leaf }
  claim if is_misled_by_mirror(question) {
    result.size > 0 and result[0] == change_lure(:leaf(mirror_leaf(question)))
  }

  claim every i, lure in result {
    lure.slips.is_empty() or (i == 0 and is_misled_by_mirror(question))
  }

  var found = List<Lure>()
  if is_misled_by_mirror(question) { found.push(change_lure(:leaf(mirror_leaf(question)))) }
  nearby = near_misses(question).map(leaf => Lure { answer: :leaf(leaf) })

  // In a regular quire, "no leaf" only makes up the number when there are few leaves to offer.
  alone: List<Lure> = [Lure { answer: :no_leaf }]
  found + (if question.quire.is_regular() { nearby + alone } else { alone + nearby })
}

fn loose_sheet_lures(question: Question) -> List<Lure> {
  var found = List<Lure>()
  if is_misled_by_mirror(question) { found.push(change_lure(:both_sides(mirror_leaf(question)))) }
  if question.partner() is some(partner) { found.push(pages_lure(:page(recto(partner)))) }
  found.push(Lure { answer: :nothing_missing })
  found + near_misses(question).map(leaf => Lure { answer: :both_sides(leaf) })
}

// Two pairs of pages are each offered both ways round, so no choice stands out from the others.
fn opening_lures(question: Question) -> List<Lure> {
  page = question.page
  actual = page.opening(question.direction)
  impostor = if question.seed % 2 == 0 { page.overleaf() } else { page.facing().overleaf() }
  mistaken = if actual.left == page {
    Opening { ..actual, right: impostor }
  } else {
    Opening { ..actual, left: impostor }
  }

  [
    side_lure(:opening(actual.mirrored())),
    pages_lure(:opening(mistaken)),
    Lure { answer: :opening(mistaken.mirrored()), slips: [:pages_for_leaves, :wrong_side] },
  ]
}

fn nearby_scans(scan: Int) -> List<Lure> {
  [scan + 2, scan - 2, scan + 3].filter(it => it >= 1).map(it => Lure { answer: :scan(it) })
}
