// The answers that a question offers, and the slips that they show. Some of the wrong ones are what
// a learner would reach by a common slip, so the one that's picked says what went wrong. The rest
// are there so that the right one doesn't stand out.
import random
import ./pages { Opening, Page, Side, page_in_scan, recto, verso }
import ./question { Answer, Question }
import ./quire { Quire }
import ./slips
import ./variation { lean, offers_mix_up, scan_shift, turns_own_leaf }

const choice_count = 4

pub type Slip = pages_for_leaves | wrong_side | overlooked_change

// A tempting answer, and the slips that lead to it.
data Lure { answer: Answer, slips: List<Slip> }

pub fn choices(question: Question) -> List<Answer> {
  claim result.has(question.right_answer()) and result.size <= choice_count
  claim every answer in result { result.count(other => other == answer) == 1 }
  claim every answer in result {
    answer == question.right_answer() or options(question).has(answer)
  }

  var offered: List<Answer> = [question.right_answer()]
  for answer in options(question) {
    if offered.size < choice_count and not offered.has(answer) { offered.push(answer) }
  }

  var rng = random.new(question.seed)
  rng.shuffle(edit offered)
  offered
}

// The choices to show once there's an answer. One that was saved by an earlier version of the page
// may no longer be offered, and then it takes a wrong choice's place.
pub fn choices_with(question: Question, given: Answer) -> List<Answer> {
  claim result.has(given) and result.has(question.right_answer())
  claim if choices(question).has(given) { result == choices(question) }

  var shown = choices(question)
  if shown.has(given) { return shown }
  match shown.find_where(answer => answer != question.right_answer()) {
    some(wrong) => shown[wrong] = given
    none => shown.push(given)
  }

  shown
}

pub fn slips_in(question: Question, answer: Answer) -> List<Slip> {
  // Nobody is blamed for being right.
  claim if answer == question.right_answer() { result.is_empty() }

  if answer == question.right_answer() { return [] }
  lures(question).first_where(lure => lure.answer == answer)?.slips else []
}

// Nobody is told of a slip that doesn't lead to their answer, whichever page offered it. And a
// choice that's offered today is put down to every slip that does.
pub proof fn finds_the_slips(question: Question, answer: Answer, slip: Slip) {
  require answer != question.right_answer()
  claim if slips_in(question, answer).has(slip) { slips.explains(slip, question, answer) }
  claim if choices(question).has(answer) and slips.explains(slip, question, answer) {
    slips_in(question, answer).has(slip)
  }

  if question.quire.is_regular() {
    quire.regular_partners_have_one_sum(question.quire, question.page.leaf)
  }
}

// Nobody is told of a change to a quire that has had none, or that they took the wrong side when
// they weren't asked about left and right.
pub proof fn blames_only_what_was_asked(question: Question, answer: Answer) {
  claim if question.quire.is_regular() { not slips_in(question, answer).has(:overlooked_change) }
  claim question.form is :opening | :camera or not slips_in(question, answer).has(:wrong_side)
}

// The leaf whose two sides this answer mixes up. In a question that gives a scan's number and asks
// for a leaf or a page, the mix-up is over that number instead.
pub fn confused_leaf(question: Question, answer: Answer) -> Int? {
  claim (result is not none)
    == (slips_in(question, answer).has(:pages_for_leaves)
      and question.form is not :join_by_scan | :missing_number)

  // Nobody is taught about a leaf that they didn't pick, or one that they got right.
  claim if result is some(leaf) {
    (any side: Side { names(answer, Page { leaf, side }) }) and any side: Side {
      names(answer, Page { leaf, side }) != names(question.right_answer(), Page { leaf, side })
    }
  }

  if question.form is :join_by_scan | :missing_number { return none }
  if not slips_in(question, answer).has(:pages_for_leaves) { return none }
  match answer {
    :opening(pair) => if pair.left == question.page { pair.right.leaf } else { pair.left.leaf }
    :page(page) => page.leaf
    :scan(scan) => page_in_scan(scan).leaf
    :leaf(leaf) | :both_sides(leaf) => leaf
    :no_leaf | :lost_leaf | :nothing_missing => none
  }
}

// Whether this page is part of what the answer says.
spec fn names(answer: Answer, page: Page) -> Bool {
  match answer {
    :page(named) => page == named
    :scan(scan) => page.scan() == scan
    :opening(pair) => page == pair.left or page == pair.right
    :leaf(leaf) | :both_sides(leaf) => page.leaf == leaf
    :no_leaf | :lost_leaf | :nothing_missing => false
  }
}

// A slip sometimes lands on the right answer by luck, and then the question can't show it up.
pub fn can_catch(question: Question, slip: Slip) -> Bool {
  choices(question).any(answer => slips_in(question, answer).has(slip))
}

// What each slip leads to, whether or not it's offered, since a saved answer may have been offered
// by an earlier version of the page. One may repeat another, or turn out to be the right answer.
fn lures(question: Question) -> List<Lure> {
  page = question.page
  match question.form {
    :join => [pages_lure(:page(verso(page.leaf)))] + mirror_lures(question)
    :join_by_scan =>
      [pages_lure(:leaf(scan_taken_for_leaf(question.quire, page)))] + mirror_lures(question)
    :opening => opening_lures(question)
    :facing_scan => [pages_lure(:scan(page.overleaf().scan()))]
    :faced_when_new => [change_lure(:page(page.facing())), pages_lure(:page(page.overleaf()))]
    :strip => [pages_lure(:both_sides(page.leaf))]
    :text_break => [
      change_lure(:page(page)),
      change_lure(:page(page.overleaf())),
      change_lure(:page(page.facing())),
      change_lure(:both_sides(page.leaf)),
      change_lure(:both_sides(page.leaf + 1)),
    ]
    :missing_number => [
      pages_lure(:page(numbered_as_scan(page))),
      pages_lure(:both_sides(page.leaf)),
    ]
    :camera => [
      side_lure(:page(page.facing())),
      side_lure(:page(page.overleaf())),
      pages_lure(:both_sides(page.leaf)),
    ]
    :loose_sheet => match question.partner() {
      some(partner) => [pages_lure(:page(recto(partner)))] + mirror_lures(question)
      none => mirror_lures(question)
    }
  }
}

fn pages_lure(answer: Answer) -> Lure { Lure { answer, slips: [:pages_for_leaves] } }

fn side_lure(answer: Answer) -> Lure { Lure { answer, slips: [:wrong_side] } }

fn change_lure(answer: Answer) -> Lure { Lure { answer, slips: [:overlooked_change] } }

fn numbered_as_scan(page: Page) -> Page { Page { ..page, leaf: page.scan() } }

// Someone who reads a scan's number as a leaf's looks for that leaf's partner. If the quire has no
// such leaf, they count in from its last scan.
fn scan_taken_for_leaf(quire: Quire, page: Page) -> Int {
  scan = page.scan()
  if quire.has_leaf(scan) and quire.partner(scan) is some(partner) { return partner }
  recto(quire.first_leaf).scan() + verso(quire.last_leaf()).scan() - scan
}

fn mirror_lures(question: Question) -> List<Lure> {
  mirror = question.quire.mirror_leaf(question.page.leaf)
  if question.quire.is_regular() or mirror == question.page.leaf { return [] }
  [change_lure(if question.form == :loose_sheet { :both_sides(mirror) } else { :leaf(mirror) })]
}

// Two pairs of pages are each offered both ways round, so no choice stands out from the others.
fn opening_lures(question: Question) -> List<Lure> {
  page = question.page
  actual = page.opening(question.direction)
  impostor = if turns_own_leaf(question) { page.overleaf() } else { page.facing().overleaf() }
  mistaken = if actual.left == page {
    Opening { ..actual, right: impostor }
  } else {
    Opening { ..actual, left: impostor }
  }

  [
    side_lure(:opening(actual.mirrored())),
    pages_lure(:opening(mistaken)),
    Lure { answer: :opening(mistaken.mirrored()), slips: [:pages_for_leaves, :wrong_side] },
  ]
}

// The answers to offer, in the order that they're taken until there are enough. One may repeat
// another, or be the right answer.
//
// A slip's answer points at the right one, as "Both 4r and 4v" does at leaf 4. So each list is made
// to look like that of a question with another answer. guesser.tests measures how well that works.
fn options(question: Question) -> List<Answer> {
  (page, facing) = (question.page, question.page.facing())
  match question.form {
    :join | :join_by_scan | :loose_sheet => if question.quire.is_regular() {
      regular_sheet_options(question)
    } else {
      irregular_sheet_options(question)
    }
    :opening => opening_lures(question).map(lure => lure.answer)
    :facing_scan => nearby_scans(question).map(scan => Answer.scan(scan))
    :faced_when_new => when_new_options(question)
    :strip | :text_break => [
      :page(recto(page.leaf)),
      :page(verso(page.leaf)),
      :both_sides(page.leaf),
      :nothing_missing,
    ]

    // Up to scan 3, taking its number for a leaf's looks the same as being one leaf out.
    :missing_number if page.scan() > 3 => [
      :page(facing),
      :page(numbered_as_scan(page)),
      :page(numbered_as_scan(facing)),
    ]
    :missing_number | :camera => [:page(facing), :both_sides(page.leaf), :both_sides(facing.leaf)]
  }
}

// The answer and the mix-up for this leaf, and for a rival on the next sheet in or out. The
// outermost and the innermost count as neighbors, so that every leaf is a rival equally often.
fn regular_sheet_options(question: Question) -> List<Answer> {
  (quire, page) = (question.quire, question.page)
  depth = (quire.sheet_of(page.leaf) - lean(question)).floor_mod(quire.sheets.size)
  is_first_half = quire.half(quire.place_of(page.leaf)) == :first
  rival = if is_first_half { quire.first_leaf + depth } else { quire.last_leaf() - depth }
  (partner, rival_partner) = (quire.mirror_leaf(page.leaf), quire.mirror_leaf(rival))
  match question.form {
    :join => [:leaf(rival_partner), :page(verso(page.leaf)), :page(verso(rival))]
    :loose_sheet => [:both_sides(rival_partner), :page(recto(partner)), :page(recto(rival_partner))]
    else => {
      mix_ups = [page, Page { ..page, leaf: rival }].map(it => scan_taken_for_leaf(quire, it))

      // In a book's first quire, some of those may be the same leaf.
      spare = likely_partners(question) + [page.leaf]
      (mix_ups + [rival_partner] + spare).map(leaf => Answer.leaf(leaf))
    }
  }
}

// That the leaf stands alone is always offered, beside two or three leaves that it might join.
fn irregular_sheet_options(question: Question) -> List<Answer> {
  likely = likely_partners(question)
  if question.form == :loose_sheet {
    var found: List<Answer> = [:nothing_missing]
    halved = likely.get(if offers_mix_up(question) { 0 } else { 1 })
    if halved is some(leaf) { found.push(:page(recto(leaf))) }
    return found + likely.map(leaf => Answer.both_sides(leaf))
  }

  var found: List<Answer> = [:no_leaf]
  if question.form == :join_by_scan {
    found.push(:leaf(scan_taken_for_leaf(question.quire, question.page)))
  } else if offers_mix_up(question) {
    found.push(:page(verso(question.page.leaf)))
  }

  found + likely.map(leaf => Answer.leaf(leaf))
}

// The quire's other leaves: the partner, the mirror leaf, and then those that a miscount would
// give.
fn likely_partners(question: Question) -> List<Int> {
  (quire, own) = (question.quire, question.page.leaf)
  mirror = quire.mirror_leaf(own)
  target = question.partner() else (if mirror == own { own + lean(question) } else { mirror })
  quire.leaves()
    .filter(leaf => leaf != own)
    .sorted_by(leaf => (leaf != target, leaf != mirror, (leaf - target - lean(question)).abs()))
}

// The quire's odd or even scans. The first four include the two beside this one, in any position.
fn nearby_scans(question: Question) -> List<Int> {
  middle = question.page.scan() + 2 * scan_shift(question)
  question.quire.leaves()
    .map(leaf => Page { leaf, side: question.page.facing().side }.scan())
    .sorted_by(scan => (scan - middle).abs())
}

// A lost leaf, and three pages in a row that all face the same way.
fn when_new_options(question: Question) -> List<Answer> {
  (page, facing) = (question.page, question.page.facing())
  step = facing.leaf - page.leaf
  var found: List<Answer> = [:lost_leaf, :page(facing)]
  if offers_mix_up(question) { found.push(:page(page.overleaf())) }
  for leaf in [facing.leaf + step, facing.leaf + 2 * step] {
    if question.quire.has_leaf(leaf) { found.push(:page(Page { ..facing, leaf })) }
  }

  // The quire may end too soon.
  found + [:page(page.overleaf()), :page(facing.overleaf())]
}
