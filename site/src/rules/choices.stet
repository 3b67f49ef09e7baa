// The four answers that a question offers. Some of the wrong ones are what a learner would reach by
// a common slip, so that diagnosis.stet can tell what went wrong. The rest are there so that the
// right one doesn't stand out.
import random
import ./diagnosis { Slip, mistaken_opening, numbered_as_scan, scan_taken_for_leaf, slips_in }
import ./pages { Page, recto, verso }
import ./question { Answer, Question }
import ./quire
import ./slips
import ./variation { lean, offers_mix_up, scan_shift }

const choice_count = 4

pub fn choices(question: Question) -> List<Answer> {
  claim result.has(question.right_answer()) and result.size <= choice_count
  claim every answer in result { result.count(other => other == answer) == 1 }
  claim every answer in result {
    answer == question.right_answer() or options(question).has(answer)
  }

  var offered: List<Answer> = [question.right_answer()]
  for answer in options(question) {
    if offered.size < choice_count and not offered.has(answer) { offered.push(answer) }
  }

  var rng = random.new(question.seed)
  rng.shuffle(edit offered)
  offered
}

// The choices to show once there's an answer. One that was saved by an earlier version of the page
// may no longer be offered, and then it takes a wrong choice's place.
pub fn choices_with(question: Question, given: Answer) -> List<Answer> {
  claim result.has(given) and result.has(question.right_answer())
  claim if choices(question).has(given) { result == choices(question) }

  var shown = choices(question)
  if shown.has(given) { return shown }
  match shown.find_where(answer => answer != question.right_answer()) {
    some(wrong) => shown[wrong] = given
    none => shown.push(given)
  }

  shown
}

// A wrong choice that's offered today is put down to every slip that leads to it.
pub proof fn every_slip_is_found(question: Question, answer: Answer, slip: Slip) {
  require answer != question.right_answer()
  claim if choices(question).has(answer) and slips.explains(slip, question, answer) {
    slips_in(question, answer).has(slip)
  }

  if question.quire.is_regular() {
    quire.regular_partners_have_one_sum(question.quire, question.page.leaf)
  }
}

// A slip sometimes lands on the right answer by luck, and then the question can't show it up.
pub fn can_catch(question: Question, slip: Slip) -> Bool {
  choices(question).any(answer => slips_in(question, answer).has(slip))
}

// The answers to offer, in the order that they're taken until there are enough. One may repeat
// another, or be the right answer.
//
// A slip's answer points at the right one, as "Both 4r and 4v" does at leaf 4. So each list is made
// to look like that of a question with another answer. guesser.tests measures how well that works.
fn options(question: Question) -> List<Answer> {
  (page, facing) = (question.page, question.page.facing())
  match question.form {
    :join | :join_by_scan | :loose_sheet => if question.quire.is_regular() {
      regular_sheet_options(question)
    } else {
      irregular_sheet_options(question)
    }
    :opening => opening_options(question)
    :facing_scan => nearby_scans(question).map(scan => Answer.scan(scan))
    :faced_when_new => when_new_options(question)
    :strip | :text_break => [
      :page(recto(page.leaf)),
      :page(verso(page.leaf)),
      :both_sides(page.leaf),
      :nothing_missing,
    ]

    // Up to scan 3, taking its number for a leaf's looks the same as being one leaf out.
    :missing_number if page.scan() > 3 => [
      :page(facing),
      :page(numbered_as_scan(page)),
      :page(numbered_as_scan(facing)),
    ]
    :missing_number | :camera => [:page(facing), :both_sides(page.leaf), :both_sides(facing.leaf)]
  }
}

// The answer and the mix-up for this leaf, and for a rival on the next sheet in or out. The
// outermost and the innermost count as neighbors, so that every leaf is a rival equally often.
fn regular_sheet_options(question: Question) -> List<Answer> {
  (quire, page) = (question.quire, question.page)
  depth = (quire.sheet_of(page.leaf) - lean(question)).floor_mod(quire.sheets.size)
  is_first_half = quire.half(quire.place_of(page.leaf)) == :first
  rival = if is_first_half { quire.first_leaf + depth } else { quire.last_leaf() - depth }
  (partner, rival_partner) = (quire.mirror_leaf(page.leaf), quire.mirror_leaf(rival))
  match question.form {
    :join => [:leaf(rival_partner), :page(verso(page.leaf)), :page(verso(rival))]
    :loose_sheet => [:both_sides(rival_partner), :page(recto(partner)), :page(recto(rival_partner))]
    else => {
      mix_ups = [page, Page { ..page, leaf: rival }].map(it => scan_taken_for_leaf(quire, it))

      // In a book's first quire, some of those may be the same leaf.
      spare = likely_partners(question) + [page.leaf]
      (mix_ups + [rival_partner] + spare).map(leaf => Answer.leaf(leaf))
    }
  }
}

// That the leaf stands alone is always offered, beside two or three leaves that it might join.
fn irregular_sheet_options(question: Question) -> List<Answer> {
  likely = likely_partners(question)
  if question.form == :loose_sheet {
    var found: List<Answer> = [:nothing_missing]
    halved = likely.get(if offers_mix_up(question) { 0 } else { 1 })
    if halved is some(leaf) { found.push(:page(recto(leaf))) }
    return found + likely.map(leaf => Answer.both_sides(leaf))
  }

  var found: List<Answer> = [:no_leaf]
  if question.form == :join_by_scan {
    found.push(:leaf(scan_taken_for_leaf(question.quire, question.page)))
  } else if offers_mix_up(question) {
    found.push(:page(verso(question.page.leaf)))
  }

  found + likely.map(leaf => Answer.leaf(leaf))
}

// The quire's other leaves: the partner, the mirror leaf, and then those that a miscount would
// give.
fn likely_partners(question: Question) -> List<Int> {
  (quire, own) = (question.quire, question.page.leaf)
  mirror = quire.mirror_leaf(own)
  target = question.partner() else (if mirror == own { own + lean(question) } else { mirror })
  quire.leaves()
    .filter(leaf => leaf != own)
    .sorted_by(leaf => (leaf != target, leaf != mirror, (leaf - target - lean(question)).abs()))
}

// Two pairs of pages are each offered both ways round, so no choice stands out from the others.
fn opening_options(question: Question) -> List<Answer> {
  (actual, mistaken) = (question.page.opening(question.direction), mistaken_opening(question))
  [:opening(actual.mirrored()), :opening(mistaken), :opening(mistaken.mirrored())]
}

// The quire's odd or even scans. The first four include the two beside this one, in any position.
fn nearby_scans(question: Question) -> List<Int> {
  claim not result.has(question.page.scan())

  middle = question.page.scan() + 2 * scan_shift(question)
  question.quire.leaves()
    .map(leaf => Page { leaf, side: question.page.facing().side }.scan())
    .sorted_by(scan => (scan - middle).abs())
}

// A lost leaf, and three pages in a row that all face the same way.
fn when_new_options(question: Question) -> List<Answer> {
  (page, facing) = (question.page, question.page.facing())
  step = facing.leaf - page.leaf
  var found: List<Answer> = [:lost_leaf, :page(facing)]
  if offers_mix_up(question) { found.push(:page(page.overleaf())) }
  for leaf in [facing.leaf + step, facing.leaf + 2 * step] {
    if question.quire.has_leaf(leaf) { found.push(:page(Page { ..facing, leaf })) }
  }

  // The quire may end too soon.
  found + [:page(page.overleaf()), :page(facing.overleaf())]
}
