import ./diagnosis { about }
import ./pages { page_in_scan }
import ./question { Form }
import ./quire { Quire }
import ./samples { all_questions, with_both, with_loss }

test "the right answer turns up in every position" {
  questions = List.filled_by(40, i => Question { ..about(:join, recto(2)), seed: u16(i) })
  expect Set.of(questions.map(it => choices(it).find(:leaf(7)) else -1)).size == 4
}

test "taking the page of the leaf that's named twice doesn't find the missing scan" {
  form = each(Form.strip, :missing_number, :camera)
  var hits = 0
  for seed in 0..600 {
    question = Question { ..about(form, page_in_scan(3 + seed % 12)), seed: u16(seed) }
    offered = choices(question)
    guess = offered.first_where(it => it is :page(page) and offered.has(:both_sides(page.leaf)))
    if guess == question.right_answer() { hits += 1 }
  }

  expect hits <= 360
}

test "any question about a quire of four leaves or more has four choices" (
  quire: Quire,
  seed: u16,
) {
  if quire.leaf_count() < 4 { return }
  for question in all_questions(quire, :left_to_right, seed) { expect choices(question).size == 4 }
}

test "a quire of two sheets still has four choices when the scan's number gives no new one" {
  question = Question { ..about(:join_by_scan, verso(1)), quire: quire.regular(1, 2) }
  expect choices(question).size == 4
}

test "scan 1 is on leaf 1, so it can't tell pages from leaves" {
  expect not can_catch(about(:join_by_scan, recto(1)), :pages_for_leaves)
  expect can_catch(about(:join_by_scan, verso(1)), :pages_for_leaves)
}

// Each wrong choice that's offered, with the slips that it shows.
fn verdicts(form: Form, quire: Quire, page: Page) -> Set<(Answer, List<Slip>)> {
  question = Question { form, quire, direction: :right_to_left, page }
  wrong = choices(question).filter(answer => answer != question.right_answer())
  Set.of(wrong.map(answer => (answer, slips_in(question, answer))))
}

test "in a quire with a loss and an addition, each wrong choice shows its own slip" {
  // Leaf 3 joins 5, and would join 6 if the quire were regular.
  changed = with_both(1)
  (pages, change): (List<Slip>, List<Slip>) = ([:pages_for_leaves], [:overlooked_change])
  expect verdicts(:join, changed, recto(3))
    == Set.of([(Answer.page(verso(3)), pages), (:leaf(6), change), (:no_leaf, [])])
  expect verdicts(:join_by_scan, changed, recto(3))
    == Set.of([(Answer.leaf(3), pages), (:leaf(6), change), (:no_leaf, [])])
  expect verdicts(:loose_sheet, changed, recto(3))
    == Set.of([(Answer.page(recto(5)), pages), (:both_sides(6), change), (:nothing_missing, [])])
  expect verdicts(:faced_when_new, changed, verso(3))
    == Set.of([(Answer.page(recto(3)), pages), (:page(recto(4)), change), (:lost_leaf, [])])
}

test "a missing scan 14 is page 7v, and the mix-up 14v is offered beside it" (seed: u16) {
  question = Question {
    ..about(:missing_number, verso(1)),
    quire: quire.regular(5, 2),
    page: page_in_scan(14),
    seed,
  }

  expect question.right_answer() == :page(verso(7))
  expect choices(question).has(:page(verso(14)))
  expect slips_in(question, :page(verso(14))) == [:pages_for_leaves]
}

test "a whole run and one that lacks a scan have the same four choices" (seed: u16) {
  for form in [Form.text_break, :strip] {
    expect Set.of(choices(Question { ..about(:join, verso(2)), form, quire: with_loss(1), seed }))
      == Set.of([Answer.page(recto(2)), :page(verso(2)), :both_sides(2), :nothing_missing])
  }
}

test "no choice names a leaf or a scan before the first" (quire: Quire, seed: u16) {
  for answer in all_questions(quire, :left_to_right, seed).flat_map(choices) {
    if answer is :leaf(number) | :scan(number) | :both_sides(number) { expect number >= 1 }
    if answer is :page(named) { expect named.leaf >= 1 }
  }
}
