import ./pages { Direction, page_in_scan }
import ./question { Form, can_ask }

fn about(form: Form, page: Page, direction: Direction = :right_to_left) -> Question {
  Question { form, quire: quire.regular(1, 4), direction, page }
}

test "taking a scan's number for a leaf's is a slip of pages for leaves" {
  // Scan 6 is 3v. Leaf 3 joins 6, and leaf 6 joins 3.
  expect slips_in(about(:join_by_scan, verso(3)), :leaf(3)) == [:pages_for_leaves]
  expect slips_in(about(:join_by_scan, verso(3)), :leaf(5)) == []
  expect slips_in(about(:missing_number, verso(3)), :page(verso(6))) == [:pages_for_leaves]
  expect slips_in(about(:facing_scan, verso(3)), :scan(5)) == [:pages_for_leaves]
}

test "the same opening is right in one direction, and from the wrong side in the other" {
  european = Answer.opening(Opening { left: verso(3), right: recto(4) })
  expect slips_in(about(:opening, verso(3)), european) == [:wrong_side]
  expect slips_in(about(:opening, verso(3), :left_to_right), european) == []
  expect slips_in(about(:camera, recto(4)), :page(verso(3))) == [:wrong_side]
}

test "one answer can show both slips" {
  answer = Answer.opening(Opening { left: verso(3), right: recto(3) })
  expect slips_in(about(:opening, verso(3)), answer) == [:pages_for_leaves, :wrong_side]
}

test "counting past a loss as if the quire were regular is its own slip" {
  cut = Quire { first_leaf: 1, sheets: [:intact, :intact, :lost(:first), :intact] }
  question = Question { form: :join, quire: cut, direction: :right_to_left, page: recto(3) }
  expect slips_in(question, :leaf(5)) == [:overlooked_change]
}

test "the right answer turns up in every position" {
  questions = List.filled_by(40, i => Question { ..about(:join, recto(2)), seed: u16(i) })
  expect Set.of(questions.map(it => choices(it).find(:leaf(7)) else -1)).size == 4
}

test "taking the page of the leaf that's named twice doesn't find the missing scan" {
  form = each(Form.strip, :missing_number, :camera)
  var hits = 0
  for seed in 0..600 {
    question = Question { ..about(form, page_in_scan(3 + seed % 12)), seed: u16(seed) }
    offered = choices(question)
    guess = offered.first_where(it => it is :page(page) and offered.has(:both_sides(page.leaf)))
    if guess == question.right_answer() { hits += 1 }
  }

  expect hits <= 360
}

test "any question about a quire of four leaves or more has four choices" (
  quire: Quire,
  seed: u16,
) {
  if quire.leaf_count() < 4 { return }
  for scan in recto(quire.first_leaf).scan()..=verso(quire.last_leaf()).scan() {
    page = page_in_scan(scan)
    for form in Form.all {
      if not can_ask(form, quire, page) { continue }
      expect choices(Question { form, quire, direction: :left_to_right, page, seed }).size == 4
    }
  }
}

test "a quire of two sheets still has four choices when the scan's number gives no new one" {
  question = Question { ..about(:join_by_scan, verso(1)), quire: quire.regular(1, 2) }
  expect choices(question).size == 4
}

test "scan 1 is on leaf 1, so it can't tell pages from leaves" {
  expect not can_catch(about(:join_by_scan, recto(1)), :pages_for_leaves)
  expect can_catch(about(:join_by_scan, verso(1)), :pages_for_leaves)
}

// Each wrong choice that's offered, with the slips that it shows.
fn verdicts(form: Form, quire: Quire, page: Page) -> Set<(Answer, List<Slip>)> {
  question = Question { form, quire, direction: :right_to_left, page }
  wrong = choices(question).filter(answer => answer != question.right_answer())
  Set.of(wrong.map(answer => (answer, slips_in(question, answer))))
}

test "the slips in a quire with both a loss and an addition" {
  // Its places hold 1, 2, a loss, 3, a stub, 4 (added), 5, 6, 7 and 8. So leaf 3 joins 5, not 6.
  mended = Quire {
    first_leaf: 1,
    sheets: [:intact, :intact, :lost(:first), :intact, :added(:second)],
  }

  (pages, change): (List<Slip>, List<Slip>) = ([:pages_for_leaves], [:overlooked_change])
  expect verdicts(:join, mended, recto(3))
    == Set.of([(Answer.page(verso(3)), pages), (:leaf(6), change), (:no_leaf, [])])
  expect verdicts(:join_by_scan, mended, recto(3))
    == Set.of([(Answer.leaf(3), pages), (:leaf(6), change), (:no_leaf, [])])
  expect verdicts(:loose_sheet, mended, recto(3))
    == Set.of([(Answer.page(recto(5)), pages), (:both_sides(6), change), (:nothing_missing, [])])
  expect verdicts(:faced_when_new, mended, verso(3))
    == Set.of([(Answer.page(recto(3)), pages), (:page(recto(4)), change), (:lost_leaf, [])])
}

// The next manuscript is shaped by the saved answers, so each has to go on meaning what it did.
test "a slip that an earlier version of the page offered is still that slip" {
  cut = Quire { first_leaf: 1, sheets: [:intact, :intact, :lost(:first), :intact] }
  earlier: List<(Form, Page, Answer, Slip)> = [
    (:join, recto(3), :page(verso(3)), :pages_for_leaves),
    (:loose_sheet, recto(3), :page(recto(4)), :pages_for_leaves),
    (:faced_when_new, verso(2), :page(recto(2)), :pages_for_leaves),
    (:text_break, verso(2), :both_sides(3), :overlooked_change),
    (:text_break, verso(2), :page(recto(3)), :overlooked_change),
    (:missing_number, verso(3), :both_sides(3), :pages_for_leaves),
    (:missing_number, recto(2), :page(recto(3)), :pages_for_leaves),
    (:camera, verso(3), :page(recto(3)), :wrong_side),
  ]

  seed = u16(each(0..4))
  for (form, page, answer, slip) in earlier {
    question = Question { form, quire: cut, direction: :right_to_left, page, seed }
    expect slips_in(question, answer) == [slip]
  }
}

test "scan 14 is still page 7v, and a mix-up is offered beside it" (seed: u16) {
  question = Question {
    ..about(:missing_number, verso(1)),
    quire: quire.regular(5, 2),
    page: page_in_scan(14),
    seed,
  }

  expect question.right_answer() == :page(verso(7))
  expect choices(question).has(:page(verso(14)))
  expect slips_in(question, :page(verso(14))) == [:pages_for_leaves]
}

test "a whole run and one that lacks a scan have the same four choices" (seed: u16) {
  cut = Quire { first_leaf: 1, sheets: [:intact, :intact, :lost(:first), :intact] }
  for form in [Form.text_break, :strip] {
    expect Set.of(choices(Question { ..about(:join, verso(2)), form, quire: cut, seed }))
      == Set.of([Answer.page(recto(2)), :page(verso(2)), :both_sides(2), :nothing_missing])
  }
}

test "no choice names a leaf or a scan before the first" (quire: Quire, seed: u16) {
  for scan in recto(quire.first_leaf).scan()..=verso(quire.last_leaf()).scan() {
    page = page_in_scan(scan)
    for form in Form.all.filter(form => can_ask(form, quire, page)) {
      for answer in choices(Question { form, quire, direction: :left_to_right, page, seed }) {
        if answer is :leaf(number) | :scan(number) | :both_sides(number) { expect number >= 1 }
        if answer is :page(named) { expect named.leaf >= 1 }
      }
    }
  }
}
