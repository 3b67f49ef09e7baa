import ./pages { Direction, page_in_scan }
import ./question { Form, can_ask }
import ./quire { Quire }

fn about(form: Form, page: Page, direction: Direction = :right_to_left) -> Question {
  Question { form, quire: quire.regular(1, 4), direction, page }
}

test "taking a scan's number for a leaf's is a slip of pages for leaves" {
  // Scan 6 is 3v. Leaf 3 joins 6, and leaf 6 joins 3.
  expect slips_in(about(:join_by_scan, verso(3)), :leaf(3)) == [:pages_for_leaves]
  expect slips_in(about(:join_by_scan, verso(3)), :leaf(5)) == []
  expect slips_in(about(:missing_number, verso(3)), :page(verso(6))) == [:pages_for_leaves]
  expect slips_in(about(:facing_scan, verso(3)), :scan(5)) == [:pages_for_leaves]
}

test "the same opening is right in one direction, and from the wrong side in the other" {
  european = Answer.opening(Opening { left: verso(3), right: recto(4) })
  expect slips_in(about(:opening, verso(3)), european) == [:wrong_side]
  expect slips_in(about(:opening, verso(3), :left_to_right), european) == []
  expect slips_in(about(:camera, recto(4)), :page(verso(3))) == [:wrong_side]
}

test "one answer can show both slips" {
  answer = Answer.opening(Opening { left: verso(3), right: recto(3) })
  expect slips_in(about(:opening, verso(3)), answer) == [:pages_for_leaves, :wrong_side]
}

test "counting past a loss as if the quire were regular is its own slip" {
  cut = Quire { first_leaf: 1, sheets: [:intact, :intact, :lost(:first), :intact] }
  question = Question { form: :join, quire: cut, direction: :right_to_left, page: recto(3) }
  expect slips_in(question, :leaf(5)) == [:overlooked_change]
}

test "the right answer turns up in every position" {
  questions = List.filled_by(40, i => Question { ..about(:join, recto(2)), seed: u16(i) })
  expect Set.of(questions.map(it => choices(it).find(:leaf(7)) else -1)).size == 4
}

test "any question about a quire of four leaves or more has four choices" (
  quire: Quire,
  seed: u16,
) {
  if quire.leaf_count() < 4 { return }
  for scan in recto(quire.first_leaf).scan()..=verso(quire.last_leaf()).scan() {
    page = page_in_scan(scan)
    for form in Form.all {
      if not can_ask(form, quire, page) { continue }
      expect choices(Question { form, quire, direction: :left_to_right, page, seed }).size == 4
    }
  }
}

test "a quire of two sheets still has four choices when the scan's number gives no new one" {
  question = Question { ..about(:join_by_scan, verso(1)), quire: quire.regular(1, 2) }
  expect choices(question).size == 4
}

test "scan 1 is on leaf 1, so it can't tell pages from leaves" {
  expect not can_catch(about(:join_by_scan, recto(1)), :pages_for_leaves)
  expect can_catch(about(:join_by_scan, verso(1)), :pages_for_leaves)
}
