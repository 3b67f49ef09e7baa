import ./pages { Direction }
import ./question { Form }
import ./samples { with_loss }

pub fn about(form: Form, page: Page, direction: Direction = :right_to_left) -> Question {
  Question { form, quire: quire.regular(1, 4), direction, page }
}

test "taking a scan's number for a leaf's is a slip of pages for leaves" {
  // Scan 6 is 3v. Leaf 3 joins 6, and leaf 6 joins 3.
  expect slips_in(about(:join_by_scan, verso(3)), :leaf(3)) == [:pages_for_leaves]
  expect slips_in(about(:join_by_scan, verso(3)), :leaf(5)) == []
  expect slips_in(about(:missing_number, verso(3)), :page(verso(6))) == [:pages_for_leaves]
  expect slips_in(about(:facing_scan, verso(3)), :scan(5)) == [:pages_for_leaves]
}

test "the same opening is right in one direction, and from the wrong side in the other" {
  european = Answer.opening(Opening { left: verso(3), right: recto(4) })
  expect slips_in(about(:opening, verso(3)), european) == [:wrong_side]
  expect slips_in(about(:opening, verso(3), :left_to_right), european) == []
  expect slips_in(about(:camera, recto(4)), :page(verso(3))) == [:wrong_side]
}

test "one answer can show both slips" {
  answer = Answer.opening(Opening { left: verso(3), right: recto(3) })
  expect slips_in(about(:opening, verso(3)), answer) == [:pages_for_leaves, :wrong_side]
}

test "counting past a loss as if the quire were regular is its own slip" {
  question = Question {
    form: :join,
    quire: with_loss(1),
    direction: :right_to_left,
    page: recto(3),
  }

  expect slips_in(question, :leaf(5)) == [:overlooked_change]
}

// The next manuscript is shaped by the saved answers, so each has to go on meaning what it did.
test "a slip that an earlier version of the page offered is still that slip" {
  earlier: List<(Form, Page, Answer, Slip)> = [
    (:join, recto(3), :page(verso(3)), :pages_for_leaves),
    (:loose_sheet, recto(3), :page(recto(4)), :pages_for_leaves),
    (:faced_when_new, verso(2), :page(recto(2)), :pages_for_leaves),
    (:text_break, verso(2), :both_sides(3), :overlooked_change),
    (:text_break, verso(2), :page(recto(3)), :overlooked_change),
    (:missing_number, verso(3), :both_sides(3), :pages_for_leaves),
    (:missing_number, recto(2), :page(recto(3)), :pages_for_leaves),
    (:camera, verso(3), :page(recto(3)), :wrong_side),
  ]

  seed = u16(each(0..4))
  for (form, page, answer, slip) in earlier {
    question = Question { form, quire: with_loss(1), direction: :right_to_left, page, seed }
    expect slips_in(question, answer) == [slip]
  }
}
