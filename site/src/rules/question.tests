import ./pages { recto, verso }
import ./quire

fn answer(form: Form, quire: Quire, page: Page) -> Answer {
  Question { form, quire, direction: :right_to_left, page }.right_answer()
}

// Leaves 1 to 7, with a loss between 2 and 3.
const cut = Quire { first_leaf: 1, sheets: [:intact, :intact, :lost(:first), :intact] }

// Leaves 1 to 7, of which 3 was added. Its stub shows between 5 and 6.
const patched = Quire { first_leaf: 1, sheets: [:intact, :intact, :added(:first), :intact] }

test "the answers for a regular quire" {
  plain = quire.regular(9, 4)
  expect answer(:join, plain, recto(11)) == :leaf(14)
  expect answer(:join_by_scan, plain, page_in_scan(20)) == :leaf(15)
  expect answer(:opening, plain, verso(9)) == :opening(Opening { left: recto(10), right: verso(9) })
  expect answer(:facing_scan, plain, page_in_scan(21)) == :scan(20)
  expect answer(:missing_number, plain, page_in_scan(24)) == :page(verso(12))
  expect answer(:loose_sheet, plain, recto(16)) == :both_sides(9)
}

test "the answers around a lost leaf" {
  expect answer(:join, cut, recto(3)) == :leaf(4)
  expect answer(:join, cut, recto(5)) == :no_leaf
  expect answer(:loose_sheet, cut, recto(5)) == :nothing_missing
  expect answer(:faced_when_new, cut, verso(2)) == :lost_leaf
  expect answer(:faced_when_new, cut, recto(3)) == :lost_leaf
  expect answer(:text_break, cut, verso(2)) == :nothing_missing
}

test "the answers around an added leaf" {
  expect answer(:join, patched, recto(3)) == :no_leaf
  expect answer(:faced_when_new, patched, verso(2)) == :page(recto(4))
  expect answer(:faced_when_new, patched, recto(4)) == :page(verso(2))
}

test "a question isn't asked where it has no answer, or no point" {
  expect not can_ask(:join, cut, recto(8))
  expect not can_ask(:opening, cut, recto(1)) and not can_ask(:camera, cut, verso(7))
  expect not can_ask(:strip, cut, verso(1))
  expect not can_ask(:faced_when_new, patched, verso(3))
  expect not can_ask(:faced_when_new, patched, verso(5))
  expect not can_ask(:text_break, patched, verso(2)) and not can_ask(:text_break, cut, verso(3))
}

test "a run of pictures lacks just the page that's asked for" {
  question = Question { form: :strip, quire: cut, direction: :right_to_left, page: verso(4) }
  shown = question.full_run().filter(page => question.is_scanned(page))
  expect shown == [recto(3), verso(3), recto(4), recto(5), verso(5)]
}

test "each form counts toward the skill that it asks about" {
  forms = Skill.all.map(skill => Form.all.filter(form => form.skill == skill))
  expect forms[Int(Skill.joins)] == [:join, :join_by_scan]
  expect forms[Int(Skill.facing)] == [:opening, :facing_scan, :faced_when_new]
  expect forms[Int(Skill.gaps)] == [:strip, :text_break, :missing_number, :camera, :loose_sheet]
}
