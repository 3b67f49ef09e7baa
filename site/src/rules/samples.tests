// The quires that the tests share, and every question about a quire. Each comment numbers the
// leaves from 1, but the caller says where they start.
import ./pages { Direction, recto, verso }
import ./question { Form, Question, can_ask }
import ./quire { FirstLeaf, Quire }

// Its places hold 1, 2, a loss, 3, 4, 5, 6 and 7. So leaf 5 is alone.
pub fn with_loss(first_leaf: FirstLeaf) -> Quire {
  Quire { first_leaf, sheets: [:intact, :intact, :lost(:first), :intact] }
}

// Its places hold 1, 2, 3 (added), 4, 5, a stub, 6 and 7.
pub fn with_addition(first_leaf: FirstLeaf) -> Quire {
  Quire { first_leaf, sheets: [:intact, :intact, :added(:first), :intact] }
}

// Its places hold 1, 2, a loss, 3, a stub, 4 (added), 5, 6, 7 and 8. So leaf 3 joins 5, and 6 is
// alone.
pub fn with_both(first_leaf: FirstLeaf) -> Quire {
  Quire { first_leaf, sheets: [:intact, :intact, :lost(:first), :intact, :added(:second)] }
}

// Its places hold 1, 2, 3 (added), a loss, 4, 5, 6, a stub, 7 and 8.
pub fn with_replacement(first_leaf: FirstLeaf) -> Quire {
  Quire { first_leaf, sheets: [:intact, :intact, :added(:first), :lost(:first), :intact] }
}

// Every question that can be asked, whether or not a lesson would ask it.
pub fn all_questions(quire: Quire, direction: Direction, seed: u16) -> List<Question> {
  var found = List<Question>()
  for page in quire.leaves().flat_map(leaf => [recto(leaf), verso(leaf)]) {
    for form in Form.all {
      if can_ask(form, quire, page) { found.push(Question { form, quire, direction, page, seed }) }
    }
  }

  found
}
