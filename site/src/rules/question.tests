import ./pages { recto, verso }
import ./quire
import ./samples { with_addition, with_both, with_loss, with_replacement }

fn answer(form: Form, quire: Quire, page: Page) -> Answer {
  Question { form, quire, direction: :right_to_left, page }.right_answer()
}

test "a regular quire's answers are those worked out by hand" {
  plain = quire.regular(9, 4)
  expect answer(:join, plain, recto(11)) == :leaf(14)
  expect answer(:join_by_scan, plain, page_in_scan(20)) == :leaf(15)
  expect answer(:opening, plain, verso(9)) == :opening(Opening { left: recto(10), right: verso(9) })
  expect answer(:facing_scan, plain, page_in_scan(21)) == :scan(20)
  expect answer(:missing_number, plain, page_in_scan(24)) == :page(verso(12))
  expect answer(:loose_sheet, plain, recto(16)) == :both_sides(9)
}

test "the answers around a lost leaf are those worked out by hand" {
  expect answer(:join, with_loss(1), recto(3)) == :leaf(4)
  expect answer(:join, with_loss(1), recto(5)) == :no_leaf
  expect answer(:loose_sheet, with_loss(1), recto(5)) == :nothing_missing
  expect answer(:faced_when_new, with_loss(1), verso(2)) == :lost_leaf
  expect answer(:faced_when_new, with_loss(1), recto(3)) == :lost_leaf
  expect answer(:text_break, with_loss(1), verso(2)) == :nothing_missing
}

test "the answers around an added leaf are those worked out by hand" {
  expect answer(:join, with_addition(1), recto(3)) == :no_leaf
  expect answer(:faced_when_new, with_addition(1), verso(2)) == :page(recto(4))
  expect answer(:faced_when_new, with_addition(1), recto(4)) == :page(verso(2))
}

test "a question isn't asked where it has no answer, or no point" {
  expect not can_ask(:join, with_loss(1), recto(8))
  expect not can_ask(:opening, with_loss(1), recto(1))
    and not can_ask(:camera, with_loss(1), verso(7))
  expect not can_ask(:strip, with_loss(1), verso(1))
  expect not can_ask(:faced_when_new, with_addition(1), verso(3))
  expect not can_ask(:faced_when_new, with_addition(1), verso(5))
  expect not can_ask(:text_break, with_addition(1), verso(2))
    and not can_ask(:text_break, with_loss(1), verso(3))
}

test "a run of pictures lacks just the page that's asked for" {
  question = Question {
    form: :strip,
    quire: with_loss(1),
    direction: :right_to_left,
    page: verso(4),
  }

  shown = question.full_run().filter(page => question.is_scanned(page))
  expect shown == [recto(3), verso(3), recto(4), recto(5), verso(5)]
}

test "each form counts toward the skill that it asks about" {
  forms = Skill.all.map(skill => Form.all.filter(form => form.skill == skill))
  expect forms[Int(Skill.joins)] == [:join, :join_by_scan]
  expect forms[Int(Skill.facing)] == [:opening, :facing_scan, :faced_when_new]
  expect forms[Int(Skill.gaps)] == [:strip, :text_break, :missing_number, :camera, :loose_sheet]
}

test "the answers are right when a loss and an addition are in different halves" {
  joins = with_both(1).leaves().map(leaf => answer(:join, with_both(1), recto(leaf)))
  expect joins == [:leaf(8), :leaf(7), :leaf(5), :no_leaf, :leaf(3), :no_leaf, :leaf(2), :leaf(1)]
  expect answer(:join_by_scan, with_both(1), page_in_scan(10)) == :leaf(3)
  expect answer(:loose_sheet, with_both(1), recto(3)) == :both_sides(5)
  expect answer(:loose_sheet, with_both(1), recto(6)) == :nothing_missing
  expect answer(:faced_when_new, with_both(1), recto(3)) == :lost_leaf
  expect answer(:faced_when_new, with_both(1), verso(3)) == :page(recto(5))
  expect answer(:text_break, with_both(1), verso(2)) == :nothing_missing
}

test "the answers are right when a leaf was added just where another was lost" {
  joins = with_replacement(1).leaves().map(leaf => answer(:join, with_replacement(1), recto(leaf)))
  expect joins == [:leaf(8), :leaf(7), :no_leaf, :leaf(5), :leaf(4), :no_leaf, :leaf(2), :leaf(1)]
  expect answer(:faced_when_new, with_replacement(1), verso(2)) == :lost_leaf
  expect answer(:faced_when_new, with_replacement(1), recto(4)) == :lost_leaf
  expect not can_ask(:faced_when_new, with_replacement(1), verso(3))
  expect not can_ask(:faced_when_new, with_replacement(1), verso(6))
}

// The claims start from which place holds which leaf. This model has no places: it's a pile of
// leaves, which are taken out and put in. A leaf is known by its number when the book was new, and
// an added one is none.
type Pile = List<Int?>
type SheetCount = Int where 1 <= it <= 5
type Damage = cut(pick: u8) | add(pick: u8)
type Damages = List<Damage> where it.size <= 3

fn number_in(pile: Pile, original: Int) -> Int? { pile.find(original).map(index => index + 1) }

test "a damaged quire's answers match a pile of leaves" (sheets: SheetCount, damages: Damages) {
  var bound = quire.regular(1, sheets)
  var pile: Pile = List.filled_by(2 * sheets, i => some(i + 1))
  for damage in damages {
    match damage {
      :cut(pick) => {
        index = Int(pick) % pile.size
        original = pile[index] else continue
        if not pile.has(2 * sheets + 1 - original) { continue }
        _ = pile.remove(index)
        bound.cut(index + 1)
      }
      :add(pick) => {
        index = Int(pick) % pile.size
        pile.insert(index + 1, none)
        bound.add_after(index + 1)
      }
    }
  }

  expect bound.leaf_count() == pile.size
  for index, entry in pile {
    leaf = index + 1
    partner = if entry is some(original) {
      number_in(pile, 2 * sheets + 1 - original)
    } else {
      none
    }

    expect answer(:join, bound, recto(leaf)) == (partner.map(it => Answer.leaf(it)) else :no_leaf)
    for (page, step) in [(recto(leaf), -1), (verso(leaf), 1)] {
      faced = entry.map(it => it + step)
      is_asked = faced is some(original)
        and 1 <= original <= 2 * sheets
        and 1 <= leaf + step <= pile.size
        and pile[index + step] != original
      expect can_ask(:faced_when_new, bound, page) == is_asked
      if is_asked and faced is some(original) {
        expect answer(:faced_when_new, bound, page) == match number_in(pile, original) {
          some(other) => :page(if step == 1 { recto(other) } else { verso(other) })
          none => :lost_leaf
        }
      }
    }
  }
}
