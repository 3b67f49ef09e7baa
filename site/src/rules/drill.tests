import ./choices

// Goes through the whole manuscript. It makes the slip at the first chance, and is otherwise right.
fn finish_manuscript(edit drill: Drill, slip: Slip? = none) {
  while drill.question() is some(question) {
    var answer = question.right_answer()
    if slip is some(due) and not drill.has_slipped(due) {
      tempting = choices.choices(question).filter(it => diagnosis.slips_in(question, it) == [due])
      answer = tempting.first() else answer
    }

    drill.answer(copy question, answer)
    drill.move_on()
  }
}

test "a learner who makes no mistake meets an irregular quire in the third manuscript" (seed: u16) {
  var drill = begin(seed)
  finish_manuscript(edit drill)
  expect drill.regular == Runs { joins: 2, facing: 2, gaps: 2 }
  drill.open_next_manuscript(seed + 1)
  expect drill.manuscript.is_regular() and drill.manuscript.work.direction == :left_to_right
  finish_manuscript(edit drill)
  drill.open_next_manuscript(seed + 2)
  expect drill.manuscript.quires.count(quire => not quire.is_regular()) == 1
  expect drill.manuscript.quires.size == 3
  expect drill.manuscript.work.direction == :right_to_left and drill.questions.size == 6
  finish_manuscript(edit drill)
  expect drill.irregular == Runs { joins: 1, facing: 1, gaps: 1 }
}

test "a learner who slips in every manuscript never meets an irregular quire" {
  var drill = begin(5)
  for seed in 0..10 {
    finish_manuscript(edit drill, slip: :wrong_side)
    drill.open_next_manuscript(seed)
    expect drill.manuscript.is_regular()
  }
}

test "opening from the wrong side brings another manuscript from that side, once" {
  var drill = Drill()
  finish_manuscript(edit drill, slip: :wrong_side)
  drill.open_next_manuscript(2)
  expect drill.manuscript.work.direction == :right_to_left
  expect drill.questions.size == 8
    and drill.questions[..2].map(it => it.form) == [:opening, :camera]
  finish_manuscript(edit drill)
  drill.open_next_manuscript(3)
  expect drill.manuscript.work.direction == :left_to_right and drill.questions.size == 6
}

test "taking pages for leaves brings a thin manuscript, and questions about scans" {
  var drill = Drill()
  finish_manuscript(edit drill, slip: :pages_for_leaves)
  drill.open_next_manuscript(2)
  expect drill.manuscript.quires.all(quire => quire.sheets.size <= 3)
  expect drill.questions.size == 8 and drill.questions[0].form == :missing_number
}

test "a question can't be skipped, answered twice, or answered from an old screen" {
  var drill = Drill()
  first = copy drill.questions[0]
  drill.move_on()
  drill.open_next_manuscript(2)
  expect drill == Drill()
  drill.answer(first, :no_leaf)
  drill.answer(first, first.right_answer())
  drill.move_on()
  drill.answer(first, first.right_answer())
  expect (drill.right_count, drill.miss_count, drill.position) == (0, 1, 1)
}

test "a saved drill reads back, unless it's been edited to skip the regular quires" {
  var drill = Drill()
  finish_manuscript(edit drill)
  saved = json.encode(drill)
  expect json.try_decode<Drill>(saved) == drill
  tampered = saved.replace(`"intact"]`, `{"lost":"first"}]`)
  expect tampered != saved and json.try_decode<Drill>(tampered) is none
}

test "a drill is saved under the names that earlier versions gave its fields" {
  saved = json.encode(Drill())
  expect saved.starts_with(`{"books_finished":0,"book":{"work":"nilometer",`)
}
