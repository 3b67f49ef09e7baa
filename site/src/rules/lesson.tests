import random
import ./choices { choices }
import ./manuscript { Change, Order, QuireCount }
import ./question { Skill }

fn lesson_for(
  seed: Int,
  quire_count: QuireCount,
  focus: Focus,
  changes: List<Change>,
) -> List<Question> {
  var rng = random.new(seed)
  order = Order { direction: :right_to_left, quire_count, is_thin: focus.on_pages, changes }
  book = manuscript.invent(edit rng, order)
  plan(edit rng, book, focus)
}

fn expect_variety(questions: [Question]) {
  for question in questions {
    expect choices(question).size == 4
    expect questions.count(it => it.form == question.form and it.page == question.page) == 1
  }
}

test "a regular lesson asks twice about each skill" (seed: u32, quire_count: QuireCount) {
  questions = lesson_for(seed, quire_count, Focus {}, [])
  expect_variety(questions)
  for skill in Skill.all { expect questions.count(it => it.form.skill == skill) == 2 }
}

test "an irregular lesson asks about each skill in the odd quire" (seed: u32, focus: Focus) {
  changes: List<Change> = each([:lose_leaf], [:add_leaf], [:lose_leaf, :add_leaf])
  questions = lesson_for(seed, 3, focus, changes)
  expect_variety(questions)
  odd = questions.filter(it => not it.quire.is_regular())
  expect odd.map(it => it.form.skill) == [:joins, :facing, :gaps]
}

test "each slip is practiced first, in questions that could catch it again" (seed: u32) {
  questions = lesson_for(seed, 2, Focus { on_pages: true, on_side: true }, [])
  expect_variety(questions)
  for i, question in questions[..4] {
    slip = if i < 2 { choices.Slip.pages_for_leaves } else { :wrong_side }
    expect choices(question).any(answer => choices.slips_in(question, answer).has(slip))
  }
}

test "no question is repeated when a thin book has fewer leaves than there are questions" {
  expect_variety(lesson_for(2829824248, 2, Focus { on_pages: true, on_side: true }, []))
}
