// Someone who never reads a question. They see its four choices, and know whether its quire is
// regular. They remember which choice was right whenever four that looked the same came up before.
import random
import ./choices
import ./lesson { Focus }
import ./manuscript { Change, Order, invent }
import ./pages { Opening, Page }
import ./question { Answer, Form, Question, Skill }

fn numbers_in(answer: Answer) -> List<Int> {
  match answer {
    :leaf(number) | :scan(number) | :both_sides(number) => [number]
    :page(page) => [page.leaf]
    :opening(pair) => [pair.left.leaf, pair.right.leaf]
    :no_leaf | :lost_leaf | :nothing_missing => []
  }
}

fn renumbered(answer: Answer, seen_as: Map<Int, Int>) -> Answer {
  match answer {
    :leaf(leaf) => :leaf(seen_as[leaf])
    :scan(scan) => :scan(seen_as[scan])
    :both_sides(leaf) => :both_sides(seen_as[leaf])
    :page(page) => :page(Page { ..page, leaf: seen_as[page.leaf] })
    :opening(pair) => :opening(Opening {
      left: Page { ..pair.left, leaf: seen_as[pair.left.leaf] },
      right: Page { ..pair.right, leaf: seen_as[pair.right.leaf] },
    })
    :no_leaf | :lost_leaf | :nothing_missing => answer
  }
}

// Each choice's words, with the lowest number counted as 0. Any gap of `far` or more looks the
// same.
fn looks(offered: [Answer], far: Int) -> List<Text> {
  numbers = offered.flat_map(numbers_in).sorted()
  var seen_as = Map<Int, Int>(), reached = 0
  for i, number in numbers {
    if i > 0 { reached += min(number - numbers[i - 1], far) }
    seen_as[number] = reached
  }

  offered.map(answer => "{renumbered(answer, seen_as)}")
}

test "the guesser sees which numbers are equal, close and larger, and no more" {
  seen = looks([:leaf(8), :page(pages.verso(3)), :leaf(7), :both_sides(3)], 2)
  expect seen == looks([:leaf(21), :page(pages.verso(9)), :leaf(20), :both_sides(9)], 2)
  expect seen != looks([:leaf(7), :page(pages.verso(3)), :leaf(8), :both_sides(3)], 2)
  expect seen != looks([:leaf(9), :page(pages.verso(3)), :leaf(7), :both_sides(3)], 2)
}

// The percentage that it gets right in the second half of these questions, after the first half.
fn score(questions: [Question], far: Int) -> Int {
  half = questions.size / 2
  var times_right = Map<(List<Text>, Text), Int>(), hits = 0
  for i, question in questions {
    offered = choices.choices(question)
    seen = looks(offered, far)
    pattern = seen.sorted()
    right = seen[offered.find(question.right_answer()) else panic("it's always offered")]
    if i < half {
      times_right.get_or_insert((pattern, right), 0) += 1
    } else if seen.max_by(look => times_right.get((pattern, look)) else 0) == right {
      hits += 1
    }
  }

  (100 * hits).ceil_div(questions.size - half)
}

// The questions about 3,000 manuscripts, where each slip shapes this share of them.
fn lessons(slip_rate: F64, most_changes: Int) -> List<Question> {
  var rng = random.new(1), questions = List<Question>()
  for _ in 0..3_000 {
    focus = Focus { on_pages: rng.chance(slip_rate), on_side: rng.chance(slip_rate) }
    changes: List<Change> = match rng.between(0, most_changes) {
      0 => []
      1 => if rng.chance(0.5) { [:lose_leaf] } else { [:add_leaf] }
      else => [:lose_leaf, :add_leaf]
    }

    manuscript = invent(edit rng, Order {
      direction: if rng.chance(0.5) { :right_to_left } else { :left_to_right },
      quire_count: if changes.is_empty() and rng.chance(0.5) { 2 } else { 3 },
      is_thin: focus.on_pages,
      changes,
    })

    questions.extend(lesson.plan(edit rng, manuscript, focus))
  }

  questions
}

// "Close" could mean several things, from telling no gaps apart to telling all of them.
fn best_score(questions: [Question]) -> Int {
  [1, 2, 3, 4, 100].map(far => score(questions, far)).max() else panic("there are five scores")
}

// Joins, facing pages and missing scans on regular quires, and then on irregular ones.
fn six_scores(questions: [Question]) -> List<Int> {
  var scores = List<Int>()
  for is_regular in [true, false] {
    for skill in Skill.all {
      own = questions.filter(it => it.form.skill == skill and it.quire.is_regular() == is_regular)
      scores.push(best_score(own))
    }
  }

  scores
}

test "a guesser is right at most three times in five, with and without slips and changes" {
  set_time_limit(120s)
  expect six_scores(lessons(0.5, 2)).filter(percent => percent > 60) == []
}

// Someone who really guesses would slip in nearly every manuscript, and so get only thin ones.
test "a guesser who always slips, or never does, is right at most three times in five" {
  set_time_limit(120s)
  expect six_scores(lessons(each(0.0, 1.0), 1)).filter(percent => percent > 60) == []
}

// A skill's other forms could hide one that gives itself away. The two kinds of run count as one.
test "a guesser who's only asked one form of question is right at most three times in five" {
  set_time_limit(120s)
  var by_form = Map<(Form, Bool), List<Question>>()
  for question in lessons(0.5, 2) {
    form = if question.form == :text_break { Form.strip } else { question.form }
    by_form.get_or_insert((form, question.quire.is_regular()), []).push(question)
  }

  expect by_form.map((kind, own) => (kind, best_score(own))).filter(it => it.1 > 60) == []
}
