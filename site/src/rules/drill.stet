// One learner's way through the drill: the manuscript in hand, the answers so far, and what
// they've mastered.
import json { Json }
import random
import ./diagnosis { Slip }
import ./lesson { Focus }
import ./manuscript { Change, Manuscript, Order, invent, is_bound_to_order }
import ./pages { Direction }
import ./question { Answer, Question }
import ./runs { Mark, Runs }
import ./slips { blames_a_miscount }

pub type Count = Int where 0 <= it

pub type Drill {
  pub readonly manuscripts_finished: Count = 0,
  pub readonly manuscript: Manuscript,
  pub readonly focus: Focus = Focus {},
  pub readonly questions: List<Question>,
  pub readonly answers: List<Answer> = [],

  // The question that's showing. It stays on one that's been answered, while that's explained.
  pub readonly position: Count = 0,
  pub readonly regular: Runs = Runs {},
  pub readonly irregular: Runs = Runs {},
  pub readonly right_count: Count = 0,
  pub readonly miss_count: Count = 0,
}
  // Irregular quires appear only after regular ones are secure.
  claim @regular.is_secure()
    or (@manuscript.is_regular() and every question in @questions { question.quire.is_regular() })
  // Nobody gets that far on fewer than nine right answers.
  claim @regular.joins + @regular.facing + @regular.gaps <= @right_count
  claim @position <= @answers.size <= min(@position + 1, @questions.size)
  // Only an answer changes the runs, and being secure is kept once it's earned.
  claim every method except [answer] { @regular == old @regular and @irregular == old @irregular }
  claim every method {
    (not (old @regular).is_secure() or @regular.is_secure())
      and (not (old @irregular).is_secure() or @irregular.is_secure())
  }
  // No step takes back an answer or a finished manuscript.
  claim every method {
    @right_count >= old @right_count
      and @miss_count >= old @miss_count
      and @manuscripts_finished >= old @manuscripts_finished
  }

// Drills that are already saved call a manuscript a book.
pub Drill is Json {
  manuscript as "book"
  manuscripts_finished as "books_finished"
}

// Everyone begins with the same manuscript, so a trainer can take a group through it together.
pub fn Drill.new() -> Drill {
  claim result.regular == Runs {} and result.irregular == Runs {} and result.right_count == 0
  claim result.manuscript.is_numbered_through() and not result.questions.any(blames_a_miscount)

  begin(1)
}

// The first manuscript is a single Arabic quire.
fn begin(seed: Int) -> Drill {
  var rng = random.new(seed)
  order = Order { direction: :right_to_left, quire_count: 1, is_thin: false, changes: [] }
  manuscript = invent(edit rng, order)
  Drill { manuscript, questions: lesson.plan(edit rng, manuscript, Focus {}) }
}

pub fn Drill.question(self) -> Question? { @questions.get(@position) }

pub fn Drill.given_answer(self) -> Answer? { @answers.get(@position) }

pub fn Drill.answered(self) -> Int { @right_count + @miss_count }

pub fn Drill.is_finished(self) -> Bool { @position == @questions.size }

// The caller names the question that the learner saw, since another tab may have moved on. A
// question is answered only once.
pub fn Drill.answer(edit self, seen: Question, answer: Answer) {
  spec is_open = (old self).question() == seen and (old self).given_answer() is none
  claim if is_open { @answers == old @answers + [answer] } else { identical(self, old self) }
  claim if is_open and answer == seen.right_answer() {
    @right_count == old @right_count + 1 and @miss_count == old @miss_count
  } else {
    @right_count == old @right_count and @regular.is_secure() == (old @regular).is_secure()
  }

  // It's counted once, and stays on the screen with the question that it was given to.
  claim @answered() == (old self).answered() + Int(is_open)
  claim @questions == old @questions
    and @position == old @position
    and @manuscript == old @manuscript
  claim @focus == old @focus and @manuscripts_finished == old @manuscripts_finished

  // It counts toward its own skill, on its own kind of quire.
  spec mark = Mark { skill: seen.form.skill, is_right: answer == seen.right_answer() }
  claim if is_open and seen.quire.is_regular() {
    @regular.comes_after(old @regular, mark) and @irregular == old @irregular
  }

  claim if is_open and not seen.quire.is_regular() {
    @irregular.comes_after(old @irregular, mark) and @regular == old @regular
  }

  if @question() != seen or @given_answer() is not none { return }
  is_right = answer == seen.right_answer()
  @answers.push(answer)
  if is_right { @right_count += 1 } else { @miss_count += 1 }
  edit runs = if seen.quire.is_regular() { @regular } else { @irregular }
  runs.record(seen.form.skill, is_right)
}

// A question can't be skipped.
pub fn Drill.move_on(edit self) {
  claim identical(self, Drill { ..old self, position: @position })
  claim @position == old @position + Int((old self).given_answer() is not none)

  if @position < @answers.size { @position += 1 }
}

pub fn Drill.right_in_manuscript(self) -> Int {
  var count = 0
  for i, answer in @answers {
    if answer == @questions[i].right_answer() { count += 1 }
  }

  count
}

// The slip that the question on the screen was added to practice, if it's one of those.
pub fn Drill.practiced_slip(self) -> Slip? { @focus.practice().get(@position) }

pub fn Drill.has_slipped(self, slip: Slip) -> Bool {
  claim result
    == any i in 0..@answers.size { diagnosis.slips_in(@questions[i], @answers[i]).has(slip) }

  for i, answer in @answers {
    if diagnosis.slips_in(@questions[i], answer).has(slip) { return true }
  }

  false
}

pub fn Drill.next_focus(self) -> Focus {
  Focus { on_pages: @has_slipped(:pages_for_leaves), on_side: @has_slipped(:wrong_side) }
}

// The direction alternates, unless this one needs more practice.
pub fn Drill.next_direction(self) -> Direction {
  direction = @manuscript.work.direction
  if @has_slipped(:wrong_side) { direction } else { direction.opposite() }
}

pub fn Drill.open_next_manuscript(edit self, seed: Int) {
  claim @right_count == old @right_count and @miss_count == old @miss_count
  claim if not (old self).is_finished() {
    identical(self, old self)
  } else {
    spec was = old self
    @answers.is_empty()
      and @focus.on_pages == was.has_slipped(:pages_for_leaves)
      and @focus.on_side == was.has_slipped(:wrong_side)
      and (@manuscript.work.direction == was.manuscript.work.direction)
        == was.has_slipped(:wrong_side)
  }

  claim if (old self).is_finished() {
    @manuscript.is_numbered_through()
      and (every quire in @manuscript.quires { is_bound_to_order(quire, @focus.on_pages) })
      and if not @regular.is_secure() {
        @manuscript.is_regular()
      } else if not @irregular.is_secure() {
        @manuscript.has_only([:lose_leaf]) or @manuscript.has_only([:add_leaf])
      } else {
        @manuscript.has_only([:lose_leaf, :add_leaf])
      }
  }

  claim if (old self).is_finished() {
    lesson.has_practice(@questions, @focus) and lesson.covers_skills(@questions, @manuscript)
  }

  claim if (old self).is_finished() { not @questions.any(blames_a_miscount) }

  // The questions are about the manuscript that's named above them, as it's read.
  claim if (old self).is_finished() {
    every question in @questions {
      @manuscript.quires.has(question.quire) and question.direction == @manuscript.work.direction
    }
  }

  if not @is_finished() { return }
  var rng = random.new(seed)
  focus = @next_focus()
  manuscript = invent(edit rng, Order {
    direction: @next_direction(),
    quire_count: if @manuscripts_finished == 0 { 2 } else { 3 },
    is_thin: focus.on_pages,
    changes: @next_changes(rng.chance(0.5)),
  })

  questions = lesson.plan(edit rng, manuscript, focus)
  manuscripts_finished = @manuscripts_finished + 1
  self = Drill {
    ..self,
    manuscripts_finished,
    manuscript,
    focus,
    questions,
    answers: [],
    position: 0,
  }
}

// A manuscript has no change, then one at a time, and at last both in the same quire.
fn Drill.next_changes(self, is_loss: Bool) -> List<Change> {
  if not @regular.is_secure() { return [] }
  if @irregular.is_secure() { return [:lose_leaf, :add_leaf] }
  if is_loss { [:lose_leaf] } else { [:add_leaf] }
}
