// What "secure" means, in terms of all the answers that a learner has given. The drill keeps only
// its runs, so this file proves that they're enough. The page runs none of it.
import ./drill { Drill }
import ./question { Answer, Question, Skill }
import ./runs { Mark, Runs }

// All that a learner can do to a drill, short of starting over.
pub type Step = answer(seen: Question, given: Answer) | move_on | open_next_manuscript(seed: Int)

// Whatever steps are taken, the learner is secure on each kind of quire just if they've earned it.
pub fn secure_means_three_in_a_row(steps: [Step]) -> ProofOnly<Bool> {
  claim result

  var drill = Drill()
  spec var regular: [Mark] = []
  spec var irregular: [Mark] = []
  for step in steps {
    // The proof rests on this: after each step, the runs still sum up all the marks so far.
    invariant sums_up(drill.regular, regular) and sums_up(drill.irregular, irregular)

    match step {
      :answer(seen, given) => {
        is_open = drill.question() == seen and drill.given_answer() is none
        spec was = drill
        drill.answer(seen, given)
        spec mark = Mark { skill: seen.form.skill, is_right: given == seen.right_answer() }
        if is_open {
          if seen.quire.is_regular() {
            proof one_more_mark(was.regular, drill.regular, regular, mark)
            spec regular = regular + [mark]
          } else {
            // The same holds of the other kind of quire.
            proof one_more_mark(was.irregular, drill.irregular, irregular, mark)
            spec irregular = irregular + [mark]
          }
        }
      }
      :move_on => drill.move_on()
      :open_next_manuscript(seed) => drill.open_next_manuscript(seed)
    }
  }

  proof_only(
    drill.regular.is_secure() == has_earned(regular)
      and drill.irregular.is_secure() == has_earned(irregular)
      and (has_earned(regular) or drill.manuscript.is_regular())
  )
}

// At some time, the latest three answers were right in every skill at once.
spec fn has_earned(marks: [Mark]) -> Bool {
  any count in 0..=marks.size {
    every skill: Skill { ends_right(marks[..count], skill, 3) }
  }
}

// The latest answers in this skill, this many of them, were all right.
spec fn ends_right(marks: [Mark], skill: Skill, count: Int) -> Bool {
  own = marks.filter(mark => mark.skill == skill)
  own.size >= count and every i in own.size - count..own.size { own[i].is_right }
}

// Until the learner is secure, each run is as long as the right answers that its skill ends with.
spec fn sums_up(runs: Runs, marks: [Mark]) -> Bool {
  runs.is_secure() == has_earned(marks)
    and (runs.is_secure() or every skill: Skill { is_run(runs.of(skill), marks, skill) })
}

spec fn is_run(run: Int, marks: [Mark], skill: Skill) -> Bool {
  ends_right(marks, skill, run) and (run == 3 or not ends_right(marks, skill, run + 1))
}

proof fn one_more_in_run(run: Int, marks: [Mark], mark: Mark, skill: Skill) {
  require 0 <= run <= 3 and is_run(run, marks, skill)

  spec next = if mark.skill != skill { run } else if mark.is_right { min(run + 1, 3) } else { 0 }
  claim is_run(next, marks + [mark], skill)
  claim ends_right(marks + [mark], skill, 3) == (next == 3)
}

proof fn one_more_to_earn(marks: [Mark], mark: Mark) {
  claim has_earned(marks + [mark])
    == (has_earned(marks) or every skill: Skill { ends_right(marks + [mark], skill, 3) })
}

proof fn one_more_mark(was: Runs, now: Runs, marks: [Mark], mark: Mark) {
  require sums_up(was, marks) and now.comes_after(was, mark)
  claim sums_up(now, marks + [mark])

  one_more_to_earn(marks, mark)

  // Before the learner is secure, each of the three runs still matches its own skill's answers.
  if not was.is_secure() {
    one_more_in_run(was.joins, marks, mark, :joins)
    one_more_in_run(was.facing, marks, mark, :facing)
    one_more_in_run(was.gaps, marks, mark, :gaps)
  }
}
