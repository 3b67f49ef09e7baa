// How many right answers in a row the learner has given, for each skill.
import json { Json }
import ./question { Skill }

pub const secure_run = 3

pub type Run = Int where 0 <= it <= secure_run

pub data Runs { joins: Run = 0, facing: Run = 0, gaps: Run = 0 }
pub Runs is Json

pub fn Runs.of(self, skill: Skill) -> Run {
  match skill {
    :joins => @joins
    :facing => @facing
    :gaps => @gaps
  }
}

pub fn Runs.is_secure(self) -> Bool {
  claim result == every skill: Skill { @of(skill) == 3 }

  @joins == secure_run and @facing == secure_run and @gaps == secure_run
}

// How one answer was marked.
pub data Mark { skill: Skill, is_right: Bool }

// A right answer lengthens its own run, and a miss ends it. But once all three runs are complete
// they're kept, so a later miss takes nothing away.
pub spec fn Runs.comes_after(self, was: Runs, mark: Mark) -> Bool {
  if was.is_secure() { return self == was }
  @of(mark.skill) == (if mark.is_right { min(was.of(mark.skill) + 1, 3) } else { 0 })
    and every other: Skill { other == mark.skill or @of(other) == was.of(other) }
}

pub fn Runs.record(edit self, skill: Skill, is_right: Bool) {
  claim @comes_after(old self, Mark { skill, is_right })

  if @is_secure() { return }
  run = if is_right { min(@of(skill) + 1, secure_run) } else { 0 }
  match skill {
    :joins => @joins = run
    :facing => @facing = run
    :gaps => @gaps = run
  }
}
