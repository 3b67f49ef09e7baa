// How many right answers in a row the learner has given, for each skill.
import json { Json }
import ./question { Skill }

pub const secure_run = 3

pub type Run = Int where 0 <= it <= secure_run

pub data Runs { joins: Run = 0, facing: Run = 0, gaps: Run = 0 }
pub Runs is Json

pub fn Runs.of(self, skill: Skill) -> Run {
  match skill {
    :joins => @joins
    :facing => @facing
    :gaps => @gaps
  }
}

pub fn Runs.is_secure(self) -> Bool {
  claim result == every skill: Skill { @of(skill) == 3 }

  @joins == secure_run and @facing == secure_run and @gaps == secure_run
}

// Once all three runs are complete they're kept, so a later miss takes nothing away.
pub fn Runs.record(edit self, skill: Skill, is_right: Bool) {
  claim if (old self).is_secure() {
    self == old self
  } else {
    @of(skill) == if is_right { min((old self).of(skill) + 1, 3) } else { 0 }
  }

  claim every other: Skill { other == skill or @of(other) == (old self).of(other) }

  if @is_secure() { return }
  run = if is_right { min(@of(skill) + 1, secure_run) } else { 0 }
  match skill {
    :joins => @joins = run
    :facing => @facing = run
    :gaps => @gaps = run
  }
}
