// The guide's steps, the quire that each one draws, and who gets to see them.
import ./quire { Quire }
import ./runs { Runs }

pub type Step = quires | sheets | sides | openings | directions | loss | addition

const whole = quire.regular(1, 4)

pub fn Step.quire(self) -> Quire {
  match self {
    :quires | :sheets | :sides | :openings | :directions => whole
    :loss => Quire { ..whole, sheets: [:intact, :intact, :lost(:first), :intact] }
    :addition => Quire { ..whole, sheets: [:intact, :intact, :added(:first), :intact, :intact] }
  }
}

const first_steps: List<Step> = [:quires, :sheets, :sides, :openings, :directions]

// `regular` is how the learner has done on regular quires.
pub fn for_learner(regular: Runs) -> List<Step> {
  // Irregular quires appear only after regular ones are secure, and no other step is held back.
  claim every step: Step {
    result.has(step) == (regular.is_secure() or step.quire().is_regular())
  }

  // The steps keep their order.
  claim every i, step in result { Int(step) == i }

  if regular.is_secure() { Step.all } else { first_steps }
}
