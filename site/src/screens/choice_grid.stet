// A question's four choices, which are marked once one has been picked.
import icons { Icon }
import ../rules/choices
import ../rules/question { Answer, Question }
import ../words { page_name }
import ./prompts

pub view ChoiceGrid(question: Question, given: Answer?, on.choose: Answer) {
  live shown = match given {
    some(answer) => choices.choices_with(question, answer)
    none => choices.choices(question)
  }

  <div class="choices">
    for i, choice in @shown key i {
      is_right = given is not none and choice == question.right_answer()
      is_wrong = given == choice and not is_right
      <button
        class="plain choice"
        class.right={is_right}
        class.wrong={is_wrong}
        aria-label={prompts.answer_text(choice)}
        aria-keyshortcuts="{i + 1}"
        disabled={given is not none}
        on.click={on.choose(choice)}
      >
        <span class="key">
          if is_right {
            <Icon name={icons.check}/>
          } else if is_wrong {
            <Icon name={icons.x}/>
          } else {
            "{i + 1}"
          }
        </span>
        if choice is :opening(pair) {
          <span class="opening" dir="ltr">
            <bdi>{page_name(pair.left)}</bdi>
            <bdi>{page_name(pair.right)}</bdi>
          </span>
        } else {
          <span class="words">{prompts.answer_text(choice)}</span>
        }
      </button>
    }
  </div>
}
