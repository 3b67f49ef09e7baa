// The screen that asks one question.
import icons { Icon }
import messages
import ../rules/drill { Drill }
import ../rules/question { Question }
import ../study
import ./catalog
import ./choice_grid { ChoiceGrid }
import ./explanation { Explanation }
import ./progress { Progress }
import ./prompts
import ./question_stage { QuestionStage }
import ./scan_strip { ScanStrip }

table Say                           | text: Literal? {
  position(number: Int, count: Int) | `Question {number} of {count}`
  next                              | `Continue`
  page_practice                     | `Extra practice: pages and leaves`
  side_practice                     | `Extra practice: left and right`
}

Say is translated

pub view Asking(drill: Drill, question: Question) {
  live given = drill.given_answer()

  // Starting over can leave the same question showing. Its stage has to start afresh.
  <QuestionStage
    key={study.fresh_starts}
    manuscript={drill.manuscript}
    question={question}
    given={@given}
  />
  <section class="panel">
    <hgroup>
      <p class="eyebrow">
        <span>{say(:position(drill.position + 1, drill.questions.size))}</span>
        if drill.practiced_slip() is some(slip) {
          <span class="badge warning">
            {say(if slip == :wrong_side { :side_practice } else { :page_practice })}
          </span>
        }
      </p>
      <h2 id="prompt" tabindex="-1">{prompts.prompt(question)}</h2>
      <p>{prompts.context(question)}</p>
    </hgroup>
    for note in catalog.changes(question.quire) {
      <p class="change"><Icon name={icons.scroll_text}/>{note}</p>
    }
    if question.form is :strip | :text_break {
      <ScanStrip question={question} is_answered={@given is not none}/>
    }
    <ChoiceGrid question={question} given={@given} on.choose={study.answer(question, value)}/>
    if @given is some(given) {
      <Explanation question={question} given={given}/>
      <button class="primary large" autofocus aria-describedby="explanation" on.click={move_on()}>
        {say(:next)}
      </button>
    }
    <Progress drill={drill}/>
  </section>
}

fn move_on() {
  study.move_on()
  Window.focus("prompt")
}
