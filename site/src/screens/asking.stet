// The screen that asks one question.
import icons { Icon }
import messages
import ../drawing/bundle { Bundle }
import ../drawing/chart_view { Chart }
import ../rules/drill { Drill }
import ../rules/question { Question }
import ../study
import ./catalog
import ./choice_grid { ChoiceGrid }
import ./prompts
import ./scan_strip { ScanStrip }

table Say                           | text: Literal? {
  position(number: Int, count: Int) | `Question {number} of {count}`
  next                              | `Continue`
}

Say is translated

pub view Asking(drill: Drill, question: Question) {
  live given = drill.given_answer()

  <section class="stage">
    <header>
      <catalog.Title book={drill.book}/>
      <catalog.Extent book={drill.book} quire={question.quire}/>
    </header>
    <div class="picture">
      <Bundle quire={question.quire} direction={question.direction} stance={:shut}/>
    </div>
    <Chart quire={question.quire} direction={question.direction} is_hidden/>
  </section>
  <section class="panel">
    <hgroup>
      <p class="eyebrow">{say(:position(drill.position + 1, drill.questions.size))}</p>
      <h2 id="prompt" tabindex="-1">{prompts.prompt(question)}</h2>
      <p>{prompts.context(question)}</p>
    </hgroup>
    for note in catalog.changes(question.quire) {
      <p class="change"><Icon name={icons.scroll_text}/>{note}</p>
    }
    if question.form is :strip | :text_break {
      <ScanStrip question={question} is_answered={@given is not none}/>
    }
    <ChoiceGrid question={question} given={@given} on.choose={study.answer(question, value)}/>
    if @given is not none {
      <button class="primary large" autofocus on.click={move_on()}>{say(:next)}</button>
    }
  </section>
}

fn move_on() {
  study.move_on()
  Window.focus("prompt")
}
