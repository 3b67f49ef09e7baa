// The end of a manuscript: all of its quires, how the questions went, and what comes next.
import icons { Icon }
import messages
import ../drawing/bundle { Bundle }
import ../drawing/chart_view { Chart }
import ../rules/drill { Drill }
import ../rules/pages { Direction }
import ../rules/question { Answer, Question }
import ../study
import ./catalog
import ./progress { Progress }
import ./prompts

table Say                          | text: Literal? {
  finished(number: Int)            | `Manuscript {number} is finished`
  score(right: Int, count: Int)    | `{right} of {count} correct`
  was_right                        | `Correct`
  was_missed                       | `Missed`
  correction(answer: Text)         | `Answer: {answer}`
  coming                           | `Your next manuscript`
  other_side(direction: Direction) | `It opens from the other side, and is read from {direction, select, right_to_left {right to left} other {left to right}}.`
  same_side                        | `You opened this one from the wrong side, so the next is read the same way, with two extra questions on left and right.`
  thin                             | `You mixed up pages and leaves, so the next has thin quires, and two extra questions on scan numbers.`
  one_change                       | `You're secure on regular quires, so one of its quires has a leaf lost or added.`
  two_changes                      | `You're secure on irregular quires too, so one of its quires has both a lost leaf and an added one.`
  open_next                        | `Open the next manuscript`
}

Say is translated

pub view Summary(drill: Drill) {
  <section class="stage">
    <header><catalog.Title manuscript={drill.manuscript}/></header>
    for quire in drill.manuscript.quires key quire.first_leaf {
      <div class="quire" class.only={drill.manuscript.quires.size == 1}>
        <div class="picture">
          <Bundle quire={quire} direction={drill.manuscript.work.direction} pose={:fanned}/>
        </div>
        <Chart quire={quire} direction={drill.manuscript.work.direction}/>
      </div>
    }
  </section>
  <section class="panel">
    <hgroup>
      <p class="eyebrow">{say(:finished(drill.manuscripts_finished + 1))}</p>
      <h2 id="prompt" tabindex="-1">
        {say(:score(drill.right_in_manuscript(), drill.questions.size))}
      </h2>
    </hgroup>
    <div class="coming">
      <h3>{say(:coming)}</h3>
      for i, line in forecast(drill) key i { <p>{say(line)}</p> }
      <button class="primary large" on.click={open_next()}>{say(:open_next)}</button>
    </div>
    <ol class="review">
      for i, given in drill.answers key i { <Review question={drill.questions[i]} given={given}/> }
    </ol>
    <Progress drill={drill}/>
  </section>
}

view Review(question: Question, given: Answer) {
  live is_right = given == question.right_answer()

  <li class.missed={not @is_right}>
    <span
      class="mark"
      role="img"
      aria-label={say(if @is_right { :was_right } else { :was_missed })}
    >
      <Icon name={if @is_right { icons.check } else { icons.x }}/>
    </span>
    <div>
      {prompts.prompt(question)}
      if not @is_right {
        <small>{say(:correction(prompts.answer_text(question.right_answer())))}</small>
      }
    </div>
  </li>
}

fn forecast(drill: Drill) -> List<Say> {
  focus = drill.next_focus()
  var lines: List<Say> = [
    if focus.on_side { :same_side } else { :other_side(drill.next_direction()) },
  ]
  if focus.on_pages { lines.push(:thin) }
  if drill.regular.is_secure() {
    lines.push(if drill.irregular.is_secure() { :two_changes } else { :one_change })
  }

  lines
}

fn open_next() {
  study.open_next_manuscript()
  Window.focus("prompt")
}
