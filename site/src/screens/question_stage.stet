// The quire that a question is about. It stays shut until there's an answer, and then unfolds.
import icons { Icon }
import messages
import ../drawing/bundle { Bundle, Marks }
import ../drawing/chart_view { Chart }
import ../drawing/pose { Pose }
import ../drawing/unfolding
import ../rules/manuscript { Manuscript }
import ../rules/pages { Direction }
import ../rules/question { Answer, Question }
import ./catalog
import ./controls { DirectionSwitch }

table Say    | text: Literal? {
  stays_shut | `The quire stays shut until you answer.`
  again      | `Unfold again`
  mirrored   | `As if read the other way. The same leaves are joined.`
}

Say is translated

pub view QuestionStage(manuscript: Manuscript, question: Question, given: Answer?) {
  var pose = Pose.shut
  var direction: Direction = question.direction
  var replays = 0
  live marks = if given is some(answer) { unfolding.marks(question, answer) } else { Marks {} }

  task unfold {
    run while given is not none
    restart on @replays

    // Continue has just taken the focus, which in a short window scrolls the quire out of sight.
    is_explaining = given != question.right_answer() or @replays > 0
    if is_explaining { Window.scroll_into_view("unfolding") }

    if @pose != :shut {
      @pose = :shut
      await sleep(1s)
    }

    // After a miss, it stops at the fan to show how all of the sheets nest.
    if is_explaining {
      @pose = :fanned
      await sleep(1.8s)
    }

    @pose = unfolding.last_pose(question)
  }

  <section id="unfolding" class="stage unfolds">
    <header>
      <catalog.Title manuscript={manuscript}/>
      <catalog.Extent quires={manuscript.quires} quire={question.quire}/>
    </header>
    <div class="picture">
      <Bundle quire={question.quire} direction={@direction} pose={@pose} marks={@marks}/>
      if @direction != question.direction { <p class="mirrored">{say(:mirrored)}</p> }
    </div>
    <Chart quire={question.quire} direction={@direction} marks={@marks} is_hidden={given is none}/>
    <footer>
      if given is none {
        <p>{say(:stays_shut)}</p>
      } else {
        <button class="ghost" aria-label={say(:again)} on.click={@replays += 1}>
          <Icon name={icons.rotate_ccw}/><span class="wide-only">{say(:again)}</span>
        </button>
        <DirectionSwitch direction={@direction} on.choose={@direction = value}/>
      }
    </footer>
  </section>
}
