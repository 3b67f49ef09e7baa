// A quire to handle freely, with nothing asked and nothing scored.
import messages
import ../drawing/bundle { Bundle, Marks }
import ../drawing/chart_view { Chart }
import ../drawing/pose { Pose }
import ../rules/bench { Bench }
import ../rules/pages { Direction, Page, recto, verso }
import ../study
import ../words { page_name }
import ./controls { DirectionSwitch }
import ./repair_tools { RepairTools }

table Say                                      | text: Literal? {
  title                                        | `Workbench`
  intro                                        | `Pick any leaf in the row under the quire. Nothing here is scored.`
  looks                                        | `How to show the quire`
  fanned                                       | `Fanned`
  apart                                        | `Pulled apart`
  open                                         | `Open`
  sheets                                       | `Sheets`
  totals(sheets: Int, leaves: Int, pages: Int) | `Sheets: {sheets} · Leaves: {leaves} · Pages: {pages}`
  joined(leaf: Int, other: Int)                | `Leaf {leaf} joins leaf {other}`
  single(leaf: Int)                            | `Leaf {leaf} joins no other`
  page_facts(scan: Int, hand: pages.Hand)      | `Scan {scan}, on the {hand, select, left {left} other {right}}`
  faces(page: Text)                            | `Faces {page}`
  outside                                      | `On the outside`
}

Say is translated

table Look | label: Say {
  fanned   | :fanned
  apart    | :apart
  open     | :open
}

var edited = Bench()
var direction = Direction.right_to_left
var look = Look.fanned

task clear_for_next_learner {
  restart on study.fresh_starts

  @edited = Bench()
  @direction = :right_to_left
  @look = :fanned
}

live bench = @edited.for_learner(study.current.regular)
live leaf = @bench.picked.leaf
live marks = Marks { lit: @bench.quire.with_partner(@leaf), lit_pages: [@bench.picked] }

live pose: Pose = match @look {
  :fanned => :fanned
  :apart => :apart(@bench.quire.sheet_of(@leaf))
  :open => pose.open_at(@bench.quire, @bench.picked)
}

// A change is made to the quire that's showing, which isn't always the one that was last edited.
fn change(step: fn(edit Bench)) {
  @edited = @bench
  step(edit @edited)
}

fn pick(page: Page) { change((edit it) => it.pick(page)) }

fn open_at(page: Page) {
  pick(page)
  @look = :open
}

pub view Workbench() {
  <section class="stage">
    <header>
      <div class="segmented" role="group" aria-label={say(:looks)}>
        for choice in Look.all {
          <button aria-pressed={choice == @look} on.click={@look = choice}>
            {say(choice.label)}
          </button>
        }
      </div>
    </header>
    <div class="picture">
      <Bundle quire={@bench.quire} direction={@direction} pose={@pose} marks={@marks}/>
    </div>
    <Chart
      quire={@bench.quire}
      direction={@direction}
      marks={@marks}
      is_pickable
      on.pick={pick(Page { ..@bench.picked, leaf: value })}
    />
  </section>
  <section class="panel">
    <hgroup><p class="eyebrow">{say(:title)}</p><Joined/><p>{say(:intro)}</p></hgroup>
    <div class="sides">
      for side in [recto(@leaf), verso(@leaf)] key side.side { <PageFacts shown={side}/> }
    </div>
    <DirectionSwitch direction={@direction} on.choose={@direction = value}/>
    <SheetSlider/>
    <RepairTools
      bench={@bench}
      is_unlocked={study.current.regular.is_secure()}
      on.cut={change((edit it) => it.cut())}
      on.add={change((edit it) => it.add())}
      on.mend={change((edit it) => it.rebind(it.sheet_count()))}
    />
  </section>
}

view Joined() {
  <h2 aria-live="polite">
    match @bench.quire.partner(@leaf) {
      some(other) => "{say(:joined(@leaf, other))}"
      none => "{say(:single(@leaf))}"
    }
  </h2>
}

view PageFacts(shown: Page) {
  <button
    class="plain side"
    aria-pressed={@look == :open and shown == @bench.picked}
    on.click={open_at(shown)}
  >
    <strong>{page_name(shown)}</strong>
    <span>{say(:page_facts(shown.scan(), pages.hand(shown.side, @direction)))}</span>
    <span>
      if @bench.quire.has_leaf(shown.facing().leaf) {
        {say(:faces(page_name(shown.facing())))}
      } else {
        {say(:outside)}
      }
    </span>
  </button>
}

view SheetSlider() {
  live leaf_count = @bench.quire.leaf_count()

  <label>
    <span class="totals">{say(:totals(@bench.sheet_count(), @leaf_count, 2 * @leaf_count))}</span>
    <input
      type="range"
      aria-label={say(:sheets)}
      min="1"
      max="6"
      value={@bench.sheet_count()}
      on.input={change((edit it) => it.rebind(value))}
    />
  </label>
}
