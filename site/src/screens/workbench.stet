// A quire to handle freely, with nothing asked and nothing scored.
import messages
import ../drawing/bundle { Bundle, Marks }
import ../drawing/chart_view { Chart }
import ../drawing/pose { Pose }
import ../rules/pages { Direction, Page, recto, verso }
import ../rules/quire { Quire }
import ../words { page_name }
import ./controls { DirectionSwitch }

table Say                                      | text: Literal? {
  title                                        | `Workbench`
  intro                                        | `Pick any leaf in the row under the quire. Nothing here is scored.`
  looks                                        | `How to show the quire`
  fanned                                       | `Fanned`
  apart                                        | `Pulled apart`
  open                                         | `Open`
  sheets                                       | `Sheets`
  totals(sheets: Int, leaves: Int, pages: Int) | `Sheets: {sheets} · Leaves: {leaves} · Pages: {pages}`
  joined(leaf: Int, other: Int)                | `Leaf {leaf} joins leaf {other}`
  single(leaf: Int)                            | `Leaf {leaf} joins no other`
  page_facts(scan: Int, hand: pages.Hand)      | `Scan {scan}, on the {hand, select, left {left} other {right}}`
  faces(page: Text)                            | `Faces {page}`
  outside                                      | `On the outside`
}

Say is translated

table Look | label: Say {
  fanned   | :fanned
  apart    | :apart
  open     | :open
}

var bundle_shown = quire.regular(1, 4)
var direction = Direction.right_to_left
var look = Look.fanned
var page = verso(2)

live marks = Marks { lit: @bundle_shown.with_partner(@page.leaf) }

live stance: Pose = match @look {
  :fanned => :fanned
  :apart => :apart(@bundle_shown.sheet_of(@page.leaf))
  :open => pose.open_at(@bundle_shown, @page)
}

fn rebind(sheet_count: Int) {
  @bundle_shown = quire.regular(1, sheet_count)
  @page.leaf = min(@page.leaf, @bundle_shown.last_leaf())
}

fn open_at(chosen: Page) {
  @page = chosen
  @look = :open
}

pub view Workbench() {
  <section class="stage">
    <header>
      <div class="segmented" role="group" aria-label={say(:looks)}>
        for choice in Look.all {
          <button aria-pressed={choice == @look} on.click={@look = choice}>
            {say(choice.label)}
          </button>
        }
      </div>
    </header>
    <div class="picture">
      <Bundle quire={@bundle_shown} direction={@direction} stance={@stance} marks={@marks}/>
    </div>
    <Chart
      quire={@bundle_shown}
      direction={@direction}
      marks={@marks}
      is_pickable
      on.pick={@page.leaf = value}
    />
  </section>
  <section class="panel">
    <hgroup><p class="eyebrow">{say(:title)}</p><Joined/><p>{say(:intro)}</p></hgroup>
    <div class="sides">
      for side in [recto(@page.leaf), verso(@page.leaf)] key side.side { <PageFacts shown={side}/> }
    </div>
    <DirectionSwitch direction={@direction} on.choose={@direction = value}/>
    <SheetSlider/>
  </section>
}

view Joined() {
  <h2 aria-live="polite">
    match @bundle_shown.partner(@page.leaf) {
      some(other) => "{say(:joined(@page.leaf, other))}"
      none => "{say(:single(@page.leaf))}"
    }
  </h2>
}

view PageFacts(shown: Page) {
  <button
    class="plain side"
    aria-pressed={@look == :open and shown == @page}
    on.click={open_at(shown)}
  >
    <strong>{page_name(shown)}</strong>
    <span>{say(:page_facts(shown.scan(), pages.hand(shown.side, @direction)))}</span>
    <span>
      if @bundle_shown.has_leaf(shown.facing().leaf) {
        {say(:faces(page_name(shown.facing())))}
      } else {
        {say(:outside)}
      }
    </span>
  </button>
}

view SheetSlider() {
  live sheet_count = @bundle_shown.sheets.count(sheet => sheet is not :added(_))
  live leaf_count = @bundle_shown.leaf_count()

  <label>
    <span class="totals">{say(:totals(@sheet_count, @leaf_count, 2 * @leaf_count))}</span>
    <input
      type="range"
      aria-label={say(:sheets)}
      min="1"
      max="6"
      value={@sheet_count}
      on.input={rebind(value)}
    />
  </label>
}
