// Short steps that give a newcomer the words that the drill uses.
import messages
import ../drawing/bundle { Bundle, Marks }
import ../drawing/chart_view { Chart }
import ../drawing/pose { Pose }
import ../rules/guide_steps { Step }
import ../rules/pages { Direction, recto, verso }
import ../rules/quire { Quire }
import ../study
import ./controls { DirectionSwitch }

table Say                                     | text: Literal? {
  step(number: Int, count: Int)               | `Step {number} of {count}`
  quires                                      | `A book is made of folded sheets`
  about_quires                                | `Fold a few sheets, tuck one inside another, and you have a <b>quire</b>. Once you know how they nest, you can tell which leaves are joined, which pages face each other, and when a scan is missing.`
  sheets                                      | `One sheet makes two leaves`
  about_sheets                                | `Each half of a <b>sheet</b> is a <b>leaf</b>. The first leaf joins the last, the second joins the second to last, and so on to the middle. So if leaf 2 comes loose, leaf 7 goes with it.`
  sides                                       | `One leaf makes two pages`
  about_sides                                 | `The side that's read first is the <b>recto</b>, and its back is the <b>verso</b>. Leaf 3 has pages 3r and 3v. Each <b>page</b> gets a scan, so those are scans 5 and 6.`
  openings                                    | `Facing pages are on different leaves`
  about_openings                              | `Turn leaf 3, and its back comes to lie beside the front of leaf 4. So 3v <b>faces</b> 4r. In an Arabic book like this one, the recto is always on the left.`
  directions                                  | `Direction changes only the view`
  about_directions                            | `A Coptic book opens from the other side, so its rectos are on the right. Switch the direction, and watch: the picture turns around, but leaf 2 still joins leaf 7.`
  loss                                        | `A leaf can be lost`
  about_loss                                  | `This quire has lost its third leaf. The surviving leaves are numbered without gaps. Leaf 5 shared the lost leaf's sheet, so it stands alone. The text breaks at the loss, between 2v and 3r, though no scan is missing: those are scans 4 and 5.`
  addition                                    | `A leaf can be added`
  about_addition                              | `This quire is whole, and leaf 3 was added to it later. It joins no leaf. A <b>stub</b> holds it across the fold, and shows between 7v and 8r. A stub gets no number or scan, so those pages are scans 14 and 15.`
  back                                        | `Back`
  next                                        | `Next`
  start                                       | `Start the drill`
  skip                                        | `Skip to the drill`
  count(sheets: Int, leaves: Int, pages: Int) | `{sheets} sheets make {leaves} leaves and {pages} pages.`
  count_now(leaves: Int, pages: Int)          | `It now has {leaves} leaves and {pages} pages.`
}

Say is translated

table wording(step: Step) -> (Say, Say) {
  :quires     => (:quires, :about_quires)
  :sheets     => (:sheets, :about_sheets)
  :sides      => (:sides, :about_sides)
  :openings   => (:openings, :about_openings)
  :directions => (:directions, :about_directions)
  :loss       => (:loss, :about_loss)
  :addition   => (:addition, :about_addition)
}

fn pose_for(step: Step) -> Pose {
  sample = step.quire()
  match step {
    :quires | :directions | :loss => :fanned
    :sheets => :apart(sample.sheet_of(2))
    :sides => pose.open_at(sample, recto(3))
    :openings => pose.open_at(sample, verso(3))

    // A fan would hide the stub behind the inner leaves.
    :addition => :apart(sample.sheet_of(3))
  }
}

fn marks(step: Step) -> Marks {
  match step {
    :quires => Marks {}
    :sheets | :directions => Marks { lit: step.quire().with_partner(2) }
    :sides => Marks { lit: [3], lit_pages: [recto(3)] }
    :openings => Marks { lit: [3, 4], lit_pages: [verso(3), recto(4)] }
    :loss => Marks { lit: [5] }
    :addition => Marks { lit: [3] }
  }
}

// Only a regular quire's leaves follow from its number of sheets.
fn count(quire: Quire) -> Say {
  leaves = quire.leaf_count()
  if quire.is_regular() { return :count(quire.sheets.size, leaves, 2 * leaves) }
  :count_now(leaves, 2 * leaves)
}

pub view Guide(on.finish) {
  var reached = 0
  var chosen = Direction.right_to_left
  var has_opened = false
  live steps = guide_steps.for_learner(study.current.regular)

  // Starting over in another tab can take away the step that was reached.
  live index = min(@reached, @steps.size - 1)
  live step = @steps[@index]
  live is_last = @index == @steps.size - 1
  live sample = @step.quire()

  // The earlier steps describe an Arabic book, whatever is chosen later.
  live can_turn = Int(@step) >= Int(Step.directions)
  live direction = if @can_turn { @chosen } else { :right_to_left }

  task open_the_quire {
    await sleep(400ms)
    @has_opened = true
  }

  <section class="stage">
    <div class="picture">
      <Bundle
        quire={@sample}
        direction={@direction}
        pose={if @has_opened { pose_for(@step) } else { :shut }}
        marks={marks(@step)}
      />
    </div>
    <Chart quire={@sample} direction={@direction} marks={marks(@step)}/>
    <p class="count">{say(count(@sample))}</p>
  </section>
  <section class="panel guide">
    <StepWords step={@step} step_count={@steps.size}/>
    if @can_turn {
      <DirectionSwitch direction={@chosen} on.choose={@chosen = value}/>
    }
    <div class="buttons">
      if @index > 0 {
        <button class="large" on.click={@reached = @index - 1}>{say(:back)}</button>
      }
      <button
        class="primary large"
        on.click={if @is_last { on.finish() } else { @reached = @index + 1 }}
      >
        {say(if @is_last { :start } else { :next })}
      </button>
    </div>
    if not @is_last {
      <button class="link" on.click={on.finish()}>{say(:skip)}</button>
    }
  </section>
}

view StepWords(step: Step, step_count: Int) {
  (heading, body) = wording(step)

  <hgroup aria-live="polite">
    <p class="eyebrow">{say(:step(Int(step) + 1, step_count))}</p>
    <h2>{say(heading)}</h2>
    <p class="body">
      for i, part in say_parts(body) key i {
        if part.tag == "b" { <dfn>{part.text}</dfn> } else { {part.text} }
      }
    </p>
  </hgroup>
}
