// Says whether an answer was right, which slip it shows, and why the right one is right.
import icons { Icon }
import messages
import ../rules/diagnosis { Slip }
import ../rules/pages { Hand, recto, verso }
import ../rules/question { Answer, Question }
import ../words { page_name }

table Say                               | text: Literal? {
  right                                 | `Correct`
  miss                                  | `Not quite`
  pages_slip                            | `That mixes up pages and leaves`
  side_slip                             | `That opens the book from the wrong side`
  both_slips                            | `That mixes up pages and leaves, and opens from the wrong side`
  change_slip                           | `That overlooks what happened to this quire`
  two_pages(leaf: Int, recto: Text, verso: Text) | `Leaf {leaf} has two pages, {recto} and {verso}, which are back to back.`
  scan_is(scan: Int, page: Text)        | `Scan {scan} is page {page}.`
  two_scans(leaf: Int, first: Int, second: Int) | `Each leaf takes two scans, so leaf {leaf} has scans {first} and {second}.`
  joined(leaf: Int, other: Int)         | `Leaves {leaf} and {other} are the two halves of one sheet.`
  sum(leaf: Int, other: Int, first: Int, last: Int) | `In a regular quire, every pair has the same sum: {leaf} + {other} = {first} + {last}.`
  outer_sheet                           | `The first and last leaves of a regular quire make its outer sheet.`
  count_places                          | `Count in from both ends, and let a lost leaf or a stub keep its place.`
  widowed(leaf: Int)                    | `Leaf {leaf} stands alone, because the other half of its sheet was lost.`
  inserted(leaf: Int)                   | `Leaf {leaf} was added by itself, and only a stub holds it across the fold.`
  both_missing(other: Int)              | `So both sides of leaf {other} stayed in the box too.`
  faces(verso: Text, recto: Text)       | `The back of one leaf faces the front of the next, so {verso} faces {recto}.`
  scans_face(first: Int, second: Int)   | `Those are scans {first} and {second}.`
  hands(recto_hand: Hand)               | `{recto_hand, select, left {This book is read from right to left, so the recto is on the left and the verso on the right.} other {This book is read from left to right, so the verso is on the left and the recto on the right.}}`
  camera_missed(page: Text)             | `That camera was over {page}.`
  faced_lost(page: Text)                | `Page {page} lay against the leaf that's been lost. The numbers were penciled later, so they show no gap.`
  faced_before(page: Text, other: Text) | `Page {page} lay against {other}, until a leaf was put in between them.`
  recto_gap(page: Text)                 | `Two unnumbered versos come in a row, so the recto between them is missing: {page}.`
  verso_gap(page: Text)                 | `Two numbered rectos come in a row, so the verso between them is missing: {page}.`
  book_gap(page: Text)                  | `Every page is here. The text jumps after {page} because the book itself has lost a leaf, so there's nothing to shoot again.`
}

Say is translated

pub view Explanation(question: Question, given: Answer) {
  live is_right = given == question.right_answer()
  live slips = diagnosis.slips_in(question, given)

  <div id="explanation" class="explanation" class.right={@is_right}>
    <h3>
      <Icon name={if @is_right { icons.circle_check } else { icons.lightbulb }}/>
      {say(if @is_right { :right } else { verdict(@slips) })}
    </h3>
    <p>{reasons(question, given).map(it => say(it)).join(" ")}</p>
  </div>
}

fn verdict(slips: [Slip]) -> Say {
  match slips {
    [] => :miss
    [:pages_for_leaves] => :pages_slip
    [:wrong_side] => :side_slip
    [:overlooked_change] => :change_slip
    else => :both_slips
  }
}

fn reasons(question: Question, given: Answer) -> List<Say> {
  page = question.page
  name = page_name(page)
  scan_is = Say.scan_is(page.scan(), name)
  hands = Say.hands(pages.hand(:recto, question.direction))

  var found = List<Say>()
  if question.form is :join_by_scan | :missing_number {
    found.push(:two_scans(page.leaf, recto(page.leaf).scan(), verso(page.leaf).scan()))
  } else if diagnosis.confused_leaf(question, given) is some(leaf) {
    found.push(:two_pages(leaf, page_name(recto(leaf)), page_name(verso(leaf))))
  }

  found + match question.form {
    :join => about_partner(question)
    :join_by_scan => [scan_is] + about_partner(question)
    :loose_sheet => about_partner(question)
    :opening => [about_facing(question), hands]
    :facing_scan => [scan_is, about_facing(question), about_facing_scans(question)]
    :faced_when_new => match question.right_answer() {
      :page(other) => [:faced_before(name, page_name(other))]
      else => [:faced_lost(name)]
    }
    :strip => [if page.side == :recto { :recto_gap(name) } else { :verso_gap(name) }]
    :text_break => [:book_gap(name)]
    :missing_number => [scan_is]
    :camera => [about_facing(question), hands, :camera_missed(name)]
  }
}

fn about_partner(question: Question) -> List<Say> {
  (quire, leaf) = (question.quire, question.page.leaf)
  other = match quire.join(leaf) {
    :partner(partner) => partner
    :partner_lost => return [:widowed(leaf)]
    :added => return [:inserted(leaf)]
  }

  var found: List<Say> = [:joined(leaf, other)]
  if question.form == :loose_sheet { found.push(:both_missing(other)) }
  found.push(
    if not quire.is_regular() {
      :count_places
    } else if quire.sheet_of(leaf) == 0 {
      :outer_sheet
    } else {
      :sum(leaf, other, quire.first_leaf, quire.last_leaf())
    }
  )
  found
}

fn about_facing(question: Question) -> Say {
  earlier = question.earlier_of_opening()
  :faces(page_name(earlier), page_name(earlier.facing()))
}

fn about_facing_scans(question: Question) -> Say {
  earlier = question.earlier_of_opening()
  :scans_face(earlier.scan(), earlier.facing().scan())
}
