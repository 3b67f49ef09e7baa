// The words of each question, and of its choices.
import messages
import ../rules/pages { Hand, recto, verso }
import ../rules/question { Answer, Question }
import ../words { page_name }

table Say                               | text: Literal? {
  join(leaf: Int)                       | `Which leaf shares a sheet with leaf {leaf}?`
  join_by_scan(scan: Int)               | `Which leaf shares a sheet with the leaf in scan {scan}?`
  opening(page: Text)                   | `What faces page {page}, and on which side?`
  facing_scan(scan: Int)                | `Which scan faces scan {scan}?`
  faced_when_new(page: Text)            | `When the book was new, what faced page {page}?`
  strip                                 | `Which scan is missing from this run?`
  missing_number(scan: Int)             | `Scan {scan} is missing. What has to be shot again?`
  camera(hand: Hand)                    | `The {hand, select, left {left} other {right}} camera didn't fire. Which scan is missing?`
  loose_sheet(leaf: Int)                | `Leaf {leaf} wasn't scanned. Which other scans are missing?`
  about_join                            | `Count in from both ends of the quire.`
  about_scans                           | `Each page gets one scan, and scan 1 is page 1r.`
  about_opening                         | `Pick the way that the book lies open in front of you.`
  about_offset                          | `Its ink left a mark on the page that it first lay against.`
  about_strip                           | `The text jumps somewhere. These are in the order they were shot, and only rectos carry a number.`
  about_camera(before: Int, after: Int) | `The book lay open between leaves {before} and {after}, with a camera over each page.`
  about_loose_sheet                     | `The whole sheet that carries it had come loose, and was left in the box.`
  leaf(leaf: Int)                       | `Leaf {leaf}`
  no_leaf                               | `No leaf`
  pair(left: Text, right: Text)         | `{left} on the left, {right} on the right`
  scan(scan: Int)                       | `Scan {scan}`
  page(page: Text)                      | `Page {page}`
  lost_leaf                             | `A leaf that's now lost`
  both_sides(recto: Text, verso: Text)  | `Both {recto} and {verso}`
  nothing_missing                       | `None`
}

Say is translated

pub fn prompt(question: Question) -> Text {
  page = question.page
  say(match question.form {
    :join => :join(page.leaf)
    :join_by_scan => :join_by_scan(page.scan())
    :opening => :opening(page_name(page))
    :facing_scan => :facing_scan(page.scan())
    :faced_when_new => :faced_when_new(page_name(page))
    :strip | :text_break => :strip
    :missing_number => :missing_number(page.scan())
    :camera => :camera(pages.hand(page.side, question.direction))
    :loose_sheet => :loose_sheet(page.leaf)
  })
}

// The sentence under the prompt, which sets the scene.
pub fn context(question: Question) -> Text {
  earlier_leaf = question.earlier_of_opening().leaf
  say(match question.form {
    :join => :about_join
    :join_by_scan | :facing_scan | :missing_number => :about_scans
    :opening => :about_opening
    :faced_when_new => :about_offset
    :strip | :text_break => :about_strip
    :camera => :about_camera(earlier_leaf, earlier_leaf + 1)
    :loose_sheet => :about_loose_sheet
  })
}

pub fn answer_text(answer: Answer) -> Text {
  say(match answer {
    :leaf(leaf) => :leaf(leaf)
    :no_leaf => :no_leaf
    :opening(pair) => :pair(page_name(pair.left), page_name(pair.right))
    :scan(scan) => :scan(scan)
    :page(page) => :page(page_name(page))
    :lost_leaf => :lost_leaf
    :both_sides(leaf) => :both_sides(page_name(recto(leaf)), page_name(verso(leaf)))
    :nothing_missing => :nothing_missing
  })
}
