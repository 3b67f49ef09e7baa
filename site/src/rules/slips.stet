// What each slip leads a learner to pick, said without the code that offers the choices or finds
// their slips. diagnosis.stet is proved against this.
import ./diagnosis { Slip }
import ./pages { Page }
import ./question { Answer, Question }
import ./truth { hand_of, is_scan_of_leaf, scan_of, share_a_sheet }

// Whether this slip is behind a wrong answer.
pub spec fn explains(slip: Slip, question: Question, answer: Answer) -> Bool {
  match slip {
    :pages_for_leaves => mixes_pages_and_leaves(question, answer)
    :wrong_side => opens_from_wrong_side(question, answer)

    // One number can come from either slip, and then it's put down to the more basic one.
    :overlooked_change =>
      takes_quire_as_regular(question, answer) and not mixes_pages_and_leaves(question, answer)
  }
}

// Whether someone who's one leaf out would be told that they mix up pages and leaves.
pub spec fn blames_a_miscount(question: Question) -> Bool {
  any leaf: Int {
    truth.share_a_sheet(question.quire, question.page.leaf, leaf)
      and (mixes_pages_and_leaves(question, :leaf(leaf - 1))
        or mixes_pages_and_leaves(question, :leaf(leaf + 1)))
  }
}

spec fn mixes_pages_and_leaves(question: Question, answer: Answer) -> Bool {
  (quire, page) = (question.quire, question.page)
  match (question.form, answer) {
    // A leaf's other page is taken for another leaf.
    (:join | :faced_when_new, :page(picked)) => picked.leaf == page.leaf
    (:facing_scan, :scan(scan)) => is_scan_of_leaf(scan, page.leaf)
    (:opening, :opening(pair)) =>
      pair.left.leaf == pair.right.leaf or pair.left.side == pair.right.side

    // A whole leaf is taken for one scan, or one page for a whole leaf.
    (:strip | :missing_number | :camera, :both_sides(leaf)) => leaf == page.leaf
    (:loose_sheet, :page(picked)) => share_a_sheet(quire, page.leaf, picked.leaf)

    // A scan's number is taken for a leaf's. If that leaf has no partner here, the learner counts
    // in from the two ends of the quire's scans.
    (:missing_number, :page(picked)) => picked.leaf == scan_of(page) and picked.side == page.side
    (:join_by_scan, :leaf(leaf)) => if truth.stands_alone(quire, scan_of(page)) {
      scan_of(page) - (2 * quire.first_leaf - 1) == 2 * quire.last_leaf() - leaf
    } else {
      share_a_sheet(quire, scan_of(page), leaf)
    }
    else => false
  }
}

spec fn opens_from_wrong_side(question: Question, answer: Answer) -> Bool {
  hand = hand_of(question.page, question.direction)
  match (question.form, answer) {
    (:opening, :opening(pair)) => question.page
      == if hand == :left { pair.right } else { pair.left }
    (:camera, :page(picked)) => hand_of(picked, question.direction) != hand
    else => false
  }
}

// The answer takes the leaves' numbers at face value, as if none had been lost or added.
spec fn takes_quire_as_regular(question: Question, answer: Answer) -> Bool {
  (quire, page) = (question.quire, question.page)
  match (question.form, answer) {
    (:join | :join_by_scan, :leaf(leaf)) | (:loose_sheet, :both_sides(leaf)) =>
      leaf != page.leaf and page.leaf - quire.first_leaf == quire.last_leaf() - leaf
    (:faced_when_new, :page(picked)) =>
      picked.leaf != page.leaf and (scan_of(picked) - scan_of(page)).abs() == 1
    (:text_break, :page(_) | :both_sides(_)) => true
    else => false
  }
}
