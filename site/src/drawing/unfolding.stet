// How a quire is shown to explain an answer.
import ../rules/pages
import ../rules/question { Answer, Question }
import ../rules/truth
import ./bundle { Marks }
import ./pose { Pose }

// A question about a sheet ends with that sheet pulled out. Any other ends with the book open.
pub fn last_pose(question: Question) -> Pose {
  claim shows_answer(question, result)

  (quire, page) = (question.quire, question.page)
  if question.is_about_sheet() { return :apart(quire.sheet_of(page.leaf)) }
  if question.form is :faced_when_new | :text_break { return pose.open_as_bound(quire, page) }
  pose.open_at(quire, page)
}

// The picture never hides the answer, or shows some other leaf in its place.
spec fn shows_answer(question: Question, shown: Pose) -> Bool {
  (quire, page) = (question.quire, question.page)
  own = quire.place_of(page.leaf)
  if question.form is :join | :join_by_scan | :loose_sheet {
    return shown == :apart(quire.depth(own))
  }

  :open(turned, unturned) = shown else return false
  if own != (if page.side == :verso { turned } else { unturned }) { return false }

  // What the page first lay against is open beside it, or stands in the middle.
  if question.form is :faced_when_new | :text_break {
    return every place in 0..quire.place_count() {
      (not truth.lay_against(quire, page, place) or turned <= place <= unturned)
        and not (turned < place < unturned and quire.content(place) == :original_leaf)
    }
  }

  // Otherwise it's open beside the page that it touches today.
  quire.leaf_at(turned) is some(leaf) and quire.leaf_at(unturned) == leaf + 1
}

pub fn marks(question: Question, given: Answer) -> Marks {
  page = question.page
  if question.is_about_sheet() {
    lit = question.quire.with_partner(page.leaf)
    wrong = match given {
      :leaf(leaf) | :both_sides(leaf) if not lit.has(leaf) => some(leaf)
      else => none
    }

    return Marks { lit, wrong }
  }

  lit_pages = match (question.form, question.right_answer()) {
    (:text_break, _) => List<pages.Page>()
    (:opening | :facing_scan, _) => [page, page.facing()]
    (:faced_when_new, :page(faced)) => [page, faced]
    else => [page]
  }

  Marks { lit: lit_pages.map(it => it.leaf), lit_pages }
}
