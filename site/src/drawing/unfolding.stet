// How a quire is shown to explain an answer.
import ../rules/pages
import ../rules/question { Answer, Question }
import ./bundle { Marks }
import ./pose { Pose }

// A question about a sheet ends with that sheet pulled out. Any other ends with the book open.
pub fn last_pose(question: Question) -> Pose {
  (quire, page) = (question.quire, question.page)
  if question.is_about_sheet() { return :apart(quire.sheet_of(page.leaf)) }
  if question.form == :faced_when_new and question.right_answer() is :page(faced) {
    (here, there) = (quire.place_of(page.leaf), quire.place_of(faced.leaf))
    return :open(min(here, there), max(here, there))
  }

  pose.open_at(quire, page)
}

pub fn marks(question: Question, given: Answer) -> Marks {
  page = question.page
  if question.is_about_sheet() {
    lit = question.quire.with_partner(page.leaf)
    wrong = match given {
      :leaf(leaf) | :both_sides(leaf) if not lit.has(leaf) => some(leaf)
      else => none
    }

    return Marks { lit, wrong }
  }

  lit_pages = match (question.form, question.right_answer()) {
    (:text_break, _) => List<pages.Page>()
    (:opening | :facing_scan, _) => [page, page.facing()]
    (:faced_when_new, :page(faced)) => [page, faced]
    else => [page]
  }

  Marks { lit: lit_pages.map(it => it.leaf), lit_pages }
}
