// Ways to put the page in a known state.
import json
import test_tabs { BrowserTab, css, open_tab }
import ./rules/choices
import ./rules/diagnosis { Slip }
import ./rules/drill { Drill }
import ./rules/manuscript { Manuscript, Work }
import ./rules/pages { Direction, Page }
import ./rules/question { Form, Question }
import ./rules/quire { Quire }

// Leaves 9 to 16, which are scans 17 to 32.
pub const plain = quire.regular(9, 4)

pub fn open_saved(saved: Str) -> BrowserTab {
  tab = open_tab("/")
  tab.store(:local, "drill", saved)
  tab.reload()
  tab
}

// Opens a drill of one question, about the second quire of a manuscript, for a learner who's secure
// on regular quires.
pub fn open_question(
  form: Form,
  page: Page,
  about: Quire = plain,
  direction: Direction = :right_to_left,
  seed: u16 = 0,
) -> BrowserTab {
  work = if direction == :right_to_left { Work.herbal } else { :psalter }
  manuscript = Manuscript { work, shelf_number: 204, quires: [quire.regular(1, 4), about] }
  question = Question { form, quire: about, direction, page, seed }
  open_saved(
    `{"regular":{"joins":3,"facing":3,"gaps":3},"right_count":9,"books_finished":2,`
      + `"book":`
      + json.encode(manuscript)
      + `,"questions":[`
      + json.encode(question)
      + `]}`
  )
}

// Until the first answer, nothing is saved and the page shows the first drill.
pub fn saved_drill(tab: BrowserTab) -> Drill {
  json.try_decode<Drill>(tab.stored(:local, "drill") else "") else Drill()
}

// Presses the key of the right answer, or of one that shows just this slip if there is one.
pub fn answer(tab: BrowserTab, slip: Slip? = none) {
  question = saved_drill(tab).question() else panic("no question is showing")
  offered = choices.choices(question)
  tempting =
    offered.find_where(it => slip is some(due) and diagnosis.slips_in(question, it) == [due])
  index = tempting else offered.find(question.right_answer()) else panic("it's always offered")
  tab.press("{index + 1}")
}

pub fn answer_the_rest(tab: BrowserTab) {
  while tab.count(css(".choice")) > 0 {
    answer(tab)
    tab.click("Continue")
  }
}

pub fn open_drill() -> BrowserTab {
  tab = open_tab("/")
  tab.click("Drill")
  tab
}

// The drill, in a browser that shares no storage with the others.
pub fn open_new_browser() -> BrowserTab {
  tab = open_tab("/", browser: "trainer")
  tab.click("Drill")
  tab
}

pub fn expect_the_first_question(tab: BrowserTab) {
  expect tab.texts(css(".stage header span"))
    == ["MS 448 · Arabic, read from right to left", "Leaves 1 to 10"]
  expect tab.texts(css("h2")) == ["Which leaf shares a sheet with leaf 3?"]
  expect tab.texts(css(".choice .words")) == ["Leaf 9", "Page 3v", "Leaf 8", "Page 2v"]
  expect tab.is_enabled("Leaf 8") and tab.count(css(".explanation")) == 0
}

pub fn start_over(tab: BrowserTab) {
  tab.click("Start over")
  tab.click("Erase it")
}

pub fn in_arabic(tab: BrowserTab) -> BrowserTab {
  tab.click("العربية")
  tab
}

// A sentence that's missing from the catalog would show in English.
pub fn expect_all_arabic(tab: BrowserTab) {
  shown = tab.texts(css("main")).join(" ")
  expect shown.size > 100 and not shown.bytes.any(c => c is 'a'..='z' | 'A'..='Z')
}

// The pages that are left bright when the sheets are pulled apart.
pub fn undimmed(tab: BrowserTab) -> List<Text> { tab.texts(css(".place:not(:has(.dim)) .folio")) }

// How far across the picture a leaf's tag is. Its transform is "translate(X Y)".
pub fn tag_x(tab: BrowserTab, leaf: Int) -> F64 {
  transform = tab.attribute(css(".tag", text: "{leaf}"), "transform") else panic("no transform")
  (x, _) = transform.replace("translate(", "").cut(' ')
  x.to_float() else panic("the transform has another form")
}

pub fn left_edge(tab: BrowserTab, target: Str) -> F64 { tab.bounding_box(target).x }

pub fn is_in_sight(tab: BrowserTab, target: Str, window_height: Int) -> Bool {
  box = tab.bounding_box(target)
  box.y > -1.0 and box.y + box.height < F64(window_height) + 1.0
}

// Whether the icon in this element is a check or a cross, going by its outline.
pub fn icon_in(tab: BrowserTab, selector: Str) -> Str {
  match tab.attribute(css("{selector} path"), "d") else "" {
    "M20 6 9 17l-5-5" => "check"
    "M18 6 6 18M6 6l12 12" => "cross"
    else => "other"
  }
}

// Desk, for a learner who's secure on regular quires.
pub fn open_desk() -> BrowserTab {
  tab = open_question(:join, pages.recto(11))
  tab.click("Desk")
  tab
}

pub fn enter_book(tab: BrowserTab, quires: Str, before: Int = 0, after: Int = 0) {
  tab.type(css("fieldset label:first-of-type input"), "{before}")
  tab.type(css("fieldset label:last-of-type input"), "{after}")
  tab.type(css("textarea.notation"), quires)
  tab.click(css("form .primary"))
}

pub fn turn_book(tab: BrowserTab, direction: Str) {
  for label in [direction, "Show the book"] { tab.click(label) }
}

// Four quires, 36 leaves and 77 scans, read from right to left.
pub fn open_book() -> BrowserTab {
  tab = open_desk()
  enter_book(tab, "10x2, 8-3, 8+4", before: 3, after: 2)
  tab
}

pub fn totals(tab: BrowserTab) -> List<Text> { tab.texts(css("#totals dd")) }
