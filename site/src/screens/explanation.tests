import test_tabs { BrowserTab, css }
import ../helpers { in_arabic, open_question }
import ../rules/choices
import ../rules/question { Form }
import ../rules/quire { Quire, Sheet }
import ../rules/samples { all_questions, with_addition, with_both, with_loss }

with test_tabs

fn explain(tab: BrowserTab, choice: Str) -> (Text, Text) {
  tab.click(choice)
  (tab.texts(css(".explanation h3")).join(""), tab.texts(css(".explanation p")).join(""))
}

test "a miscount is shown the sum, and isn't called a slip" {
  expect explain(open_question(:join, recto(11)), "Leaf 13")
    == (
      "Not quite",
      "Leaves 11 and 14 are the two halves of one sheet. "
        + "In a regular quire, every pair has the same sum: 11 + 14 = 9 + 16.",
    )
}

test "the outer sheet of a regular quire is explained without a sum" {
  expect explain(open_question(:join, recto(16)), "Leaf 9")
    == (
      "Correct",
      "Leaves 16 and 9 are the two halves of one sheet. "
        + "The first and last leaves of a regular quire make its outer sheet.",
    )
}

test "the outer sheet is explained in Arabic without a sum" {
  tab = open_question(:join, recto(9))
  tab.click("العربية")
  expect explain(tab, "الورقة 16").1
    == "الورقتان 9 و16 هما نصفا فرخ واحد. "
      + "الورقتان الأولى والأخيرة في الكراسة المنتظمة تكوّنان فرخها الخارجي."
}

test "a scan's number that's taken for a leaf's is named as that" {
  expect explain(open_question(:missing_number, verso(11)), "Page 22v")
    == (
      "That mixes up pages and leaves",
      "Each leaf takes two scans, so leaf 11 has scans 21 and 22. Scan 22 is page 11v.",
    )
}

test "the other side of a leaf doesn't face it" {
  expect explain(open_question(:facing_scan, recto(11)), "Scan 22")
    == (
      "That mixes up pages and leaves",
      "Leaf 11 has two pages, 11r and 11v, which are back to back. Scan 21 is page 11r. "
        + "The back of one leaf faces the front of the next, so 10v faces 11r. Those are scans 20 and 21.",
    )
}

// The seed decides which of two mistaken openings is offered.
test "a mistaken opening is explained by the leaf whose wrong side was picked" {
  (seed, choice, sentence) = each(
    (u16(1), "11r on the left, 10r on the right", "Leaf 10 has two pages, 10r and 10v"),
    (0, "11r on the left, 11v on the right", "Leaf 11 has two pages, 11r and 11v"),
  )
  (verdict, reason) = explain(open_question(:opening, recto(11), seed: seed), choice)
  expect verdict == "That mixes up pages and leaves"
  expect reason.starts_with("{sentence}, which are back to back. The back of one leaf faces")
}

test "an opening with both slips is explained by the leaf whose wrong side was picked" {
  tab = open_question(:opening, verso(11), direction: :left_to_right, seed: 1)
  (verdict, reason) = explain(tab, "12v on the left, 11v on the right")
  expect verdict == "That mixes up pages and leaves, and opens from the wrong side"
  expect reason.starts_with("Leaf 12 has two pages, 12r and 12v")
}

test "forgetting one side of a loose sheet's other leaf is explained by that leaf" {
  expect explain(open_question(:loose_sheet, recto(10)), "Page 15r")
    == (
      "That mixes up pages and leaves",
      "Leaf 15 has two pages, 15r and 15v, which are back to back. "
        + "Leaves 10 and 15 are the two halves of one sheet. So both sides of leaf 15 stayed in the box too. "
        + "In a regular quire, every pair has the same sum: 10 + 15 = 9 + 16.",
    )
}

test "the leaf whose pages were confused is named in Arabic" {
  tab = open_question(:loose_sheet, recto(10))
  tab.click("العربية")
  (_, reason) = explain(tab, "الصفحة 15و")
  expect reason.starts_with("للورقة 15 صفحتان، إحداهما خلف الأخرى: 15و، ثم 15ظ.")
}

test "any miss that's explained by a leaf's two pages is about the leaf that was got wrong" (
  quire: Quire,
  direction: pages.Direction,
  seed: u16,
) with Intl = messages.English {} {
  for question in all_questions(quire, direction, seed) {
    for given in choices.choices(question) {
      [:two_pages(leaf, front, back), ..] = reasons(question, given) else continue
      expect (front, back) == ("{leaf}r", "{leaf}v")
      expect leaf == match (question.right_answer(), given) {
        (:both_sides(partner), _) => partner
        (:opening(actual), :opening(picked)) => {
          if [actual.left, actual.right].has(picked.left) {
            picked.right.leaf
          } else {
            picked.left.leaf
          }
        }
        else => question.page.leaf
      }
    }
  }
}

test "any join is explained by a rule that fits it, and a sum compares two different pairs" (
  quire: Quire,
) with Intl = messages.English {} {
  for asked in [quire, Quire { ..quire, sheets: quire.sheets.map(_ => Sheet.intact) }] {
    (first, last) = (asked.first_leaf, asked.last_leaf())
    for question in all_questions(asked, :right_to_left, 0).filter(it => it.is_about_sheet()) {
      partner = question.partner() else continue
      leaf = question.page.leaf
      expected = if not asked.is_regular() {
        "let a lost leaf or a stub keep its place."
      } else if first < leaf < last {
        "the same sum: {leaf} + {partner} = {first} + {last}."
      } else {
        "The first and last leaves of a regular quire make its outer sheet."
      }

      for given in choices.choices(question) {
        expect reasons(question, given).map(it => say(it)).join(" ").ends_with(expected)
      }
    }
  }
}

test "the wrong side is explained for an Arabic book" {
  expect explain(open_question(:opening, verso(11)), "11v on the left, 12r on the right")
    == (
      "That opens the book from the wrong side",
      "The back of one leaf faces the front of the next, so 11v faces 12r. "
        + "This book is read from right to left, so the recto is on the left and the verso on the right.",
    )
}

test "the wrong side is explained for a Coptic book" {
  expect explain(open_question(:camera, verso(11), direction: :left_to_right), "Page 12r")
    == (
      "That opens the book from the wrong side",
      "The back of one leaf faces the front of the next, so 11v faces 12r. "
        + "This book is read from left to right, so the verso is on the left and the recto on the right. "
        + "That camera was over 11v.",
    )
}

test "a gap in a run is explained by the pages on each side of it" {
  expect explain(open_question(:strip, verso(11)), "Page 11v")
    == ("Correct", "Two numbered rectos come in a row, so the verso between them is missing: 11v.")
  expect explain(open_question(:strip, recto(11)), "Page 11r").1
    == "Two unnumbered versos come in a row, so the recto between them is missing: 11r."
}

test "a lost leaf isn't a missing scan" {
  (verdict, reason) =
    explain(open_question(:text_break, verso(10), about: with_loss(9)), "Page 10v")
  expect verdict == "That overlooks what happened to this quire"
  expect reason.starts_with("Every page is here. The text jumps after 10v")
}

test "a scan can be missing beside a lost leaf, and saying that none is overlooks no change" {
  whole = open_question(:text_break, verso(2), about: with_loss(1))
  words = whole.texts(css("h2, h2 + p, .change"))
  expect explain(whole, "None").0 == "Correct"

  short = open_question(:strip, verso(2), about: with_loss(1))
  expect short.texts(css("h2, h2 + p, .change")) == words
  expect short.texts(css(".strip li")) == ["1", "", "2", "3", ""]
  expect explain(short, "None")
    == ("Not quite", "Two numbered rectos come in a row, so the verso between them is missing: 2v.")
  expect short.texts(css(".choice.right")) == ["Page 2v"]
}

test "a leaf is single because of a loss, or because it was added" {
  expect explain(open_question(:join, recto(13), about: with_loss(9)), "No leaf")
    == ("Correct", "Leaf 13 stands alone, because the other half of its sheet was lost.")
  expect explain(open_question(:loose_sheet, recto(11), about: with_addition(9)), "None")
    == ("Correct", "Leaf 11 was added by itself, and only a stub holds it across the fold.")
}

test "an added leaf parts two pages that once faced each other" {
  expect explain(open_question(:faced_when_new, verso(10), about: with_addition(9)), "Page 12r")
    == ("Correct", "Page 10v lay against 12r, until a leaf was put in between them.")
}

test "an irregular quire isn't explained by the sum, which fails there" {
  expect explain(open_question(:loose_sheet, recto(11), about: with_loss(9)), "Both 13r and 13v")
    == (
      "That overlooks what happened to this quire",
      "Leaves 11 and 12 are the two halves of one sheet. So both sides of leaf 12 stayed in the box too. "
        + "Count in from both ends, and let a lost leaf or a stub keep its place.",
    )
}

test "each kind of miss is named in Arabic" {
  (form, about, choice, verdict) = each(
    (Form.join, with_both(9), "ولا ورقة", "ليست هذه الإجابة"),
    (Form.join, with_both(9), "الصفحة 11ظ", "هذا خلط بين الصفحات والأوراق"),
    (Form.join, with_both(9), "الورقة 14", "هذا يُغفل ما حدث لهذه الكراسة"),
    (
      Form.opening,
      helpers.plain,
      "11ظ على اليسار، 12و على اليمين",
      "هذا فتح للكتاب من الجهة الخطأ",
    ),
    (
      Form.opening,
      helpers.plain,
      "11ظ على اليسار، 11و على اليمين",
      "هذا خلط بين الصفحات والأوراق، وفتح من الجهة الخطأ",
    ),
  )
  expect explain(in_arabic(open_question(form, verso(11), about: about)), choice).0 == verdict
}

test "the sum that every pair of leaves shares is given in Arabic" {
  expect explain(in_arabic(open_question(:join, recto(11))), "الورقة 13").1
    == "الورقتان 11 و14 هما نصفا فرخ واحد. "
      + "في الكراسة المنتظمة يتساوى مجموع كل ورقتين متصلتين: 11 + 14 = 9 + 16."
}

test "in Arabic, a Coptic book still has its verso under the left camera" {
  tab = in_arabic(open_question(:camera, verso(11), direction: :left_to_right))
  expect tab.texts(css("h2, h2 + p")) == [
    "لم تعمل الكاميرا اليسرى. أي صورة تنقص؟",
    "كان الكتاب مفتوحًا بين الورقتين 11 و12، وفوق كل صفحة كاميرا.",
  ]
  expect explain(tab, "الصفحة 12و").1
    == "ظهر الورقة يقابل وجه الورقة التالية، فالصفحة 11ظ تقابل 12و. "
      + "هذا الكتاب يُقرأ من اليسار إلى اليمين، فالظهر على اليسار والوجه على اليمين. "
      + "كانت تلك الكاميرا فوق 11ظ."
}
