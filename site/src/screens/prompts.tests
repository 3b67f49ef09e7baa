import test_tabs { css }
import ../helpers { cut, open_question }
import ../rules/question { Form }

with test_tabs

test "each question names its leaf, page or scan, and marks the answer that was worked out by hand" {
  set_time_limit(180s)
  (form, words, correct) = each(
    (Form.join, "Which leaf shares a sheet with leaf 10?", "Leaf 14"),
    (:join_by_scan, "Which leaf shares a sheet with the leaf in scan 20?", "Leaf 14"),
    (:opening, "What faces page 10v, and on which side?", "11r on the left, 10v on the right"),
    (:facing_scan, "Which scan faces scan 20?", "Scan 21"),
    (:faced_when_new, "When the book was new, what faced page 10v?", "A leaf that's now lost"),
    (:strip, "Which scan is missing from this run?", "Page 10v"),
    (:text_break, "Which scan is missing from this run?", "None"),
    (:missing_number, "Scan 20 is missing. What has to be shot again?", "Page 10v"),
    (:camera, "The right camera didn't fire. Which scan is missing?", "Page 10v"),
    (:loose_sheet, "Leaf 10 wasn't scanned. Which other scans are missing?", "Both 14r and 14v"),
  )
  tab = open_question(form, verso(10), about: cut)
  expect tab.texts(css("h2")) == [words]
  tab.click(correct)
  expect tab.texts(css(".explanation h3")) == ["Correct"]
}
