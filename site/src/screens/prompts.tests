import test_tabs { css }
import ../helpers { expect_all_arabic, in_arabic, open_question }
import ../rules/question { Form }
import ../rules/samples { with_both, with_loss }

with test_tabs

test "each question names its leaf, page or scan, and marks the answer that was worked out by hand" {
  set_time_limit(180s)
  (form, words, correct) = each(
    (Form.join, "Which leaf shares a sheet with leaf 10?", "Leaf 14"),
    (:join_by_scan, "Which leaf shares a sheet with the leaf in scan 20?", "Leaf 14"),
    (:opening, "What faces page 10v, and on which side?", "11r on the left, 10v on the right"),
    (:facing_scan, "Which scan faces scan 20?", "Scan 21"),
    (:faced_when_new, "When the book was new, what faced page 10v?", "A leaf that's now lost"),
    (:strip, "Which scan is missing from this run?", "Page 10v"),
    (:text_break, "Which scan is missing from this run?", "None"),
    (:missing_number, "Scan 20 is missing. What has to be shot again?", "Page 10v"),
    (:camera, "The right camera didn't fire. Which scan is missing?", "Page 10v"),
    (:loose_sheet, "Leaf 10 wasn't scanned. Which other scans are missing?", "Both 14r and 14v"),
  )
  tab = open_question(form, verso(10), about: with_loss(9))
  expect tab.texts(css("h2")) == [words]
  tab.click(correct)
  expect tab.texts(css(".explanation h3")) == ["Correct"]
}

test "each question sets its own scene" with Intl = messages.English {} {
  scans = "Each page gets one scan, and scan 1 is page 1r."
  run = "The text jumps somewhere. These are in the order they were shot, and only rectos carry a number."
  scenes = Form.all.map(form => context(Question {
    form,
    quire: with_loss(9),
    direction: :right_to_left,
    page: verso(10),
  }))

  expect scenes == [
    "Count in from both ends of the quire.",
    scans,
    "Pick the way that the book lies open in front of you.",
    scans,
    "Its ink left a mark on the page that it first lay against.",
    run,
    run,
    scans,
    "The book lay open between leaves 10 and 11, with a camera over each page.",
    "The whole sheet that carries it had come loose, and was left in the box.",
  ]
}

test "each question is asked and explained in Arabic, about a quire with a loss and an addition" {
  set_time_limit(180s)
  count_places = "عُدّ من الطرفين نحو الوسط، واحسب مكان الورقة المفقودة أو العقب."
  joined = "الورقتان 11 و13 هما نصفا فرخ واحد."
  two_scans = "لكل ورقة صورتان، فللورقة 11 الصورتان 21 و22. الصورة 22 هي الصفحة 11ظ."
  faces = "ظهر الورقة يقابل وجه الورقة التالية، فالصفحة 11ظ تقابل 12و."
  hands = "هذا الكتاب يُقرأ من اليمين إلى اليسار، فالوجه على اليسار والظهر على اليمين."
  (form, page, words, correct, reason): (Form, pages.Page, Text, Text, Text) = each(
    (
      :join,
      verso(11),
      "أي ورقة تشترك في فرخ واحد مع الورقة 11؟",
      "الورقة 13",
      "{joined} {count_places}",
    ),
    (
      :join_by_scan,
      verso(11),
      "أي ورقة تشترك في فرخ واحد مع الورقة التي في الصورة 22؟",
      "الورقة 13",
      "{two_scans} {joined} {count_places}",
    ),
    (
      :opening,
      verso(11),
      "ماذا يقابل الصفحة 11ظ، وفي أي جهة؟",
      "12و على اليسار، 11ظ على اليمين",
      "{faces} {hands}",
    ),
    (
      :facing_scan,
      verso(11),
      "أي صورة تقابل الصورة 22؟",
      "الصورة 23",
      "الصورة 22 هي الصفحة 11ظ. {faces} وهما الصورتان 22 و23.",
    ),
    (
      :faced_when_new,
      verso(11),
      "حين كان الكتاب جديدًا، ماذا كان يقابل الصفحة 11ظ؟",
      "الصفحة 13و",
      "كانت الصفحة 11ظ تلاصق 13و، حتى أُدخلت ورقة بينهما.",
    ),
    (
      :faced_when_new,
      recto(11),
      "حين كان الكتاب جديدًا، ماذا كان يقابل الصفحة 11و؟",
      "ورقة مفقودة الآن",
      "كانت الصفحة 11و تلاصق الورقة التي فُقدت. وقد رُقّمت الأوراق بعد ذلك، فلا تظهر فجوة في الأرقام.",
    ),
    (
      :strip,
      verso(14),
      "أي صورة تنقص من هذه السلسلة؟",
      "الصفحة 14ظ",
      "توالى وجهان مرقّمان، فالظهر الذي بينهما ناقص: 14ظ.",
    ),
    (
      :strip,
      recto(14),
      "أي صورة تنقص من هذه السلسلة؟",
      "الصفحة 14و",
      "توالى ظهران بلا رقم، فالوجه الذي بينهما ناقص: 14و.",
    ),
    (
      :text_break,
      verso(10),
      "أي صورة تنقص من هذه السلسلة؟",
      "لا شيء",
      "كل الصفحات موجودة. ينقطع النص بعد 10ظ لأن الكتاب نفسه فقد ورقة، فلا شيء يُعاد تصويره.",
    ),
    (
      :missing_number,
      verso(11),
      "الصورة 22 ناقصة. ما الذي يجب إعادة تصويره؟",
      "الصفحة 11ظ",
      two_scans,
    ),
    (
      :camera,
      verso(11),
      "لم تعمل الكاميرا اليمنى. أي صورة تنقص؟",
      "الصفحة 11ظ",
      "{faces} {hands} كانت تلك الكاميرا فوق 11ظ.",
    ),
    (
      :loose_sheet,
      verso(11),
      "لم تُصوَّر الورقة 11. أي صور أخرى تنقص؟",
      "13و مع 13ظ",
      "{joined} لذلك بقي وجه الورقة 13 وظهرها في الصندوق أيضًا. {count_places}",
    ),
    (
      :join,
      recto(12),
      "أي ورقة تشترك في فرخ واحد مع الورقة 12؟",
      "ولا ورقة",
      "أُضيفت الورقة 12 وحدها، ولا يمسكها وراء الطية إلا عقب.",
    ),
    (
      :join,
      recto(14),
      "أي ورقة تشترك في فرخ واحد مع الورقة 14؟",
      "ولا ورقة",
      "الورقة 14 مفردة، لأن النصف الآخر من فرخها فُقد.",
    ),
  )
  tab = in_arabic(open_question(form, page, about: with_both(9)))
  expect tab.texts(css("h2")) == [words]
  expect tab.texts(css(".change")) == ["فُقدت ورقة بين الورقتين 10 و11.", "أُضيفت الورقة 12 لاحقًا."]
  expect_all_arabic(tab)
  tab.click(correct)
  expect tab.texts(css(".explanation > *")) == ["إجابة صحيحة", reason]
  expect_all_arabic(tab)
}
