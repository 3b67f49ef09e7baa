import random
import ./choices { choices }
import ./manuscript { Change, Order, QuireCount, invent }
import ./question { Answer }
import ./samples { with_loss, with_replacement }

fn lesson_for(
  seed: Int,
  quire_count: QuireCount,
  focus: Focus,
  changes: List<Change>,
) -> List<Question> {
  var rng = random.new(seed)
  order = Order { direction: :right_to_left, quire_count, is_thin: focus.on_pages, changes }
  manuscript = invent(edit rng, order)
  plan(edit rng, manuscript, focus)
}

fn expect_variety(questions: [Question]) {
  for question in questions {
    expect choices(question).size == 4
    expect questions.count(it => it.form == question.form and it.page == question.page) == 1
  }
}

test "a regular lesson asks twice about each skill" (seed: u32, quire_count: QuireCount) {
  questions = lesson_for(seed, quire_count, Focus {}, [])
  expect_variety(questions)
  for skill in Skill.all { expect questions.count(it => it.form.skill == skill) == 2 }
}

test "an irregular lesson asks about each skill in the odd quire" (seed: u32, focus: Focus) {
  changes: List<Change> = each([:lose_leaf], [:add_leaf], [:lose_leaf, :add_leaf])
  questions = lesson_for(seed, 3, focus, changes)
  expect_variety(questions)
  odd = questions.filter(it => not it.quire.is_regular())
  expect odd.map(it => it.form.skill) == [:joins, :facing, :gaps]
}

test "each slip is practiced first, in questions that could catch it again" (seed: u32) {
  questions = lesson_for(seed, 2, Focus { on_pages: true, on_side: true }, [])
  expect_variety(questions)
  for i, question in questions[..4] {
    slip = if i < 2 { diagnosis.Slip.pages_for_leaves } else { :wrong_side }
    expect choices(question).any(answer => diagnosis.slips_in(question, answer).has(slip))
  }
}

test "no question is repeated when a thin manuscript has fewer leaves than there are questions" {
  expect_variety(lesson_for(2829824248, 2, Focus { on_pages: true, on_side: true }, []))
}

fn manuscript_of(quire: Quire) -> Manuscript {
  Manuscript { work: :herbal, shelf_number: 204, quires: [quire] }
}

fn inner_pairs(quire: Quire) -> List<Int> {
  quire.leaves().filter(leaf => quire.sheet_of(leaf) > 0 and quire.partner(leaf) is not none)
}

// Every way to give a quire a loss, an addition or both, inside its outer sheet.
fn every_change(whole: Quire) -> List<Quire> {
  var found: List<Quire> = [whole]
  for leaf in inner_pairs(whole) {
    var changed = whole
    changed.cut(leaf)
    found.push(changed)
  }

  for before in copy found {
    for leaf in inner_pairs(before) {
      var changed = before
      changed.add_after(leaf)
      found.push(changed)
    }
  }

  found.filter(quire => not quire.is_regular())
}

fn expect_enough_to_ask(quire: Quire, slots: [Slot]) {
  for slot in slots.filter(it => it.is_irregular != quire.is_regular()) {
    questions =
      slot.forms.flat_map(form => candidates(manuscript_of(quire), form, slot.is_irregular))
    expect not questions.is_empty() and questions.all(question => choices(question).size == 4)
  }
}

// Two quires of five sheets, one with a leaf added, put the third's first leaf at 22.
test "every regular quire that can be invented has enough to ask about" {
  whole = quire.regular(each(1..=22), each(2..=5))
  expect_enough_to_ask(whole, page_practice + side_practice + regular_lesson + irregular_lesson)
}

// The quires before it are regular, so it starts at an odd leaf.
test "every irregular quire that can be invented has enough to ask about" {
  whole = quire.regular(2 * each(0..=10) + 1, each(3..=5))
  for changed in every_change(whole) { expect_enough_to_ask(changed, irregular_lesson) }
}

// Its explanation says that the text jumps after this page, and the book is opened there.
test "a break in the text is asked about only just before the lost leaf" {
  for changed in every_change(quire.regular(9, each(3..=5))) {
    for question in candidates(manuscript_of(changed), :text_break, true) {
      start = changed.place_of(question.page.leaf)
      skipped = List.filled_by(changed.place_of(question.page.leaf + 1) - start, i => start + i)
      expect skipped.any(place => changed.content(place) == :lost_leaf)
    }
  }
}

test "a break in the text is asked about at a plain loss, and not when an added leaf hides it" {
  expect candidates(manuscript_of(with_loss(9)), :text_break, true).map(it => it.page)
    == [verso(10)]
  expect candidates(manuscript_of(with_replacement(9)), :text_break, true).is_empty()
}

// Every question that a lesson can ask about this irregular quire.
fn askable(changed: Quire) -> List<Question> {
  forms = irregular_lesson.filter(slot => slot.is_irregular).flat_map(slot => slot.forms)
  forms.flat_map(form => candidates(manuscript_of(changed), form, true))
}

fn pictures(asked: Question) -> List<pages.Page> {
  asked.full_run().filter(page => asked.is_scanned(page))
}

fn is_run(asked: Question) -> Bool { asked.form is :strip | :text_break }

test "the run of scans around a lost leaf may be whole, or may really lack one" {
  runs = askable(with_loss(1)).filter(is_run).map(it => (pictures(it), it.right_answer()))
  expect runs.has(([recto(1), verso(1), recto(2), verso(2), recto(3), verso(3)], :nothing_missing))
  expect runs.has(([recto(1), verso(1), recto(2), recto(3), verso(3)], :page(verso(2))))
}

// Its places hold 1 to 6, a loss and 7. Leaf 6 is second from the end, as leaf 2 is from the start,
// and it's also the partner of leaf 3.
test "scan 3 isn't asked about where a mix-up and an overlooked loss both lead to leaf 6" {
  late_loss = Quire { first_leaf: 1, sheets: [:intact, :lost(:second), :intact, :intact] }
  asked = candidates(manuscript_of(late_loss), :join_by_scan, true).map(it => it.page.scan())
  expect asked.has(4) and not asked.has(3)
}

test "in leaves 1 to 6, scan 3 isn't asked about, since its mix-up is also a miscount by one" {
  asked = candidates(manuscript_of(quire.regular(1, 3)), :join_by_scan, false)
  expect not asked.any(it => it.page.scan() == 3)
  fourth = asked.first_where(it => it.page.scan() == 4) else panic("scan 4 can be asked about")
  expect fourth.right_answer() == :leaf(5) and choices(fourth).has(:leaf(3))
  expect diagnosis.slips_in(fourth, :leaf(3)) == [:pages_for_leaves]
}

// What someone answers who understands the question, and is one leaf or one scan out.
fn miscounts(right: Answer) -> List<Answer> {
  [-1, 1].flat_map(step => match right {
    :leaf(leaf) => [Answer.leaf(leaf + step)]
    :both_sides(leaf) => [:both_sides(leaf + step)]
    :scan(scan) => [:scan(scan + step)]
    :page(page) => [:page(pages.Page { ..page, leaf: page.leaf + step })]
    else => List<Answer>()
  })
}

test "in no form of question is a miscount by one offered, and then called a mix-up" {
  whole = quire.regular(2 * each(0..=10) + 1, each(2..=5))
  regular = Form.all.flat_map(form => candidates(manuscript_of(whole), form, false))
  for asked in regular + every_change(whole).flat_map(askable) {
    for answer in miscounts(asked.right_answer()) {
      is_offered =
        [0, 1, 2, 3].any(seed => choices(Question { ..asked, seed: u16(seed) }).has(answer))
      expect not (is_offered and diagnosis.slips_in(asked, answer).has(:pages_for_leaves))
    }
  }
}

// What someone answers who goes by the leaves' numbers alone.
fn at_face_value(asked: Question) -> List<Answer> {
  (quire, page) = (asked.quire, asked.page)
  opposite = quire.leaves().reversed()[page.leaf - quire.first_leaf]
  match asked.form {
    :join | :join_by_scan if opposite != page.leaf => [:leaf(opposite)]
    :loose_sheet if opposite != page.leaf => [:both_sides(opposite)]
    :faced_when_new => [:page(page.facing())]
    :text_break => [:page(page), :both_sides(page.leaf)]
    else => []
  }
}

test "whoever overlooks a change is told so, and is never blamed for anything else" {
  for changed in every_change(quire.regular(2 * each(0..=10) + 1, each(3..=5))) {
    for asked in askable(changed) {
      for answer in at_face_value(asked) {
        for seed in 0..4 {
          expect choices(Question { ..asked, seed: u16(seed) }).has(answer)
        }

        expect diagnosis.slips_in(asked, answer) == [:overlooked_change]
      }
    }
  }
}

// Otherwise the kind of change, or where the run is, would give its answer.
test "a changed quire gives both whole runs and short ones, all across the loss, or gives none" {
  for changed in every_change(quire.regular(9, each(3..=5))) {
    runs = askable(changed).filter(is_run)
    whole_count = runs.count(it => it.right_answer() == :nothing_missing)
    expect runs.is_empty() or 0 < whole_count < runs.size
    for asked in runs {
      places = asked.full_run().map(page => changed.place_of(page.leaf))
      lost = List.filled_by(changed.place_count(), i => changed.content(i)).find(:lost_leaf)
      expect lost is some(place) and places.any(it => it < place) and places.any(it => it > place)
    }
  }
}

test "about half of the runs that are asked about irregular quires really lack a scan" {
  changes: List<Change> = each([:lose_leaf], [:lose_leaf, :add_leaf])
  runs = List
    .filled_by(500, seed => lesson_for(seed, 3, Focus { on_pages: seed % 2 == 0 }, changes))
    .flat_map(lesson => lesson.filter(it => is_run(it) and not it.quire.is_regular()))
  short_count = runs.count(it => it.right_answer() is :page(_))
  expect runs.size >= 200 and 40 <= 100 * short_count / runs.size <= 60
}

test "each form can show up each of its slips, in lessons as they're planned" {
  changes: List<Change> = [:lose_leaf]
  asked = List
    .filled_by(200, seed => lesson_for(seed, 3, Focus { on_pages: seed % 2 == 0 }, changes))
    .flat_map(lesson => lesson)

  (mix_up, side, change) = (Slip.pages_for_leaves, Slip.wrong_side, Slip.overlooked_change)
  (form, is_regular, slips): (Form, Bool, List<Slip>) = each(
    (:join, true, [mix_up]),
    (:join, false, [mix_up, change]),
    (:join_by_scan, true, [mix_up]),
    (:join_by_scan, false, [mix_up, change]),
    (:opening, true, [mix_up, side]),
    (:facing_scan, true, [mix_up]),
    (:faced_when_new, false, [mix_up, change]),
    (:strip, true, [mix_up]),
    (:strip, false, [mix_up]),
    (:text_break, false, [change]),
    (:missing_number, true, [mix_up]),
    (:camera, true, [mix_up, side]),
    (:loose_sheet, true, [mix_up]),
    (:loose_sheet, false, [mix_up, change]),
  )
  own = asked.filter(it => it.form == form and it.quire.is_regular() == is_regular)
  for slip in slips {
    expect own.any(it => choices.can_catch(it, slip))
    if is_regular { expect own.all(it => choices.can_catch(it, slip)) }
  }
}

test "an irregular quire is still asked about the leaf that stands alone, and about the loss" {
  changes: List<Change> = [:lose_leaf, :add_leaf]
  answers = List
    .filled_by(100, seed => lesson_for(seed, 3, Focus {}, changes))
    .flat_map(lesson => lesson.map(it => it.right_answer()))
  for absence in [Answer.no_leaf, :lost_leaf, :nothing_missing] {
    expect answers.count(it => it == absence) >= 10
  }
}
