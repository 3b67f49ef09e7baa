// Chooses the questions to ask about a manuscript.
import json { Json }
import random { Rng }
import ./choices
import ./diagnosis { Slip }
import ./manuscript { Manuscript }
import ./pages { page_in_scan, recto, verso }
import ./question { Form, Question, Skill, can_ask }
import ./quire { Quire }
import ./slips { blames_a_miscount }

// The slips that the last manuscript showed up. Each adds two questions to the next one.
pub data Focus { on_pages: Bool = false, on_side: Bool = false }
pub Focus is Json

// The slip that each of a lesson's first questions is there to practice.
pub fn Focus.practice(self) -> List<Slip> {
  var slips = List<Slip>()
  if @on_pages { slips.extend(page_practice.map(_ => Slip.pages_for_leaves)) }
  if @on_side { slips.extend(side_practice.map(_ => Slip.wrong_side)) }
  slips
}

// One question is asked for each slot, in one of its forms.
data Slot { forms: List<Form>, is_irregular: Bool = false }

const page_practice: List<Slot> = [
  Slot { forms: [:missing_number] },
  Slot { forms: [:join_by_scan, :facing_scan] },
]

const side_practice: List<Slot> = [Slot { forms: [:opening] }, Slot { forms: [:camera] }]

// Each of the two usual lessons asks twice about each skill.
const regular_lesson: List<Slot> = [
  Slot { forms: [:join] },
  Slot { forms: [:opening] },
  Slot { forms: [:strip, :loose_sheet] },
  Slot { forms: [:join_by_scan] },
  Slot { forms: [:facing_scan, :opening] },
  Slot { forms: [:camera, :missing_number] },
]

const irregular_lesson: List<Slot> = [
  Slot { forms: [:join, :join_by_scan] },
  Slot { forms: [:opening, :facing_scan] },
  Slot { forms: [:strip, :loose_sheet, :camera, :missing_number] },
  Slot { forms: [:join, :join_by_scan], is_irregular: true },
  Slot { forms: [:faced_when_new], is_irregular: true },
  Slot { forms: [:text_break, :strip, :loose_sheet], is_irregular: true },
]

pub fn plan(edit rng: Rng, manuscript: Manuscript, focus: Focus) -> List<Question> {
  claim every question in result {
    manuscript.quires.has(question.quire) and question.direction == manuscript.work.direction
  }

  claim has_practice(result, focus) and covers_skills(result, manuscript)
  claim every question in result { not blames_a_miscount(question) }

  var slots = List<Slot>()
  if focus.on_pages { slots.extend(page_practice) }
  if focus.on_side { slots.extend(side_practice) }
  slots.extend(if manuscript.is_regular() { regular_lesson } else { irregular_lesson })

  var asked = List<Question>()
  for at, slot in slots {
    invariant asked.size == at and every i, question in asked { fits(question, slots[i]) }

    asked.push(fill(edit rng, slot, manuscript, asked))
  }

  asked
}

// Two questions on scan numbers come first, and then two on left and right, if they're called for.
pub spec fn has_practice(questions: [Question], focus: Focus) -> Bool {
  page_count = if focus.on_pages { 2 } else { 0 }
  side_count = if focus.on_side { 2 } else { 0 }
  questions.size == page_count + side_count + 6
    and (every i in 0..page_count {
      questions[i].form is :missing_number | :join_by_scan | :facing_scan
    })
    and every i in page_count..page_count + side_count { questions[i].form is :opening | :camera }
}

// Every skill is asked about, in the irregular quire if there is one. So each run can be finished.
pub spec fn covers_skills(questions: [Question], manuscript: Manuscript) -> Bool {
  every skill: Skill {
    any question in questions {
      question.form.skill == skill and question.quire.is_regular() == manuscript.is_regular()
    }
  }
}

spec fn fits(question: Question, slot: Slot) -> Bool {
  slot.forms.has(question.form) and question.quire.is_regular() != slot.is_irregular
}

fn fill(edit rng: Rng, slot: Slot, manuscript: Manuscript, asked: [Question]) -> Question {
  claim manuscript.quires.has(result.quire) and result.direction == manuscript.work.direction
  claim fits(result, slot) and not blames_a_miscount(result)

  // The form is drawn first, or one that fits only a single page would hardly ever come up.
  forms = slot.forms.filter(form => not candidates(manuscript, form, slot.is_irregular).is_empty())
  form = rng.choice(forms) else panic("an invented manuscript fits a form of every slot")
  var found = candidates(manuscript, form, slot.is_irregular)

  // The question that shows up a change is often one whose answer is "No leaf", "None" or a lost
  // leaf, and in some quires it has to be. So those are held back, or always picking them would
  // pass.
  if slot.is_irregular {
    wants_absence = rng.below(8) == 0
    wanted = found.filter(it => is_answered_by_absence(it) == wants_absence)
    if not wanted.is_empty() { found = wanted }
  }

  rng.shuffle(edit found)
  chosen = found.min_by(it => staleness(it, asked)) else panic("this form has candidates")
  Question { ..chosen, seed: u16(rng.below(65_536)) }
}

fn is_answered_by_absence(question: Question) -> Bool {
  question.right_answer() is :no_leaf | :lost_leaf | :nothing_missing
}

// How often this has come up already: as the same question, as the same leaf, and as its partner.
fn staleness(candidate: Question, asked: [Question]) -> (Int, Int, Int) {
  (
    asked.count(it => it.form == candidate.form and it.page == candidate.page),
    asked.count(it => it.page.leaf == candidate.page.leaf),
    asked.count(it => it.partner() == candidate.page.leaf),
  )
}

fn candidates(manuscript: Manuscript, form: Form, is_irregular: Bool) -> List<Question> {
  claim every it in result {
    manuscript.quires.has(it.quire) and it.direction == manuscript.work.direction
  }

  claim every it in result { it.form == form and it.quire.is_regular() != is_irregular }
  claim every it in result { not blames_a_miscount(it) }

  var found = List<Question>()
  for quire in manuscript.quires {
    if quire.is_regular() == is_irregular { continue }
    for scan in recto(quire.first_leaf).scan()..=verso(quire.last_leaf()).scan() {
      page = page_in_scan(scan)
      if not can_ask(form, quire, page) { continue }
      question = Question { form, quire, direction: manuscript.work.direction, page }
      if is_telling(question) { found.push(question) }
    }
  }

  found
}

// A question is only worth asking if its answer can tell what the learner has understood.
fn is_telling(question: Question) -> Bool {
  claim if result { not blames_a_miscount(question) }

  if question.form == :join_by_scan and not tells_scan_from_leaf(question) { return false }
  question.quire.is_regular() or turns_on_the_change(question)
}

// The mix-up has to give a wrong answer, and not one that a miscount by one gives too.
fn tells_scan_from_leaf(question: Question) -> Bool {
  if not choices.can_catch(question, :pages_for_leaves) { return false }
  partner = question.partner() else return true
  not diagnosis.slips_in(question, :leaf(partner - 1)).has(:pages_for_leaves)
    and not diagnosis.slips_in(question, :leaf(partner + 1)).has(:pages_for_leaves)
}

// A question about an irregular quire has to be about what happened to it.
fn turns_on_the_change(question: Question) -> Bool {
  (quire, leaf) = (question.quire, question.page.leaf)
  match question.form {
    // This form can only be asked beside a change.
    :faced_when_new => true
    :text_break => is_lost_after(quire, leaf)

    // A run that lacks a scan crosses the loss too, so it can be taken for a break in the text.
    :strip => is_lost_after(quire, leaf) or is_lost_after(quire, leaf - 1)
    else => tells_partner_from_mirror(question)
  }
}

// Overlooking the change has to give a wrong answer, and not the one that a mix-up gives.
fn tells_partner_from_mirror(question: Question) -> Bool {
  mirror = question.quire.mirror_leaf(question.page.leaf)
  question.partner() != mirror
    and not diagnosis.slips_in(question, :leaf(mirror)).has(:pages_for_leaves)
}

// If a leaf was added just before the loss, a run of scans about this leaf would end short of it.
fn is_lost_after(quire: Quire, leaf: Int) -> Bool {
  can_ask(:text_break, quire, verso(leaf))
    and quire.content(quire.place_of(leaf + 1)) != :added_leaf
}
