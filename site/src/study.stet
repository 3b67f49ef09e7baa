// The learner's drill, which is saved in the browser after every step.
import storage
import ./desk_book
import ./rules/drill { Drill }
import ./rules/question { Answer, Question }

live store = storage.slot("drill", Drill())

pub live current = @store.value

// The saved drill couldn't be read, and the new one that took its place has no answer yet.
pub live was_unreadable = @store.is_unreadable and @current.answered() == 0

// How often someone has started over since the page was loaded, in this tab or another. The drill's
// stage, the workbench and Desk start afresh when it changes.
pub var fresh_starts = 0

// How many things "Start over" would erase. Nothing else lowers it.
pub live at_stake = @current.answered() + Int(desk_book.saved is not none)

task count_fresh_starts {
  loop {
    was = @at_stake
    await until @at_stake != was
    if @at_stake < was { @fresh_starts += 1 }
  }
}

pub fn answer(seen: Question, given: Answer) { @store.change(saved => saved.answer(seen, given)) }

pub fn move_on() { @store.change(saved => saved.move_on()) }

pub fn open_next_manuscript() {
  seed = Random.below(1_000_000_000)
  @store.change(saved => saved.open_next_manuscript(seed))
}

pub fn start_over() {
  @store.set(Drill())
  desk_book.erase()
}
