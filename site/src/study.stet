// The learner's drill, which is saved in the browser after every step.
import storage
import ./rules/drill { Drill }
import ./rules/question { Answer, Question }

// Everyone begins with the same manuscript, so a trainer can take a group through it together.
const first_seed = 1

live store = storage.slot("drill", Drill(first_seed))

pub live current = @store.value

pub fn answer(seen: Question, given: Answer) { @store.change(saved => saved.answer(seen, given)) }

pub fn move_on() { @store.change(saved => saved.move_on()) }

pub fn open_next_book() {
  seed = fresh_seed()
  @store.change(saved => saved.open_next_book(seed))
}

pub fn start_over() { @store.set(Drill(fresh_seed())) }

fn fresh_seed() -> Int { Random.below(1_000_000_000) }
