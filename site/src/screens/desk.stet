// A real book: its description, the scans that it needs, and a check of those that were made.
import ../desk_book
import ../rules/book { Book }
import ../rules/notation
import ../rules/shots
import ../rules/typed
import ../study
import ./finder { Finder }
import ./book_form { BookForm }
import ./shot_list { ShotList, Totals }

// The page or scan to show, as it was typed.
var query = ""

task clear_for_next_learner {
  restart on study.fresh_starts

  @query = ""
}

fn pick(scan: Int) {
  @query = "{scan}"
  Window.scroll_into_view("finder")
}

// The book is read afresh, so an irregular one is hidden whenever the learner isn't secure.
fn shown_book() -> Book? {
  notation.read(try desk_book.saved, study.current.regular) catch _ { return none }
}

pub view Desk() {
  live shown = shown_book()

  <BookForm has_book={@shown is not none}/>

  book = @shown else return
  description = desk_book.saved else return

  <Totals book={book} description={description}/>

  found = if shots.read_label(typed.squeezed(@query)) is some(it) {
    shots.find(book, it)
  } else {
    none
  }

  <Finder book={book} direction={description.direction} query={edit @query} found={found}/>
  <ShotList book={book} direction={description.direction} picked={found} on.pick={pick(value)}/>
}
