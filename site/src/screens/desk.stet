// A real book: its description, the scans that it needs, and a check of those that were made.
import ../desk_book
import ../rules/book { Book }
import ../rules/notation
import ../study
import ./book_form { BookForm }
import ./shot_list { ShotList, Totals }

// The book is read afresh, so an irregular one is hidden whenever the learner isn't secure.
fn shown_book() -> Book? {
  notation.read(try desk_book.saved, study.current.regular) catch _ { return none }
}

pub view Desk() {
  live shown = shown_book()

  <BookForm has_book={@shown is not none}/>

  book = @shown else return
  description = desk_book.saved else return

  <Totals book={book} description={description}/>
  <ShotList book={book} direction={description.direction}/>
}
