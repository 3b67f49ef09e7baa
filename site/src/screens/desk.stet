// A real book: its description, the scans that it needs, and a check of those that were made.
import ../desk_book
import ../rules/label
import ../rules/shots
import ../study
import ./book_form { BookForm }
import ./book_reading
import ./finder { Finder }
import ./scan_check { ScanCheck }
import ./shot_list { ShotList, Totals }

// The page or scan to show, and the names of the files to check. Neither is saved.
var query = ""
var pasted = ""

task clear_for_next_learner {
  restart on study.fresh_starts

  @query = ""
  @pasted = ""
}

fn pick(scan: Int) {
  @query = "{scan}"
  Window.scroll_into_view("finder")
}

pub view Desk() {
  <BookForm/>

  some(:accepted(book)) = book_reading.saved else return
  description = desk_book.saved else return

  <Totals book={book} description={description}/>

  found = if label.from_field(@query) is some(it) { shots.find(book, it) } else { none }

  <Finder book={book} direction={description.direction} query={edit @query} found={found}/>
  <ShotList book={book} direction={description.direction} picked={found} on.pick={pick(value)}/>
  <ScanCheck book={book} direction={description.direction} pasted={edit @pasted}/>
}
