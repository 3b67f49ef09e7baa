// What a book's description comes to, for the learner who's here now.
import ../desk_book
import ../rules/book { Book }
import ../rules/notation { Description, Refusal }
import ../study

pub type Reading = accepted(Book) | refused(Refusal)

pub fn read(description: Description) -> Reading {
  book = notation.read(description, study.current.regular) catch refusal {
    return :refused(refusal)
  }

  :accepted(book)
}

// The saved book is read afresh, so an irregular one is hidden whenever the learner isn't secure.
pub live saved = desk_book.saved.map(read)
