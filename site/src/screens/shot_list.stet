// A book's totals, and a row for each of its scans.
import messages
import ../rules/book { Book }
import ../rules/notation { Description }
import ../rules/shots
import ../words

table Say | text: Literal? {
  title   | `The shot list`
  quires  | `Quires`
  leaves  | `Leaves`
  scans   | `Scans`
}

Say is translated

// The list of quires is repeated here, since the form may hold another, and isn't printed.
pub view Totals(book: Book, description: Description) {
  <header id="totals" class="whole-row">
    <hgroup>
      <h2>{say(:title)}</h2>
      <p>
        "{words.direction_name(description.direction)} · "
        <code>{notation.entries(description.quires).join(", ")}</code>
      </p>
    </hgroup>
    <dl aria-live="polite">
      <div><dt>{say(:quires)}</dt><dd>"{book.quires.size}"</dd></div>
      <div><dt>{say(:leaves)}</dt><dd>"{book.leaf_count}"</dd></div>
      <div><dt>{say(:scans)}</dt><dd>"{shots.scan_count(book)}"</dd></div>
    </dl>
  </header>
}
