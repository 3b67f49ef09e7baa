// The scans that a book needs, in the order that they're shot.
import ./book { Book }
import ./pages { Page, Side, page_in_scan }
import ./typed

// Leaves that are lost between one surviving leaf and the next. `after` is 0 before the first.
pub data Loss { after: Int, count: Int }

// A scan with no page is of a cover or a flyleaf.
pub type Row = shot(scan: Int, page: Page?) | loss(Loss)

pub fn scan_count(book: Book) -> Int { book.before + 2 * book.leaf_count + book.after }

pub fn scan_of(book: Book, page: Page) -> Int {
  require book.has_leaf(page.leaf)

  book.before + page.scan()
}

pub fn page_in(book: Book, scan: Int) -> Page? {
  if book.before < scan <= book.before + 2 * book.leaf_count {
    page_in_scan(scan - book.before)
  } else {
    none
  }
}

// The page that this one faces today, in any quire.
pub fn facing(book: Book, page: Page) -> Page? {
  require book.has_leaf(page.leaf)

  if book.has_leaf(page.facing().leaf) { page.facing() } else { none }
}

// Leaves that are lost together make one loss, even from two quires or with a stub between them.
pub fn losses(book: Book) -> Map<Int, Loss> {
  var found = Map<Int, Loss>(), after = 0
  for quire in book.quires {
    for place in 0..quire.place_count() {
      if quire.holds_leaf(place) { after += 1 }
      if quire.content(place) == :lost_leaf {
        found.get_or_insert(after, Loss { after, count: 0 }).count += 1
      }
    }
  }

  found
}

// The loss that lies against this page, if there is one.
pub fn loss_beside(losses: Map<Int, Loss>, page: Page) -> Loss? {
  losses.get(if page.side == :verso { page.leaf } else { page.leaf - 1 })
}

pub fn list(book: Book) -> List<Row> {
  lost = losses(book)
  var rows = List<Row>()
  for scan in 1..=scan_count(book) {
    page = page_in(book, scan)
    loss = if page is some(it) { loss_beside(lost, it) } else { none }
    if page == pages.recto(1) and loss is some(it) { rows.push(:loss(it)) }
    rows.push(:shot(scan, page))
    if page?.side == Side.verso and loss is some(it) { rows.push(:loss(it)) }
  }

  rows
}

// What someone can call a scan by.
pub type Label = scan(Int) | page(Page)

table side_named(letter: Str) -> Side? {
  "r" or "R" or "و" => :recto
  "v" or "V" or "ظ" => :verso
  else              => none
}

// Reads "43" or "20v", in Western digits.
pub fn read_label(text: Str) -> Label? {
  end = text.bytes.skip(0, typed.digits)
  number = try typed.number(text[..end])
  if end == text.size { return Label.scan(number) }
  Label.page(Page { leaf: number, side: try side_named(text[end..]) })
}

// The scan that has this label, if the book has one.
pub fn find(book: Book, label: Label) -> Int? {
  match label {
    :scan(scan) if 1 <= scan <= scan_count(book) => scan
    :page(page) if book.has_leaf(page.leaf) => scan_of(book, page)
    else => none
  }
}
