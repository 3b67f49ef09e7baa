// The scans that a book needs, in the order that they're shot.
import ./book { Book }
import ./label { Label }
import ./pages { Page, Side, page_in_scan }
import ./truth

// Leaves that are lost between one surviving leaf and the next. `after` is 0 before the first.
pub data Loss { after: Int, count: Int }

// A scan with no page is of a cover or a flyleaf.
pub type Row = shot(scan: Int, page: Page?) | loss(Loss)

pub fn scan_count(book: Book) -> Int { book.before + 2 * book.leaf_count + book.after }

pub fn scan_of(book: Book, page: Page) -> Int {
  require book.has_leaf(page.leaf)

  book.before + page.scan()
}

// Whether one of the book's quires still has this page's leaf.
pub spec fn survives(book: Book, page: Page) -> Bool {
  any quire in book.quires { quire.has_leaf(page.leaf) }
}

pub fn page_in(book: Book, scan: Int) -> Page? {
  claim every page: Page {
    (result == page) == (survives(book, page) and scan == book.before + truth.scan_of(page))
  }

  if book.before < scan <= book.before + 2 * book.leaf_count {
    page_in_scan(scan - book.before)
  } else {
    none
  }
}

// The page that this one faces today, in any quire.
pub fn facing(book: Book, page: Page) -> Page? {
  require book.has_leaf(page.leaf)

  if book.has_leaf(page.facing().leaf) { page.facing() } else { none }
}

// Leaves that are lost together make one loss, even from two quires or with a stub between them.
pub fn losses(book: Book) -> Map<Int, Loss> {
  var found = Map<Int, Loss>()
  for quire in book.quires {
    for alteration in quire.alterations() {
      if alteration is :lost(after) {
        found.get_or_insert(after, Loss { after, count: 0 }).count += 1
      }
    }
  }

  found
}

// The loss that lies against this page, if there is one.
pub fn loss_beside(losses: Map<Int, Loss>, page: Page) -> Loss? {
  losses.get(if page.side == :verso { page.leaf } else { page.leaf - 1 })
}

spec fn Row.scan(self) -> Int? {
  if self is :shot(scan, _) { scan } else { none }
}

spec fn Row.shows(self, page: Page) -> Bool { self is :shot(_, shown) and shown == page }

pub fn list(book: Book) -> List<Row> {
  // Every surviving page is listed exactly once, and no other page is asked for.
  claim every page: Page {
    result.count(row => row.shows(page)) == Int(survives(book, page))
  }

  // Each scan has one row, in order, with its own page.
  claim result.filter_map(row => row.scan())
    == range_list(1, book.before + 2 * book.leaf_count + book.after + 1)
  claim every row in result {
    if row is :shot(scan, page) { page == page_in(book, scan) }
  }

  lost = losses(book)
  var rows = List<Row>()
  for scan in 1..=scan_count(book) {
    invariant rows.filter_map(row => row.scan()) == range_list(1, scan)
    invariant every page: Page {
      rows.count(row => row.shows(page))
        == Int(book.has_leaf(page.leaf) and book.before + truth.scan_of(page) < scan)
    }

    page = page_in(book, scan)
    loss = if page is some(it) { loss_beside(lost, it) } else { none }
    if page == pages.recto(1) and loss is some(it) { rows.push(:loss(it)) }
    rows.push(:shot(scan, page))
    if page?.side == Side.verso and loss is some(it) { rows.push(:loss(it)) }
  }

  rows
}

// The scan that has this label, if the book has one.
pub fn find(book: Book, label: Label) -> Int? {
  claim every scan: Int {
    (result == scan) == match label {
      :scan(number) => scan == number and 1 <= scan <= scan_count(book)
      :page(page) => page_in(book, scan) == page
    }
  }

  match label {
    :scan(scan) if 1 <= scan <= scan_count(book) => scan
    :page(page) if book.has_leaf(page.leaf) => scan_of(book, page)
    else => none
  }
}
