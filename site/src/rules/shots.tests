import ./notation { Description, book_of, secure }
import ./pages { recto, verso }
import ./quire { Join }

fn lost(quires: Str) -> List<(Int, Int)> {
  losses(book_of(quires)).values().map(loss => (loss.after, loss.count))
}

test "covers take the first and last scans, and the pages run between them" {
  book = book_of("10x2, 8-3, 8+4", before: 3, after: 2)
  expect scan_count(book) == 77
  expect [3, 4, 43, 75, 76].map(scan => page_in(book, scan))
    == [none, recto(1), verso(20), verso(36), none]
  expect list(book)[46..49]
    == [:shot(47, verso(22)), :loss(Loss { after: 22, count: 1 }), :shot(48, recto(23))]
}

test "a page faces one in the next quire, but the first and last face none" {
  book = book_of("10x2, 8-3, 8+4", before: 3, after: 2)
  expect [recto(1), verso(20), recto(23), verso(36)].map(page => facing(book, page))
    == [none, recto(21), verso(22), none]
}

test lost {
  "8x2, 8+4" => []
  "8-4-5"    => [(3, 2)]
  "4-4, 4-1" => [(3, 2)]
  "4+0-2"    => [(2, 1)]
  "8-1-8"    => [(0, 1), (6, 1)]
  "8-2-3+6"  => [(1, 2)]
  "8-2-3+2"  => [(1, 1), (2, 1)]
}

fn look_up(text: Str) -> Int? {
  find(book_of("10x2, 8-3, 8+4", before: 3, after: 2), try label.from_field(text))
}

test look_up {
  "43"                    => 43
  "20v"                   => 43
  "020V"                  => 43
  "20ظ"                   => 43
  "21R"                   => 44
  "21و"                   => 44
  "77"                    => 77
  "78"                    => none
  "0"                     => none
  "37r"                   => none
  "0v"                    => none
  "99999999999999999999v" => none
  "v"                     => none
  "20vv"                  => none
}

test "the largest book has 2,038 scans" {
  book = book_of("10x99, 8+1", before: 20, after: 20)
  expect (book.quires.size, book.leaf_count, list(book).size) == (100, 999, 2038)
  expect book.join(999) == :partner(991) and scan_of(book, verso(999)) == 2018
}

// The model lays a book out as a pile of leaves, straight from what its notation means, and knows
// nothing of places.
type Pick = Int where 0 <= it <= 16
type Sheets = Int where 1 <= it <= 8
type Copies = Int where 1 <= it <= 3
data Order { sheets: Sheets, lost: List<Pick>, added: List<Pick>, copies: Copies }
data Leaf { quire: Int, sheet: Int?, is_lost: Bool }

fn pile_and_notation(orders: [Order]) -> (List<Leaf>, Text) {
  var pile = List<Leaf>(), written = "", quire = 0
  for order in orders {
    size = 2 * order.sheets
    var lost = List<Int>(), added = List<Int>()
    for pick in order.lost {
      if not lost.has(pick % size + 1) and lost.size < size - 1 { lost.push(pick % size + 1) }
    }

    for pick in order.added {
      if order.sheets + added.size < 8 { added.push(pick % (size + 1)) }
    }

    changes = added.map(it => "+{it}") + lost.map(it => "-{it}")
    written.add("{size}{changes.join("")}x{order.copies},")
    for _ in 0..order.copies {
      quire += 1
      for bound in 0..=size {
        sheet = min(bound, size + 1 - bound)
        if bound > 0 { pile.push(Leaf { quire, sheet, is_lost: lost.has(bound) }) }
        for _ in 0..added.count(it => it == bound) {
          pile.push(Leaf { quire, sheet: none, is_lost: false })
        }
      }
    }
  }

  (pile, written)
}

test "a book matches a pile of leaves" (first: Order, rest: List<Order>, covers: (Pick, Pick)) {
  // Twenty entries of 48 leaves are as many as are sure to fit in a book.
  (pile, written) = pile_and_notation([first] + rest[..min(rest.size, 19)])
  book = book_of(written, before: covers.0, after: covers.1)
  surviving = pile.filter(leaf => not leaf.is_lost)
  for i, leaf in surviving {
    twins = List.filled_by(surviving.size, j => j).filter(j => j != i and surviving[j] == leaf)
    expect book.quire_number(i + 1) == leaf.quire
    expect book.join(i + 1) == match twins.first() {
      _ if leaf.sheet is none => Join.added
      some(j) => :partner(j + 1)
      none => :partner_lost
    }
  }

  var rows = List.filled_by(covers.0, i => Row.shot(i + 1, none)), scan = covers.0 + 0
  var number = 0, count = 0
  for i, leaf in pile {
    if leaf.is_lost {
      count += 1
      if pile.get(i + 1)?.is_lost != true { rows.push(:loss(Loss { after: number, count })) }
    } else {
      (number, count, scan) = (number + 1, 0, scan + 2)
      rows.extend([:shot(scan - 1, recto(number)), :shot(scan, verso(number))])
    }
  }

  for i in 1..=covers.1 { rows.push(:shot(scan + i, none)) }
  expect list(book) == rows
}
