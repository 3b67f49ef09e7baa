// Reads a book from the way that staff write it down, as in "10x2, 8-3, 8+4".
import json { Json }
import unicode
import ./book { Book, CoverCount }
import ./pages { Direction }
import ./quire { Half, Quire, Sheet, max_sheets }
import ./runs { Runs }
import ./typed

// A book just as it was typed.
pub data Description {
  direction: Direction = :right_to_left,
  before: Text = "0",
  after: Text = "0",
  quires: Text = "",
}

pub Description is Json

// What can be wrong with one entry in the list of quires.
pub type Fault =
  | missing_comma
  | unreadable
  | bad_size
  | no_leaf_to_lose
  | no_leaf_to_follow
  | lost_twice
  | nothing_left
  | too_many_sheets
  | no_copies
  | too_many_leaves
  | locked

pub type Refusal = bad_before | bad_after | no_quires | entry(number: Int, text: Text, fault: Fault)

// `lost` and `added_after` count the leaves as bound, from 1.
data Entry { size: Int, lost: List<Int>, added_after: List<Int>, copies: Int }

// `regular` is how the learner has done on regular quires.
pub fn read(description: Description, regular: Runs) -> Book fails Refusal {
  // Irregular quires appear only after regular ones are secure.
  claim if succeeds { regular.is_secure() or result.is_regular() }

  before = read_covers(description.before) else fail Refusal.bad_before
  after = read_covers(description.after) else fail Refusal.bad_after
  var book = Book(before, after)
  for index, text in entries(description.quires) {
    add_entry(edit book, text, regular) catch fault { fail Refusal.entry(index + 1, text, fault) }
  }

  if book.quires.is_empty() { fail Refusal.no_quires }
  book
}

fn read_covers(text: Str) -> CoverCount? { CoverCount.of(try typed.number(typed.squeezed(text))) }

pub fn entries(text: Str) -> List<Str> {
  unicode
    .split_where(text, c => c is ',' | '،' | '\n' | '\r')
    .filter(entry => not typed.squeezed(entry).is_empty())
    .map(unicode.trim)
}

fn add_entry(edit book: Book, text: Str, regular: Runs) fails Fault {
  claim if not regular.is_secure() and (old book).is_regular() { book.is_regular() }

  if typed.has_gap_between_digits(text) { fail Fault.missing_comma }
  entry = parse(typed.squeezed(text)) else fail Fault.unreadable
  bound = bind(entry)
  if entry.copies == 0 { fail Fault.no_copies }
  if not bound.is_regular() and not regular.is_secure() { fail Fault.locked }
  for _ in 0..entry.copies {
    if not book.add(bound) { fail Fault.too_many_leaves }
  }
}

fn parse(text: Str) -> Entry? {
  // An Arabic keyboard has no x, but it has ×.
  plain = text.replace("X", "x").replace("×", "x")
  (quire, times) = plain.cut('x')
  copies = try typed.number(times else "1")
  var at = quire.bytes.skip(0, typed.western_digits)
  var entry = Entry { size: try typed.number(quire[..at]), lost: [], added_after: [], copies }
  while at < quire.size {
    edit changes = match quire[at] {
      '-' => entry.lost
      '+' => entry.added_after
      else => return none
    }

    end = quire.bytes.skip(at + 1, typed.western_digits)
    changes.push(try typed.number(quire[at + 1..end]))
    at = end
  }

  entry
}

fn bind(entry: Entry) -> Quire fails Fault {
  size = entry.size
  if size % 2 != 0 or not (1 <= size / 2 <= max_sheets) { fail Fault.bad_size }
  if entry.lost.any(leaf => leaf < 1 or leaf > size) { fail Fault.no_leaf_to_lose }
  if entry.added_after.any(leaf => leaf > size) { fail Fault.no_leaf_to_follow }
  if Set.of(entry.lost).size < entry.lost.size { fail Fault.lost_twice }
  if entry.lost.size == size { fail Fault.nothing_left }
  if size / 2 + entry.added_after.size > max_sheets { fail Fault.too_many_sheets }

  // Going inward, the leaves that were added just outside each sheet come before it.
  var sheets = List<Sheet>()
  for depth in 0..size / 2 {
    sheets.extend(added_sheets(entry, depth, :first))
    sheets.extend(added_sheets(entry, size - depth, :second))
    sheets.push(bound_sheet(entry.lost.has(depth + 1), entry.lost.has(size - depth)))
  }

  sheets.extend(added_sheets(entry, size / 2, :first))
  Quire { first_leaf: 1, sheets }
}

fn added_sheets(entry: Entry, after: Int, half: Half) -> List<Sheet> {
  List.filled(entry.added_after.count(leaf => leaf == after), Sheet.added(half))
}

table bound_sheet(is_first_lost: Bool, is_second_lost: Bool) -> Sheet {
  false | false => :intact
  true  | false => :lost(:first)
  false | true  => :lost(:second)
  true  | true  => :gone
}
