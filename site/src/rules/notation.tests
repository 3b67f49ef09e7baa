import ./quire { Join }

pub const secure = Runs { joins: 3, facing: 3, gaps: 3 }

pub fn book_of(quires: Str, before: Int = 0, after: Int = 0) -> Book {
  read(Description { before: "{before}", after: "{after}", quires }, secure)
}

fn joins(book: Book) -> List<Join> { List.filled_by(book.leaf_count, i => book.join(i + 1)) }

fn refusal(description: Description, regular: Runs = secure) -> Refusal? {
  _ = read(description, regular) catch refused { return refused }
  none
}

fn fault_in(quires: Str) -> Fault? {
  some(:entry(_, _, fault)) = refusal(Description { quires }) else return none
  fault
}

test "a book's leaves are numbered straight through its quires" {
  book = book_of("10x2, 8-3, 8+4")
  expect book.quires.map(it => it.first_leaf) == [1, 11, 21, 28] and book.leaf_count == 36
  expect [22, 23, 25, 31, 32].map(leaf => book.join(leaf))
    == [:partner(26), :partner(24), :partner_lost, :partner(33), :added]
  expect [1, 10, 11, 20, 21, 36].map(leaf => book.quire_number(leaf)) == [1, 1, 2, 2, 3, 4]
}

test "digits, commas, spaces and line breaks can be typed in several ways" {
  written = each(
    "١٠x٢، ٨-٣، ٨+٤",
    "۱۰x۲،۸-۳،۸+۴",
    " 10 x 2\n8 - 3\r\n\n8\u{a0}+4,\n",
    "\u{200f}10, 10x1,, 08-3, 8+4\u{200e}",
  )
  expect book_of(written) == book_of("10x2, 8-3, 8+4")
}

const good_entries: List<Text> = ["2", "8", "10x2", "١٦-١", "۴+۲", "8-3+4×12", "12 + 10 X 3"]
const gaps: List<Text> = [" ", "\t", "  \t ", "\u{a0}", "\u{2009}", "\u{200f} \u{200e}"]

type GoodEntry = Int where 0 <= it < 7
type Gap = Int where 0 <= it < 6

test "wherever a gap stands for a comma, that entry is refused" (
  earlier: GoodEntry?,
  pair: (GoodEntry, GoodEntry),
  gap: Gap,
) {
  joined = good_entries[pair.0] + gaps[gap] + good_entries[pair.1]
  (quires, number) = match earlier {
    some(it) => ("{good_entries[it]}, {joined}, 8", 2)
    none => (joined, 1)
  }

  expect refusal(Description { quires }) == :entry(number, joined, :missing_comma)
}

test "a gap never gives another book, and matters only between two digits" (
  entry: GoodEntry,
  gap: Gap,
) {
  text = good_entries[entry] + ",8"
  for (at, next) in unicode.char_indices(text) {
    quires = text[..at] + gaps[gap] + text[at..]
    last = text[..at].chars.list().last() else ','
    expect if unicode.is_digit(last) and unicode.is_digit(next) {
      fault_in(quires) == :missing_comma
    } else {
      book_of(quires) == book_of(text)
    }
  }
}

test "X and × stand for x" {
  sign = each("X", "×")
  expect book_of("10{sign}2, 8-3+4 {sign} ٣") == book_of("10, 10, 8-3+4, 8-3+4, 8-3+4")
}

test "changes combine, and count the leaves as bound" {
  expect joins(book_of("8-4-5")) == [6, 5, 4, 3, 2, 1].map(leaf => Join.partner(leaf))
  expect joins(book_of("4-4, 4-1"))
    == [:partner_lost, :partner(3), :partner(2), :partner(5), :partner(4), :partner_lost]
  expect joins(book_of("4+0-2")) == [:added, :partner(4), :partner_lost, :partner(2)]
  expect joins(book_of("2+1+1+2")) == [:partner(4), :added, :added, :partner(1), :added]
  expect book_of("8+6-2+2-7x2") == book_of("8-7-2+2+6, 8-2+2+6-7")
}

test fault_in {
  "7"                      => :bad_size
  "18"                     => :bad_size
  "0"                      => :bad_size
  "88"                     => :bad_size
  "8 8"                    => :missing_comma
  "8-3 8ظ"                 => :missing_comma
  "99999999999999999998"   => :bad_size
  "8-9"                    => :no_leaf_to_lose
  "8-0"                    => :no_leaf_to_lose
  "8+9"                    => :no_leaf_to_follow
  "8-3-3"                  => :lost_twice
  "2-1-2"                  => :nothing_left
  "2-1-2+1"                => :nothing_left
  "16+1"                   => :too_many_sheets
  "16-1-16+1"              => :too_many_sheets
  "8x0"                    => :no_copies
  "10x100"                 => :too_many_leaves
  "10x99, 8+1, 2-1"        => :too_many_leaves
  "8x99999999999999999999" => :too_many_leaves
  "8x2-3"                  => :unreadable
  "8x2x2"                  => :unreadable
  "8x"                     => :unreadable
  "x2"                     => :unreadable
  "8X2×2"                  => :unreadable
  "8×"                     => :unreadable
  "8×0"                    => :no_copies
  "8*2"                    => :unreadable
  "-3"                     => :unreadable
  "8-"                     => :unreadable
  "8+-3"                   => :unreadable
  "8; 8"                   => :unreadable
  "8ظ"                     => :unreadable
  "16"                     => none
  "14+14"                  => none
  "2-1x999"                => none
  "10x99, 10-1"            => none
}

test "a refusal names the first entry that's wrong, as it was typed" {
  expect refusal(Description { quires: "8x2,\n ٨ - ٩ , 7" }) == :entry(2, "٨ - ٩", :no_leaf_to_lose)
  expect refusal(Description { quires: "8X2, 7×2" }) == :entry(2, "7×2", :bad_size)
  expect refusal(Description { quires: " ,\n" }) == :no_quires
}

test "each end has 0 to 20 scans of covers" {
  book = read(Description { before: " ٢٠", after: "0", quires: "8" }, secure)
  expect book.before == 20 and book.after == 0
  wrong = each("21", "-1", "", "two", "1.5")
  expect refusal(Description { before: wrong, quires: "8" }) == :bad_before
  expect refusal(Description { after: wrong, quires: "8" }) == :bad_after
}

test "lost and added leaves wait until regular quires are secure" {
  nearly = Runs { ..secure, gaps: 2 }
  expect read(Description { quires: "10x3" }, nearly).leaf_count == 30
  changed = each("8-3", "8+4", "8-4-5")
  expect refusal(Description { quires: "10x2, {changed}" }, nearly) == :entry(2, changed, :locked)
}

test "any text is either read or refused" (picks: List<u8>) {
  pieces = ["8", "1", "0", "٢", "-", "+", "x", "X", "×", ",", "\n", " ", "ظ"]
  _ = refusal(Description { quires: picks.map(it => pieces[Int(it) % pieces.size]).join("") })
}
