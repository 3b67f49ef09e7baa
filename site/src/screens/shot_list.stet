// A book's totals, and a row for each of its scans.
import fields
import icons { Icon }
import messages
import extra/data_table
import ../rules/book { Book }
import ../rules/notation { Description }
import ../rules/pages { Direction, Page, recto, verso }
import ../rules/shots { Loss }
import ../words { page_name }

table Say                             | text: Literal? {
  title                               | `The shot list`
  quires                              | `Quires`
  leaves                              | `Leaves`
  scans                               | `Scans`
  print                               | `Print the list`
  check                               | `Check files`
  scan                                | `Scan`
  page                                | `Page`
  side                                | `Side`
  quire                               | `Quire`
  join                                | `Joined to`
  hand(hand: pages.Hand)              | `{hand, select, left {Left} other {Right}}`
  partner(leaf: Int)                  | `Leaf {leaf}`
  partner_lost                        | `Alone: partner lost`
  added                               | `Alone: added`
  pick(scan: Int)                     | `Scan {scan}`
  cover                               | `Cover or flyleaf`
  lost_between(count: Int, before: Text, after: Text) | `{count, plural, one {One leaf is} other {# leaves are}} lost between {before} and {after}.`
  lost_before(count: Int, page: Text) | `{count, plural, one {One leaf is} other {# leaves are}} lost before {page}.`
  lost_after(count: Int, page: Text)  | `{count, plural, one {One leaf is} other {# leaves are}} lost after {page}.`
}

Say is translated

// The list of quires is repeated here, since the form may hold another, and isn't printed.
pub view Totals(book: Book, description: Description) {
  <header id="totals" class="whole-row">
    <hgroup>
      <h2>{say(:title)}</h2>
      <p>
        "{words.direction_name(description.direction)} · "
        <code>{notation.entries(description.quires).join(", ")}</code>
      </p>
    </hgroup>
    <dl aria-live="polite">
      <div><dt>{say(:quires)}</dt><dd>"{book.quires.size}"</dd></div>
      <div><dt>{say(:leaves)}</dt><dd>"{book.leaf_count}"</dd></div>
      <div><dt>{say(:scans)}</dt><dd>"{shots.scan_count(book)}"</dd></div>
    </dl>
    <div class="row">
      <button on.click={Window.print()}><Icon name={icons.printer}/>{say(:print)}</button>
      <button on.click={Window.focus("names")}><Icon name={icons.arrow_down}/>{say(:check)}</button>
    </div>
  </header>
}

pub fn loss_text(book: Book, loss: Loss) -> Text {
  (before, after) = (page_name(verso(loss.after)), page_name(recto(loss.after + 1)))
  if loss.after == 0 { return say(:lost_before(loss.count, after)) }
  if loss.after == book.leaf_count { return say(:lost_after(loss.count, before)) }
  say(:lost_between(loss.count, before, after))
}

// The widths add up to what a small phone has room for.
table Column | heading: Say | width: data_table.Width {
  scan       | :scan        | 52
  page       | :page        | 56
  side       | :side        | 54
  quire      | :quire       | 56
  join       | :join        | 92
}

// The table knows a row only by its position, and its words are worked out when it's drawn.
data Line { position: Int }
Line is fields.Fields

pub view ShotList(book: Book, direction: Direction, picked: Int?, on.pick: Int) {
  live rows = shots.list(book)
  live lines = List.filled_by(@rows.size, position => Line { position })
  live columns = Column.all.map(column => {
    data_table.column(
      column.name,
      say(column.heading),
      sortable: false,
      width: column.width,
      has_data: false,
    )
  })

  live table = data_table.table(@lines, line => "{line.position}", @columns, is_paged: false)

  var clicked: Int? = none

  // The list goes to a scan that's typed, but doesn't move from under the pointer.
  task follow_picked {
    restart on picked

    if @clicked.take() == picked { return }
    if @rows.find_where(row => row is :shot(scan, _) and scan == picked) is some(position) {
      Window.scroll_to_row("shots", "{position}", -120.0)
    }
  }

  <data_table.Table table={@table} label={say(:title)} cards={false} id="shots" class="shots">
    view row(_, line) {
      listed = @rows.get(line.record.position) else return
      <ListRow book={book} direction={direction} row={listed}>
        view number(scan) {
          <button
            class="plain row-link"
            aria-label={say(:pick(scan))}
            aria-current={picked == scan}
            on.click={
              @clicked = scan
              on.pick(scan)
            }
          >
            "{scan}"
          </button>
        }
      </ListRow>
    }
  </data_table.Table>

  // That table draws only the rows in sight, so this one is printed in its place. It's always
  // there, since a page can't count on drawing anything once printing has started.
  <data_table.Table table={@table} label={say(:title)} cards={false} class="on-paper">
    view body() {
      for i, row in @rows key i {
        <ListRow book={book} direction={direction} row={row}>
          view number(scan) { "{scan}" }
        </ListRow>
      }
    }
  </data_table.Table>
}

view ListRow(book: Book, direction: Direction, row: shots.Row, number: view(Int)) {
  match row {
    :shot(scan, page) => <tr class="shot">
      <td>number(scan)</td>
      if page is some(shown) {
        <PageCells book={book} page={shown} direction={direction}/>
      } else {
        <td colspan="4" class="muted">{say(:cover)}</td>
      }
    </tr>
    :loss(loss) => <tr class="loss"><td colspan="5">{loss_text(book, loss)}</td></tr>
  }
}

view PageCells(book: Book, page: Page, direction: Direction) {
  <td>{page_name(page)}</td>
  <td>{say(:hand(pages.hand(page.side, direction)))}</td>
  <td>"{book.quire_number(page.leaf)}"</td>
  <td>
    match book.join(page.leaf) {
      :partner(leaf) => "{say(:partner(leaf))}"
      :partner_lost => "{say(:partner_lost)}"
      :added => "{say(:added)}"
    }
  </td>
}
