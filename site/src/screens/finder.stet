// One scan of a real book: its quire, lying open there, and what its page joins and faces.
import messages
import ../drawing/bundle { Bundle, Marks }
import ../drawing/chart_view { Chart }
import ../drawing/pose { Pose }
import ../rules/book { Book }
import ../rules/pages { Direction, Page }
import ../rules/quire { Quire }
import ../rules/shots
import ../words { page_name }
import ./catalog
import ./shot_list { loss_text }

table Say                                  | text: Literal? {
  find                                     | `Page or scan`
  hint                                     | `Pick a row of the list, or type a page such as 3v, or a scan's number.`
  no_such                                  | `This book has no such page or scan.`
  cover(scan: Int)                         | `Scan {scan} is a cover or flyleaf, and is in no quire.`
  place(page: Text, scan: Int, hand: pages.Hand, quire: Int) | `Page {page} is scan {scan}, on the {hand, select, left {left} other {right}}, in quire {quire}.`
  joined(leaf: Int, other: Int)            | `Leaf {leaf} joins leaf {other}.`
  partner_lost(leaf: Int)                  | `Leaf {leaf} stands alone, because its partner is lost.`
  added(leaf: Int)                         | `Leaf {leaf} stands alone, because it was added.`
  faces(page: Text, scan: Int, quire: Int) | `It faces {page}, which is scan {scan}, in quire {quire}.`
  faces_nothing                            | `It faces no page of the book.`
}

Say is translated

// `found` is the scan that the query names, if there is one.
pub view Finder(book: Book, direction: Direction, edit query: Text, found: Int?) {
  live page = if found is some(scan) { shots.page_in(book, scan) } else { none }

  <section id="finder">
    <div class="lookup">
      <label>
        {say(:find)}
        <input autocomplete="off" autocapitalize="off" spellcheck="false" value={edit @query}/>
      </label>
      <div class="facts" role="status">
        if @page is some(page) {
          for i, fact in facts(book, direction, page) key i { <p>{fact}</p> }
        } else if found is some(scan) {
          <p>{say(:cover(scan))}</p>
        } else if @query.is_blank() {
          <p class="muted">{say(:hint)}</p>
        } else {
          <p class="danger">{say(:no_such)}</p>
        }
      </div>
    </div>
    <div class="stage">
      if @page is not none or @query.is_blank() {
        quire = book.quire_of(@page?.leaf else 1)
        <Unfolding key={quire} book={book} quire={quire} direction={direction} page={@page}/>
      }
    </div>
  </section>
}

fn facts(book: Book, direction: Direction, page: Page) -> List<Text> {
  (leaf, hand) = (page.leaf, pages.hand(page.side, direction))
  var said: List<Text> = [
    say(:place(page_name(page), shots.scan_of(book, page), hand, book.quire_number(leaf))),
    say(match shots.facing(book, page) {
      some(it) => :faces(page_name(it), shots.scan_of(book, it), book.quire_number(it.leaf))
      none => :faces_nothing
    }),
    say(match book.join(leaf) {
      :partner(other) => :joined(leaf, other)
      :partner_lost => :partner_lost(leaf)
      :added => :added(leaf)
    }),
  ]

  if shots.loss_beside(shots.losses(book), page) is some(loss) { said.push(loss_text(book, loss)) }
  said
}

// A quire comes up shut, and then opens at the page, or fans out if there's none.
view Unfolding(book: Book, quire: Quire, direction: Direction, page: Page?) {
  var is_shut = true
  live pose: Pose = match page {
    _ if @is_shut => :shut
    some(it) => pose.open_at(quire, it)
    none => :fanned
  }

  live marks = match page {
    some(it) => Marks { lit: quire.with_partner(it.leaf), lit_pages: [it] }
    none => Marks {}
  }

  task unfold {
    _ = await Window.next_frame()
    @is_shut = false
  }

  <header><catalog.Extent quires={book.quires} quire={quire}/></header>
  <div class="picture">
    <Bundle quire={quire} direction={direction} pose={@pose} marks={@marks} covers={book.before}/>
  </div>
  <Chart quire={quire} direction={direction} marks={@marks}/>
}
