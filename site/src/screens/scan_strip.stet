// A run of scans as a folder would show them. Once it's answered, each gets its name, and the
// missing one gets its place.
import messages
import ../drawing/page_art { PageArt }
import ../rules/pages { Direction, Page }
import ../rules/question { Question }
import ../words { page_name }

table Say             | text: Literal? {
  numbered(leaf: Int) | `A page with the number {leaf}`
  unnumbered          | `A page with no number`
  missing             | `Missing`
}

Say is translated

pub view ScanStrip(question: Question, is_answered: Bool) {
  <ol class="strip">
    for page in question.full_run() key page.scan() {
      if not question.is_scanned(page) and not is_answered { continue }
      <li>
        if question.is_scanned(page) {
          <Thumbnail page={page} direction={question.direction}/>
        } else {
          <div class="gap">{say(:missing)}</div>
        }
        if is_answered { <span class="name">{page_name(page)}</span> }
      </li>
    }
  </ol>
}

view Thumbnail(page: Page, direction: Direction) {
  <svg
    viewBox="0 0 {page_art.width} {page_art.height}"
    role="img"
    aria-label={say(if page.side == :recto { :numbered(page.leaf) } else { :unnumbered })}
  >
    <PageArt page={page} direction={direction} label=""/>
    if page.side == :recto {
      <text x={if pages.hand(page.side, direction) == :left { 48 } else { 162 }} y="50">
        "{page.leaf}"
      </text>
    }
  </svg>
}
