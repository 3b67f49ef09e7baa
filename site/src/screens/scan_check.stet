// The file names of a real book's scans, and what's wrong with them.
import icons { Icon }
import messages
import ../rules/book { Book }
import ../rules/check { Report }
import ../rules/file_names
import ../rules/pages { Direction, recto, verso }
import ../rules/shots
import ../words { page_name }
import ./controls { Sentence }

table Say                             | text: Literal? {
  title                               | `Check your scans`
  how                                 | `Paste one name to a line, in any order. Without its extension, each ends in a scan's number, as in <code>MS7_0041.tif</code>, or in a page, as in <code>MS7_019v.tif</code>.`
  pattern                             | `A name's pattern is all that comes before its final number or page, together with its extension. Capitals from <code>A</code> to <code>Z</code> don't matter. Among the lines that name something in this book, only those with the commonest pattern count. In a tie, it's the one pasted first.`
  one_set                             | `Paste one set of images at a time, since Desk can't tell which set is the correct one.`
  limit                               | `Names can't show what's in a picture. If the numbers ran on past a skipped page, it's the last scans that seem missing.`
  names                               | `File names`
  complete                            | `The book is complete. Every scan is named just once.`
  missing(count: Int)                 | `Missing scans: {count}`
  repeats(count: Int)                 | `Named more than once: {count}`
  strays(count: Int)                  | `Nothing in this book: {count}`
  unlike(count: Int)                  | `Unlike the others: {count}`
  first_counted                       | `These count for no scan. The first name that did count is:`
  sheet(leaf: Int, other: Int)        | `The sheet of leaves {leaf} and {other} wasn't scanned.`
  opening(earlier: Text, later: Text) | `The opening of {earlier} and {later} was skipped.`
  page(scan: Int, page: Text, hand: pages.Hand) | `Scan {scan}: page {page}, on the {hand, select, left {left} other {right}}`
  cover(scan: Int)                    | `Scan {scan}: a cover or flyleaf`
}

Say is translated

pub view ScanCheck(book: Book, direction: Direction, edit pasted: Text) {
  live names = file_names.names_in(@pasted)

  <section class="check whole-row">
    <div class="panel">
      <hgroup>
        <h2>{say(:title)}</h2>
        <p><Sentence parts={say_parts(:how)}/></p>
        <p><Sentence parts={say_parts(:pattern)}/></p>
      </hgroup>
      <label>
        {say(:names)}
        <textarea
          id="names"
          dir="ltr"
          wrap="off"
          autocapitalize="off"
          spellcheck="false"
          value={edit @pasted}
        ></textarea>
      </label>
      <p class="limit"><Icon name={icons.info}/>{say(:one_set)}</p>
      <p class="limit"><Icon name={icons.info}/>{say(:limit)}</p>
    </div>
    if not @names.is_empty() {
      <Findings book={book} direction={direction} report={check.report(book, @names)}/>
    }
  </section>
}

view Findings(book: Book, direction: Direction, report: Report) {
  <div class="report">
    if report.is_complete() {
      <p class="alert success" role="status"><Icon name={icons.check}/>{say(:complete)}</p>
    }
    if not report.missing.is_empty() {
      <h3 aria-live="polite">{say(:missing(report.missing.size))}</h3>
      <ul class="missing" tabindex="0">
        for (leaf, other) in report.sheets key leaf {
          <li class="cause">{say(:sheet(leaf, other))}</li>
        }
        for leaf in report.openings {
          <li class="cause">{say(:opening(page_name(verso(leaf)), page_name(recto(leaf + 1))))}</li>
        }
        for scan in report.missing { <li>{scan_text(book, direction, scan)}</li> }
      </ul>
    }
    if not report.repeats.is_empty() {
      <h3 aria-live="polite">{say(:repeats(report.repeats.size))}</h3>
      <ul class="repeats" tabindex="0">
        for repeat in report.repeats key repeat.scan {
          <li>
            <div>{scan_text(book, direction, repeat.scan)}</div>
            for i, name in repeat.names key i {
              <div class="name"><bdi dir="ltr">{name}</bdi></div>
            }
          </li>
        }
      </ul>
    }
    if not report.unlike.is_empty() and report.first_counted is some(first) {
      <h3 aria-live="polite">{say(:unlike(report.unlike.size))}</h3>
      <p>"{say(:first_counted)} " <bdi class="name" dir="ltr">{first}</bdi></p>
      <ul class="unlike" tabindex="0">
        for i, name in report.unlike key i { <li class="name"><bdi dir="ltr">{name}</bdi></li> }
      </ul>
    }
    if not report.strays.is_empty() {
      <h3 aria-live="polite">{say(:strays(report.strays.size))}</h3>
      <ul class="strays" tabindex="0">
        for i, name in report.strays key i { <li class="name"><bdi dir="ltr">{name}</bdi></li> }
      </ul>
    }
  </div>
}

fn scan_text(book: Book, direction: Direction, scan: Int) -> Text {
  page = shots.page_in(book, scan) else return say(:cover(scan))
  say(:page(scan, page_name(page), pages.hand(page.side, direction)))
}
