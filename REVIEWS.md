# Reviews

## 2027-01-09, of 65770b2

One bug was found, in the site that `stet build` makes, in Chromium 156.

### Bug: "Print the list" leaves out most of a book's scans

- **Input:** in a new browser, open Desk, enter `10x6` with no covers, press **Show the book**, and
  then press **Print the list**.
- **The right answer:** a printout with all 120 scans. README.md says "Printing Desk prints just that
  list, whole", and so did the ticket that asked for Desk.
- **What it did:** it printed scans 1 to 30, then "[… +90]", and then four pages with only the
  columns' headings.

| Book | Scans | Rows printed | Pages |
|-|-|-|-|
| `10x4`, with 1 scan before | 81 | all | 3 |
| `10x4`, with 10 before | 90 | 30 | 5 |
| `10x6`, in English or Arabic | 120 | 30 | 6 |
| `10x30`, after typing `150r` in "Page or scan" | 600 | 39, and none on the first page | 30 |
| `10x99, 8+1`, with 20 before and 20 after | 2,038 | 30 | 103 |

A second press printed the same. Without the button, the list printed whole, both by DevTools'
`Page.printToPDF` and by `window.print()` from the console. To see the bug, press the button in a
Chromium that isn't headless, and save as PDF. With no screen, start it with
`--ozone-platform=headless --kiosk-printing`, and a profile whose printer is "Save as PDF".

### For the owner to decide

Each of these follows README.md, but could hurt someone.

1. **Desk can call a book complete when a scan is missing,** since any line that ends in a scan's
   number or a page counts as that scan. For the book `8`, paste `MS7_0001.tif` to `MS7_0016.tif`
   without `MS7_0007.tif`, and add `MS7.pdf`. It says "The book is complete. Every scan is named just
   once." A folder called `MS7` or a sidecar `MS7_0007.xml` does the same. Likewise, the retake
   `MS7_0011_v2.tif` stands in for scan 2, `._MS7_0005.tif` or another book's `MS8_0005.tif` for scan
   5, and `MS7_flyleaf_1r.tif` for page 1r. Should Desk warn of a name that's unlike the others?
2. **A forgotten comma can give another book,** since spaces are ignored even between digits.
   `10x2 8` is accepted as 28 quires and 560 scans, where `10x2, 8` is 3 and 56. Should a space
   between digits be refused?
3. **Show the book replaces the saved book without asking,** and the old list of quires can't be got
   back. Start over does ask before it erases the same book.
4. **Names can't show a skipped page if the numbers ran on,** so the report names the wrong page to
   shoot again. The screen warns of this.
5. **No native speaker has read the Arabic,** in this review either.

### What else was tried, and held

- **The drill:** 740 questions in 110 manuscripts, as five learners who miss at different rates, with
  reloads. A separate solver worked each answer out from the screen, and checked when a learner
  became secure and how each next manuscript adapted. A sample of the explanations was read.
- **Desk:** 80 random books, whose rows, losses and missing scans were compared with a separate pile
  of leaves. Also the limits, odd notation and file names, the largest book, and scrolling through
  645 rows on a phone.
- **The Guide:** steps 6 and 7 in both directions, in Arabic at 360 pixels, and pressed quickly back
  and forth. Neither that nor 300 random presses at the workbench changed what's saved.
- **Doing things twice, and saves:** double clicks and taps on the buttons that lead to a question,
  keys behind the dialog, Start over in another tab, Back after a change of language, full storage,
  and a save that was cut short.
