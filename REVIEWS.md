# Reviews

## 2027-01-09, of 65770b2

One bug was found, in the site that `stet build` makes, in Chromium 156.

### Bug: "Print the list" leaves out most of a book's scans

- **Input:** in a new browser, open Desk, enter `10x6` with no covers, press **Show the book**, and
  then press **Print the list**.
- **The right answer:** a printout with all 120 scans. README.md says "Printing Desk prints just that
  list, whole", and so did the ticket that asked for Desk.
- **What it did:** it printed scans 1 to 30, then "[… +90]", and then four pages with only the
  columns' headings.

| Book | Scans | Rows printed | Pages |
|-|-|-|-|
| `10x4`, with 1 scan before | 81 | all | 3 |
| `10x4`, with 10 before | 90 | 30 | 5 |
| `10x6`, in English or Arabic | 120 | 30 | 6 |
| `10x30`, after typing `150r` in "Page or scan" | 600 | 39, and none on the first page | 30 |
| `10x99, 8+1`, with 20 before and 20 after | 2,038 | 30 | 103 |

A second press printed the same. Without the button, the list printed whole, both by DevTools'
`Page.printToPDF` and by `window.print()` from the console. To see the bug, press the button in a
Chromium that isn't headless, and save as PDF. With no screen, start it with
`--ozone-platform=headless --kiosk-printing`, and a profile whose printer is "Save as PDF".

### For the owner to decide

Each of these follows README.md, but could hurt someone.

1. **Desk can call a book complete when a scan is missing,** since any line that ends in a scan's
   number or a page counts as that scan. For the book `8`, paste `MS7_0001.tif` to `MS7_0016.tif`
   without `MS7_0007.tif`, and add `MS7.pdf`. It says "The book is complete. Every scan is named just
   once." A folder called `MS7` or a sidecar `MS7_0007.xml` does the same. Likewise, the retake
   `MS7_0011_v2.tif` stands in for scan 2, `._MS7_0005.tif` or another book's `MS8_0005.tif` for scan
   5, and `MS7_flyleaf_1r.tif` for page 1r. Should Desk warn of a name that's unlike the others?
2. **A forgotten comma can give another book,** since spaces are ignored even between digits.
   `10x2 8` is accepted as 28 quires and 560 scans, where `10x2, 8` is 3 and 56. Should a space
   between digits be refused?
3. **Show the book replaces the saved book without asking,** and the old list of quires can't be got
   back. Start over does ask before it erases the same book.
4. **Names can't show a skipped page if the numbers ran on,** so the report names the wrong page to
   shoot again. The screen warns of this.
5. **No native speaker has read the Arabic,** in this review either.

### What else was tried, and held

- **The drill:** 740 questions in 110 manuscripts, as five learners who miss at different rates, with
  reloads. A separate solver worked each answer out from the screen, and checked when a learner
  became secure and how each next manuscript adapted. A sample of the explanations was read.
- **Desk:** 80 random books, whose rows, losses and missing scans were compared with a separate pile
  of leaves. Also the limits, odd notation and file names, the largest book, and scrolling through
  645 rows on a phone.
- **The Guide:** steps 6 and 7 in both directions, in Arabic at 360 pixels, and pressed quickly back
  and forth. Neither that nor 300 random presses at the workbench changed what's saved.
- **Doing things twice, and saves:** double clicks and taps on the buttons that lead to a question,
  keys behind the dialog, Start over in another tab, Back after a change of language, full storage,
  and a save that was cut short.

## 2027-01-09, a second review, of bd5af97

This one looked where the first didn't, in the site that `stet release` makes, served from a subfolder
to Chromium. It found two small bugs, and no wrong answer or lost progress. The code hasn't changed
since the first review, so the bug in **Print the list** is still open, and is worse than either.

### Small bug: a question on facing pages runs off a phone that's 320 pixels wide

- **Input:** in a new browser at 320 by 568, open Drill, answer the first question, and continue to
  "What faces page 5r, and on which side?"
- **The right answer:** all four choices fit the screen, as those of the other five questions do.
  README.md lists "fitting a phone" among what's tested, though no ticket names a width under 360.
- **What it did:** the page became 340 pixels wide, in English and Arabic, so it has to be scrolled
  sideways. In English, the edge of the screen cuts into the right-hand page of choices 2 and 4. It
  fits at 344 and 360.

### Small bug: an Egyptian browser gets an Arabic digit in the count of lost leaves

- **Input:** put Arabic (Egypt), `ar-EG`, among the browser's languages, even after English. As a secure
  learner on the Arabic page, enter `8-3-4-5` on Desk.
- **The right answer:** "فُقدت 3 أوراق بين 2ظ وبين 3و.", since README.md says that the Arabic has
  Western digits. That's what a browser with only `ar` or `en-US` shows.
- **What it did:** "فُقدت ٣ أوراق بين 2ظ وبين 3و.", with both kinds of digit in one sentence. The line
  under "Page or scan" does the same. The count itself is right.

### For the owner to decide

1. **Six of the nine answers that make someone secure can be copied from the trainer.** The first
   manuscript is the same for everyone, and it counts. Press 3, 4, 1, 1, 2 and 4, and each skill has
   two in a row. One correct answer in each skill then makes the learner secure, at "9 of 9 correct so
   far". A blind guess at those three works one time in 64, and Start over gives another try. Should
   the shared manuscript count?
2. **A refused book can still turn the saved one around.** Show `8`, right to left. Then begin the next
   book: choose left to right, enter `10x2, 7`, and press **Show the book**. Desk says "The last good
   book is still shown", but its 1r has gone from Left to Right, and stays so after a reload. Should
   the switch wait for **Show the book** once the other fields have been changed?
3. **The choice of Arabic isn't kept on a plain host.** Press العربية, and then open the site's own
   address again. The page is in English, though its address now ends in `?lang=ar`. A browser whose
   language is Arabic starts in English too. A bookmark of index.ar.html works.

### What else was tried, and held

- **Real old saves:** four earlier versions were built and played (1a3ea8b, 128c274, f586a73 and
  a37eb56), with their runs edited to reach irregular quires. Today's page opened 820 of their saves
  with the same question, marks, verdict, score and forecast.
- **The workbench:** after each of 1,200 random presses, its words, chart, lit leaves and captions, and
  the side that each leaf is drawn on, matched a separate pile of leaves.
- **Phones and short windows:** 45 rounds of the drill at each of eight sizes, with a double tap on
  every choice. Each new question was in sight. One double tap skipped its explanation, at 320 pixels.
- **Keys and colors:** the number pad, Shift with a digit, Ctrl, Alt and Meta, a held Enter, keys after a
  reload, tabbing through 130 rows of the shot list, dark mode and forced colors.
- **Desk:** jumping about the largest book, and changing or turning it while scrolled. Printing that the
  browser starts, in dark mode, in both languages and with lost leaves. Quoted paths, camera
  extensions, invisible marks, and 20,000 names, which took a second.
- **Storage:** a browser that blocks it gets a warning, and the drill and Desk still work. A tab that
  was frozen while another started over caught up.
