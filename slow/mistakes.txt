# Mistakes for plant.py. Each has a title that starts with what it breaks, then its file in site/src
# and what should catch it (a file of tests, or `prove`), and then the text to replace and its
# replacement.

# The drill's rules, where a proof has to notice without help from the tests.

Rule: a miss doesn't end a run
rules/drill.stet -> prove
- runs.record(seen.form.skill, is_right)
+ if is_right { runs.record(seen.form.skill, is_right) }

Rule: a regular quire counts toward the irregular runs once it's secure
rules/drill.stet -> prove
- edit runs = if seen.quire.is_regular() {
+ edit runs = if not @regular.is_secure() {

Rule: a secure learner never gets both changes
rules/drill.stet -> prove
- return [:lose_leaf, :add_leaf]
+ return [:lose_leaf]

Rule: an ordered addition isn't made
rules/manuscript.stet -> prove
- :add_leaf => changed.add_after(leaf)
+ :add_leaf => {}

Rule: a number is skipped between quires
rules/manuscript.stet -> prove
- (quires.last()?.last_leaf() else 0) + 1
+ (quires.last()?.last_leaf() else -1) + 2

Rule: a leaf is added one sheet too far in
rules/quire.stet -> prove
- @sheets.insert(@depth(place), :added(:second))
+ @sheets.insert(@depth(place) + 1, :added(:second))

Rule: the key stops at a stub
rules/question.stet -> prove
- :added_leaf | :stub => {}
+ :added_leaf => {}; :stub => return Answer.lost_leaf

Rule: the key gives the other side of a leaf as the facing scan
rules/question.stet -> prove
- :scan(@page.facing().scan())
+ :scan(@page.overleaf().scan())

Rule: the wrong camera's page is called a mix-up of pages and leaves
rules/diagnosis.stet -> prove
- side_lure(:page(page.facing())),
+ pages_lure(:page(page.facing())),

Rule: an answer changes the question that it's kept with
rules/drill.stet -> prove
-   @answers.push(answer)
+   @answers.push(answer); @questions[@position].direction = :left_to_right

Rule: a miss isn't counted
rules/drill.stet -> prove
- else { @miss_count += 1 }
+ else { @miss_count += 0 }

# Choices that give the answer away, or that blame the wrong slip.

Choices: the wrong ones always lie to one side
rules/variation.stet -> rules/guesser
- { -1 } else { 1 }
+ { 1 } else { 1 }

Choices: only the missed page's leaf is named twice
rules/choices.stet -> rules/guesser
- :both_sides(page.leaf), :both_sides(facing.leaf)]
+ :both_sides(page.leaf), :nothing_missing]

Choices: an irregular quire always offers the mix-up
rules/variation.stet -> rules/guesser
- question.seed % 4 < 2
+ question.seed % 4 < 4

Choices: "None" isn't held back
rules/lesson.stet -> rules/guesser
- if not wanted.is_empty() { found = wanted }
+ if found.is_empty() { found = wanted }

Choices: a run from an irregular quire is always whole
rules/lesson.stet -> rules/lesson
- [:text_break, :strip, :loose_sheet]
+ [:text_break, :loose_sheet]

Choices: a miscount is called a mix-up
rules/lesson.stet -> prove
- :leaf(partner - 1)
+ :leaf(partner - 2)

Choices: an earlier version's answer isn't shown
screens/choice_grid.stet -> study
- some(answer) => choices.choices_with(question, answer)
+ some(_) => choices.choices(question)

# How a question and its choices are shown.

Question: a prompt gives a leaf's number as a scan's
screens/prompts.stet -> screens/prompts
- :facing_scan(page.scan())
+ :facing_scan(page.leaf)

Question: a question on scans doesn't say how they're numbered
screens/prompts.stet -> screens/prompts
- :missing_number => :about_scans
+ :missing_number => :about_join

Question: a break in the text is set in the wrong scene
screens/prompts.stet -> screens/prompts
- :faced_when_new => :about_offset
+ :faced_when_new => :about_opening

Question: a break in the text has no run of scans
screens/asking.stet -> screens/asking
- if question.form is :strip | :text_break {
+ if question.form is :strip {

Question: the right choice is marked before an answer
screens/choice_grid.stet -> screens/asking
- is_right = given is not none and choice
+ is_right = choice

Question: the choices show the wrong keys
screens/choice_grid.stet -> screens/asking
-             "{i + 1}"
+             "{4 - i}"

Question: a scan's number is in the inner corner
screens/scan_strip.stet -> screens/asking
- { 48 } else { 162 }
+ { 162 } else { 48 }

Question: a verso's thumbnail is read out with a number
screens/scan_strip.stet -> screens/asking
- say(if page.side == :recto {
+ say(if page.side == :verso {

Question: a Coptic work is given an Arabic title
screens/catalog.stet -> screens/asking
- :psalter   => :psalter
+ :psalter   => :astrolabe

Question: a run of scans has its pages' names written on them
screens/scan_strip.stet -> screens/asking
- label=""/>
+ label={page_name(page)}/>

Question: a wrong choice gets the check
screens/choice_grid.stet -> screens/asking
- <Icon name={icons.x}/>
+ <Icon name={icons.check}/>

# How an answer is explained.

Explanation: an irregular quire is explained by the sum
screens/explanation.stet -> screens/explanation
- if not quire.is_regular() {
+ if quire.sheets.size > 7 {

Explanation: the sum is given for the wrong pair
screens/explanation.stet -> screens/explanation
- :sum(leaf, other, quire.first_leaf, quire.last_leaf())
+ :sum(leaf, other, quire.last_leaf(), quire.first_leaf)

Explanation: a missing recto is explained as a verso, in Arabic too
screens/explanation.stet -> screens/prompts
- { :recto_gap(name) }
+ { :verso_gap(name) }

Explanation: a missing recto is explained as a missing verso
screens/explanation.stet -> screens/explanation
- { :recto_gap(name) } else
+ { :verso_gap(name) } else

# What the picture and the chart of a quire show.

Picture: a page's writing is mirrored
drawing/pose.stet -> drawing/pose
- if fold.x <= tip.x { (fold, tip) } else { (tip, fold) }
+ (fold, tip)

Picture: the wrong half of a fold is dashed
drawing/chart_view.stet -> screens/summary
- @drawn.columns[end].content.name
+ @drawn.columns[arc.left + arc.right - end].content.name

Picture: the shut quire's chart colors each pair
drawing/chart_view.stet -> screens/asking
- class.colored={not is_hidden}
+ class.colored={true}

Picture: the chart doesn't mark the leaf that was picked by mistake
drawing/chart_view.stet -> screens/question_stage
- column.leaf is not none and column.leaf == marks.wrong
+ false

Picture: two leaves of a sheet have different colors in the chart
drawing/chart_view.stet -> screens/workbench
- sheet-{quire.depth(column.place)}
+ sheet-{column.place}

Picture: two leaves of a sheet have different colors in the picture
drawing/bundle.stet -> screens/workbench
- sheet-{quire.depth(place)}
+ sheet-{place}

Picture: a tag floats over another leaf
drawing/bundle.stet -> screens/question_stage
- place={quire.place_of(leaf)}
+ place={leaf - quire.first_leaf}

Picture: a stub is drawn as a lost leaf
drawing/bundle.stet -> screens/question_stage
- if @content == :lost_leaf {
+ if @content is :lost_leaf | :stub {

Picture: an added leaf isn't blue
drawing/bundle.stet -> screens/question_stage
- is_added={@content == :added_leaf}
+ is_added={false}

Picture: a page's name is beside the fold
drawing/page_art.stet -> screens/question_stage
- { width - 42.0 } else { 42.0 }
+ { 42.0 } else { width - 42.0 }

Picture: a book is opened one leaf late at a recto
drawing/pose.stet -> screens/guide
- { page.leaf } else { page.leaf - 1 }
+ { page.leaf } else { page.leaf }

Picture: an opening lights only one of its pages
drawing/unfolding.stet -> screens/question_stage
- => [page, page.facing()]
+ => [page]

Picture: a break in the text lights a page as missing
drawing/unfolding.stet -> screens/question_stage
- => List<pages.Page>()
+ => List.filled(1, page)

Picture: a loose sheet's wrong leaf isn't marked
drawing/unfolding.stet -> screens/question_stage
- :leaf(leaf) | :both_sides(leaf) if
+ :leaf(leaf) if

Picture: the picture opens at an added leaf, and hides the loss behind it
drawing/pose.stet -> prove
- quire.content(place) == :original_leaf
+ quire.holds_leaf(place)

Picture: the picture marks the leaf that was asked about as the wrong one
drawing/unfolding.stet -> screens/question_stage
-  if not lit.has(leaf) => some(leaf)
+  => some(leaf)

Picture: the picture lights the page that faces a missing one
drawing/unfolding.stet -> screens/question_stage
- (:opening | :facing_scan, _) =>
+ (:opening | :facing_scan | :camera | :strip, _) =>

Picture: a question on left and right lights only one page of its opening
drawing/unfolding.stet -> screens/question_stage
- (:opening | :facing_scan, _) =>
+ (:facing_scan, _) =>

# A book that's read or drawn from the wrong side.

Direction: the summary charts every book as Coptic
screens/summary.stet -> screens/summary
- <Chart quire={quire} direction={drill.manuscript.work.direction}/>
+ <Chart quire={quire} direction={:left_to_right}/>

Direction: the picture of a question is always of an Arabic book
screens/question_stage.stet -> screens/question_stage
- quire={question.quire} direction={@direction} pose
+ quire={question.quire} direction={:right_to_left} pose

Direction: the summary stands a book up from the wrong side
screens/summary.stet -> screens/summary
- direction={drill.manuscript.work.direction} pose
+ direction={:left_to_right} pose

Direction: the direction switch shows the other direction as chosen
screens/controls.stet -> screens/workbench
- aria-pressed={choice == direction}
+ aria-pressed={choice != direction}

Direction: the direction switch's arrows point backward
screens/controls.stet -> screens/workbench
- { icons.arrow_left } else { icons.arrow_right }
+ { icons.arrow_right } else { icons.arrow_left }

Direction: the questions are read the other way from their manuscript
rules/drill.stet -> prove
-     questions,
+     questions: questions.map(it => Question { ..it, direction: :left_to_right }),

Direction: turning the stage around leaves its picture as it was
screens/question_stage.stet -> screens/question_stage
- <Bundle quire={question.quire} direction={@direction}
+ <Bundle quire={question.quire} direction={question.direction}

Direction: a Coptic quire is first drawn as an Arabic one
screens/question_stage.stet -> screens/question_stage
- var direction: Direction = question.direction
+ var direction: Direction = :right_to_left

Direction: a page is written in the other language's script
drawing/page_art.stet -> screens/question_stage
- script.lines(direction, @baselines
+ script.lines(direction.opposite(), @baselines

Direction: a run of a Coptic book's scans is drawn as Arabic pages
screens/scan_strip.stet -> screens/question_stage
- <PageArt page={page} direction={direction} label=""/>
+ <PageArt page={page} direction={:right_to_left} label=""/>

Direction: the summary charts every book as Arabic
screens/summary.stet -> screens/summary
- <Chart quire={quire} direction={drill.manuscript.work.direction}/>
+ <Chart quire={quire} direction={:right_to_left}/>

Direction: the summary stands every book up as Arabic
screens/summary.stet -> drawing/chart_view
- direction={drill.manuscript.work.direction} pose
+ direction={:right_to_left} pose

Direction: a question's chart is Arabic until it's answered
screens/question_stage.stet -> drawing/chart_view
- <Chart quire={question.quire} direction={@direction}
+ <Chart quire={question.quire} direction={if given is none { :right_to_left } else { @direction }}

Direction: the guide's chart doesn't turn around
screens/guide.stet -> drawing/chart_view
- <Chart quire={@sample} direction={@direction}
+ <Chart quire={@sample} direction={:right_to_left}

Direction: the guide's picture doesn't turn around
screens/guide.stet -> drawing/chart_view
-         direction={@direction}
+         direction={:right_to_left}

Direction: the workbench's chart doesn't turn around
screens/workbench.stet -> drawing/chart_view
-       direction={@direction}
+       direction={:right_to_left}

Direction: the workbench's picture doesn't turn around
screens/workbench.stet -> drawing/chart_view
- direction={@direction} pose
+ direction={:right_to_left} pose

# What's said at the end of a manuscript.

Summary: the summary ticks a miss
screens/summary.stet -> screens/summary
- { :was_right } else { :was_missed }
+ { :was_missed } else { :was_right }

Summary: the summary never foretells both changes
screens/summary.stet -> screens/summary
- { :two_changes } else { :one_change }
+ { :thin } else { :one_change }

Summary: mastering irregular quires goes unsaid
screens/progress.stet -> screens/summary
- {say(:mastered)}
+ {say(:toward_irregular)}

Summary: the summary says that a right answer was missed
screens/summary.stet -> screens/summary
- if @is_right { :was_right } else { :was_missed }
+ :was_missed

Summary: the summary puts a check beside a miss
screens/summary.stet -> screens/summary
- if @is_right { icons.check } else { icons.x }
+ if @is_right { icons.x } else { icons.check }

Summary: the summary promises a thin manuscript after the other slip
screens/summary.stet -> screens/summary
- if focus.on_pages { lines
+ if focus.on_pages or focus.on_side { lines

# Progress that's lost with no confirmation, or with no notice.

Erasing: the next manuscript forgets the misses
rules/drill.stet -> prove
-     position: 0,
+     position: 0, miss_count: 0,

Erasing: a task saves a new drill
study.stet -> prove
- { @fresh_starts += 1 }
+ { @fresh_starts += 1 } else if was == 500 { @store.set(Drill()) }

Erasing: the guide's last button clears the storage
app.stet -> prove
- fn start_drill() {
+ fn start_drill() { _ = Storage.set(:local, "drill", none)

Erasing: a late manuscript begins a new drill
study.stet -> prove
- saved => saved.open_next_manuscript(seed))
+ saved => if saved.manuscripts_finished == 50 { saved = Drill() } else { saved.open_next_manuscript(seed) })

Erasing: the count of manuscripts goes round
rules/drill.stet -> prove
- manuscripts_finished = @manuscripts_finished + 1
+ manuscripts_finished = (@manuscripts_finished + 1) % 50

Erasing: a new browser is told that its save couldn't be read
study.stet -> study
- @store.is_unreadable and @current
+ @current

# The Guide's steps.

Guide: the guide pulls out a sheet that it doesn't speak of
screens/guide.stet -> screens/guide
- sample.sheet_of(2)
+ sample.sheet_of(1)

Guide: a learner who isn't secure gets the irregular steps
rules/guide_steps.stet -> prove
-   if regular.is_secure() { Step.all }
+   if regular.joins == 3 { Step.all }

Guide: the later steps wait for irregular quires to be secure
screens/guide.stet -> screens/guide
- study.current.regular
+ study.current.irregular

Guide: the leaf is lost from the wrong half
rules/guide_steps.stet -> screens/guide
- :lost(:first)
+ :lost(:second)

Guide: the leaf is added after the third
rules/guide_steps.stet -> screens/guide
- :added(:first), :intact, :intact]
+ :intact, :added(:first), :intact]

Guide: an added leaf is counted as a sheet
screens/guide.stet -> screens/guide
- if quire.is_regular() {
+ if leaves >= 8 {

Guide: only the last step can be turned around
screens/guide.stet -> screens/guide
- Int(@step) >= Int(Step.directions)
+ @is_last

Guide: Back counts from a step that starting over took away
screens/guide.stet -> screens/guide
- @reached = @index - 1
+ @reached -= 1

Guide: the drill's keys answer while it's being read
app.stet -> screens/guide
- if @section == :drill =>
+ if @section != :desk =>

# The workbench.

Workbench: the workbench pulls out the wrong sheet
screens/workbench.stet -> screens/workbench
- :apart(@bench.quire.sheet_of(@leaf))
+ :apart(0)

Workbench: the workbench opens at the other side of the leaf
screens/workbench.stet -> screens/workbench
- pose.open_at(@bench.quire, @bench.picked)
+ pose.open_at(@bench.quire, @bench.picked.overleaf())

Workbench: the workbench's tools are never locked
screens/workbench.stet -> screens/workbench
- is_unlocked={study.current.regular.is_secure()}
+ is_unlocked={true}

Workbench: the workbench says that the last page faces another
screens/workbench.stet -> screens/workbench
- if @bench.quire.has_leaf(shown.facing().leaf) {
+ if shown.facing().leaf > 0 {

Workbench: starting over leaves the workbench turned around
screens/workbench.stet -> starting_over
-   @direction = :right_to_left
+   @direction = @direction

# The book on Desk, its shot list and its check of names.

Desk: a learner who isn't secure is shown an irregular book
rules/notation.stet -> prove
- if not bound.is_regular() and not regular.is_secure() {
+ if not bound.is_regular() and regular.joins < 3 {

Desk: the last scan has no row
rules/shots.stet -> prove
- rows.push(:shot(scan, page))
+ if scan < 2038 { rows.push(:shot(scan, page)) }

Desk: a book with a stray name is called complete
rules/check.stet -> prove
-  and @strays.is_empty()
+  and @strays.size < 2

Desk: a leaf that's added in the second half goes one place early
rules/notation.stet -> rules/shots
- added_sheets(entry, size - depth, :second)
+ added_sheets(entry, max(size - depth - 1, size / 2 + 1), :second)

Desk: losses in one place aren't added up
rules/shots.stet -> rules/shots
- count: 0 }).count += 1
+ count: 0 }).count = 1

Desk: a refused book replaces the good one
screens/book_form.stet -> screens/book_form
- @refused = entered
+ desk_book.save(entered)

Desk: the book is kept only until the tab is closed
desk_book.stet -> screens/book_form
- ("desk", none)
+ ("desk", none, area: :session)

Desk: the picture's captions leave out the covers
drawing/bundle.stet -> screens/finder
- covers + shown.scan()
+ min(covers, 0) + shown.scan()

Desk: three digits spill out of a thick quire's chart
drawing/chart_view.stet -> screens/finder
- class.long={leaf > 99}
+ class.long={leaf > 990}

Desk: a missing page's side ignores the direction
screens/scan_check.stet -> screens/scan_check
- pages.hand(page.side, direction)
+ pages.hand(page.side, direction.opposite())

Desk: Start over leaves the book
study.stet -> starting_over
- desk_book.erase()
+ if @fresh_starts > 9 { desk_book.erase() }

Desk: Start over leaves the file names
screens/desk.stet -> starting_over
-   @pasted = ""
+   @pasted = @pasted.trim()

Desk: × isn't taken for x
rules/notation.stet -> rules/notation
- .replace("×", "x")
+ .replace("*", "x")

Desk: a book with a name that's unlike the others is called complete
rules/check.stet -> prove
-  and @unlike.is_empty()
+  and @unlike.size < 2

Desk: a tie goes to the pattern that's pasted last
rules/book_pattern.stet -> prove
- if count > most {
+ if count >= most {

Desk: a name's extension is no part of its pattern
rules/file_names.stet -> rules/file_names
- whole[stem.size..].lower_ascii()
+ whole[whole.size..].lower_ascii()

Desk: the switch saves its direction at once
screens/book_form.stet -> prove
- on.choose={@draft.direction = value}
+ on.choose={desk_book.save(Description { ..@saved, direction: value })}

Desk: a forgotten comma gets through between Arabic digits
rules/typed.stet -> rules/notation
- western = plain(text)
+ western = visible(text)

Desk: the printout leaves out its marks of losses
screens/shot_list.stet -> screens/shot_list
- for i, row in @rows key i {
+ for i, row in @rows.filter(it => it is not :loss(_)) key i {

# The Arabic.

Arabic: left and right are swapped in a choice
../catalogs/ar.json -> words
- {left} على اليسار، {right} على اليمين
+ {left} على اليمين، {right} على اليسار

Arabic: the cameras are swapped
../catalogs/ar.json -> words
- left {اليسرى} other {اليمنى}
+ left {اليمنى} other {اليسرى}

Arabic: two numbers are swapped in the score
../catalogs/ar.json -> words
- "الصحيح: {right} من {count}"
+ "الصحيح: {count} من {right}"

Arabic: the guide gives a wrong number
../catalogs/ar.json -> words
- انفصلت معها الورقة 7
+ انفصلت معها الورقة 6

Arabic: a recto is written as a verso
../catalogs/ar.json -> words
- "{leaf}و"
+ "{leaf}ظ"

Arabic: a lost leaf is called an added one
../catalogs/ar.json -> screens/prompts
- فُقدت ورقة بين
+ أُضيفت ورقة بين

Arabic: a reworded sentence is left in English
screens/prompts.stet -> screens/prompts
- `Count in from both ends of the quire.`
+ `Count inward from both ends of the quire.`

Arabic: the chart is mirrored with the page
drawing/chart_view.stet -> app
- class="chart" dir="ltr"
+ class="chart"

Arabic: an opening is mirrored with the page
screens/choice_grid.stet -> app
- class="opening" dir="ltr"
+ class="opening"
