// Where a book is described, and how to write its quires.
import icons { Icon }
import messages
import ../desk_book
import ../rules/notation { Description, Fault, Refusal }
import ../study
import ./book_reading
import ./controls { DirectionSwitch, Sentence }

table Say                       | text: Literal? {
  title                         | `The book on your desk`
  intro                         | `Describe a real book to list its scans and check your files. Nothing here is scored.`
  covers                        | `Scans of covers and flyleaves`
  before                        | `Before the pages`
  after                         | `After the pages`
  quires                        | `Quires`
  show                          | `Show the book`
  how                           | `How to write the quires`
  separators                    | `Put a comma or a line break between them. A space between two digits is refused, and other spaces don't matter. Arabic digits and commas work too.`
  about_size                    | `A quire that was bound with eight leaves.`
  about_copies                  | `Twelve such quires. This always comes last.`
  about_loss                    | `It has lost its third leaf.`
  about_addition                | `A leaf was added after its fourth, or with <code>8+0</code>, before its first.`
  about_both                    | `Changes combine, and always count the leaves as bound.`
  regular_example               | `For example, <code>10x2, 8</code> is two quires of ten leaves, and then one of eight.`
  example                       | `For example, <code>10x2, 8-3</code> is two quires of ten leaves, and then one of eight that has lost its third.`
  unlocking                     | `Lost and added leaves unlock once you're secure on regular quires. In the drill, get three in a row of each kind.`
  unread                        | `Your saved book couldn't be read. Please enter it again.`
  bad_before                    | `The scans before the pages must be a number from 0 to 20.`
  bad_after                     | `The scans after the pages must be a number from 0 to 20.`
  no_quires                     | `Give at least one quire.`
  entry(number: Int, text: Str) | `Entry {number}, <code>{text}</code>, can't be used.`
  missing_comma                 | `It has a space between two digits, so a comma may be missing.`
  unreadable                    | `Write the number of leaves, then any changes, and last how many such quires there are.`
  bad_size                      | `A quire is bound with an even number of leaves, from 2 to 16.`
  no_leaf_to_lose               | `It loses a leaf that it wasn't bound with. Leaves are counted from 1.`
  no_leaf_to_follow             | `It adds a leaf after one that it wasn't bound with.`
  lost_twice                    | `It loses the same leaf twice.`
  nothing_left                  | `A quire must keep one of its original leaves.`
  too_many_sheets               | `A quire has at most eight sheets, and each added leaf counts as another.`
  no_copies                     | `The number of such quires must be at least 1.`
  too_many_leaves               | `It would take the book past 999 leaves.`
  kept                          | `The last good book is still shown.`
}

Say is translated

table reason(fault: Fault) -> Say {
  :missing_comma     => :missing_comma
  :unreadable        => :unreadable
  :bad_size          => :bad_size
  :no_leaf_to_lose   => :no_leaf_to_lose
  :no_leaf_to_follow => :no_leaf_to_follow
  :lost_twice        => :lost_twice
  :nothing_left      => :nothing_left
  :too_many_sheets   => :too_many_sheets
  :no_copies         => :no_copies
  :too_many_leaves   => :too_many_leaves
  :locked            => :unlocking
}

table Rule | sample: Str | meaning: Say {
  size     | "8"         | :about_size
  copies   | "8x12"      | :about_copies
  loss     | "8-3"       | :about_loss
  addition | "8+4"       | :about_addition
  both     | "8-3+4"     | :about_both
}

// What's in the fields, and what was in them when they were last refused.
var draft = Description {}
var refused: Description? = none

live saved = desk_book.saved else Description {}

task follow_saved_book {
  restart on study.fresh_starts, @saved

  @draft = @saved
  @refused = none
}

// What was last refused is read again too, since the learner may have become secure.
live reading = if @refused is some(it) { some(book_reading.read(it)) } else { book_reading.saved }
live refusal: Refusal? = if @reading is some(:refused(why)) { why } else { none }

fn show_book() {
  entered = @draft
  if book_reading.read(entered) is :accepted(_) {
    @refused = none
    desk_book.save(entered)
    Window.scroll_into_view("totals")
  } else {
    @refused = entered
  }
}

pub view BookForm() {
  <form class="panel" on.submit={show_book()}>
    <hgroup><h2>{say(:title)}</h2><p>{say(:intro)}</p></hgroup>
    if desk_book.was_unreadable { <p class="alert warning" role="alert">{say(:unread)}</p> }
    <div class="fields">
      <DirectionSwitch direction={@draft.direction} on.choose={@draft.direction = value}/>
      <fieldset>
        <legend>{say(:covers)}</legend>
        <label>{say(:before)}<input inputmode="numeric" value={edit @draft.before}/></label>
        <label>{say(:after)}<input inputmode="numeric" value={edit @draft.after}/></label>
      </fieldset>
    </div>
    <label>
      {say(:quires)}
      <textarea
        class="notation"
        autocapitalize="off"
        spellcheck="false"
        aria-invalid={@refusal is some(:entry(_, _, _) | :no_quires)}
        value={edit @draft.quires}
      ></textarea>
    </label>
    <button class="primary">{say(:show)}</button>
    if @refusal is some(refusal) { <Refused refusal={refusal}/> }
  </form>
  <Help/>
}

view Refused(refusal: Refusal) {
  <div class="refusal alert danger" role="alert">
    <p>
      match refusal {
        :bad_before => "{say(:bad_before)}"
        :bad_after => "{say(:bad_after)}"
        :no_quires => "{say(:no_quires)}"
        :entry(number, text, fault) => {
          <Sentence parts={say_parts(:entry(number, text))}/>
          " {say(reason(fault))}"
        }
      }
      if book_reading.saved is some(:accepted(_)) { " {say(:kept)}" }
    </p>
  </div>
}

view Help() {
  live is_secure = study.current.regular.is_secure()

  <aside class="help">
    <h3>{say(:how)}</h3>
    <p>{say(:separators)}</p>
    <dl>
      for rule in Rule.all {
        <dt><code>{rule.sample}</code></dt>
        <dd><Sentence parts={say_parts(rule.meaning)}/></dd>
      }
    </dl>
    <p>
      <Sentence parts={say_parts(if @is_secure { :example } else { :regular_example })}/>
    </p>
    if not @is_secure {
      <p class="locked"><Icon name={icons.lock}/>{say(:unlocking)}</p>
    }
  </aside>
}
