// The frame of the page: its title, its tabs and its keys.
import icons { Icon }
import locale
import messages
import site
import widgets/dialog
import widgets/shortcuts
import widgets/tabs
import ./desk_book
import ./drawing/page_art
import ./language
import ./rules/choices
import ./rules/drill { Drill }
import ./rules/notation
import ./rules/question { Answer }
import ./rules/typed
import ./screens/asking { Asking }
import ./screens/desk { Desk }
import ./screens/guide { Guide }
import ./screens/prompts
import ./screens/summary { Summary }
import ./screens/workbench { Workbench }
import ./study

const config = site.Config { base: "./" }

// Neither the progress nor Desk's book is erased unless the learner has agreed to that.
claim before study.start_over() { dialog.confirm returned true }
claim never uses desk_book.erase except [study.start_over]

// Nothing else saves but Desk's book, the language, and the drill's own steps, which lose no
// answer. Nor can they begin a new drill.
claim never uses Storage.set except [
  study.start_over,
  study.answer,
  study.move_on,
  study.open_next_manuscript,
  desk_book.save,
  language.choose_other,
]

// A book that's refused, or still being typed, changes nothing about the saved one.
claim before desk_book.save(description) { notation.read(description, _) returned _ }

claim never uses Drill.new except [study.start_over, study.store]

// Chance has a part only in the manuscripts that come after the first.
claim never uses Random except [study.open_next_manuscript]

table Say   | text: Literal? {
  name      | `Which Leaf Joins Which`
  sections  | `Sections`
  guide     | `Guide`
  drill     | `Drill`
  workbench | `Workbench`
  desk      | `Desk`
  unread    | `Your saved progress couldn't be read, so a new drill has begun.`
}

Say is translated

table Section | label: Say {
  guide       | :guide
  drill       | :drill
  workbench   | :workbench
  desk        | :desk
}

var section = if study.current.answered() == 0 { Section.guide } else { :drill }
var listener = shortcuts.Listener()

// The keys 1 to 4 pick a choice, but only while the question can be seen.
live commands: List<shortcuts.Command<Answer>> = match study.current.question() {
  some(question) if @section == :drill => {
    offered = choices.choices(question)
    List.filled_by(offered.size, i => {
      shortcuts.Command { id: offered[i], label: prompts.answer_text(offered[i]), keys: "{i + 1}" }
    })
  }
  else => []
}

fn hear_key(event: KeyEvent) {
  // Some Arabic keyboards type Arabic or Persian digits.
  key = typed.plain(event.key)
  answer = @listener.press(KeyEvent { ..event, key }, @commands) else return
  study.answer(study.current.question() else return, answer)
}

fn start_drill() {
  @section = :drill
  Window.focus("prompt")
}

view Page() {
  <div class="app" on.keydown={hear_key(event)}>
    <title>{say(:name)}</title>
    <page_art.Paints/>
    <header class="masthead">
      <h1><img class="emblem" src="icon.svg" alt=""/>{say(:name)}</h1>
      <tabs.Tabs
        id="sections"
        aria-label={say(:sections)}
        items={Section.all}
        selected={@section}
        on.select={@section = value}
      >
        view label(item) { {say(item.label)} }
      </tabs.Tabs>
      <LanguageLink/>
    </header>
    <main>
      if study.was_unreadable {
        <div class="unread">
          <p class="alert warning" role="alert">
            <Icon name={icons.triangle_alert}/>{say(:unread)}
          </p>
        </div>
      }
      <tabs.Panel id="sections" class="screen">
        match @section {
          :guide => <Guide on.finish={start_drill()}/>
          :drill => <Drilling/>
          :workbench => <Workbench/>
          :desk => <Desk/>
        }
      </tabs.Panel>
    </main>
    <dialog.ConfirmDialog/>
  </div>
}

view Drilling() {
  if study.current.question() is some(question) {
    <Asking key={question} drill={study.current} question={question}/>
  } else {
    <Summary drill={study.current}/>
  }
}

view LanguageLink() {
  if locale.language() == "ar" {
    <a class="language" href={language.english} lang="en" on.click={language.choose_other()}>
      <Icon name={icons.languages}/>"English"
    </a>
  } else {
    <a class="language" href={language.arabic} lang="ar" on.click={language.choose_other()}>
      <Icon name={icons.languages}/>"العربية"
    </a>
  }
}
