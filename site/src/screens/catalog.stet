// What the catalog says about a manuscript and its quires.
import messages
import ../rules/manuscript { Manuscript, Work }
import ../rules/quire { Quire }

table Say                        | text: Literal? {
  astrolabe                      | `On the Use of the Astrolabe`
  herbal                         | `A Herbal of the Delta`
  nilometer                      | `Readings of the Nilometer`
  optics                         | `A Treatise on Light and Shadow`
  tales                          | `Tales of the Red Sea Pilots`
  psalter                        | `A Psalter from the Fayyum`
  sayings                        | `Sayings of the Desert Elders`
  accounts                       | `A Monastery's Grain Accounts`
  remedies                       | `A Book of Remedies for the Eye`
  arabic(number: Int)            | `MS {number} · Arabic, read from right to left`
  coptic(number: Int)            | `MS {number} · Coptic, read from left to right`
  quire(number: Int, count: Int) | `Quire {number} of {count}`
  extent(first: Int, last: Int)  | `Leaves {first} to {last}`
  lost(before: Int, after: Int)  | `A leaf was lost between leaves {before} and {after}.`
  added(leaf: Int)               | `Leaf {leaf} was added later.`
}

Say is translated

table title(work: Work) -> Say {
  :astrolabe => :astrolabe
  :herbal    => :herbal
  :nilometer => :nilometer
  :optics    => :optics
  :tales     => :tales
  :psalter   => :psalter
  :sayings   => :sayings
  :accounts  => :accounts
  :remedies  => :remedies
}

pub view Title(manuscript: Manuscript) {
  live number = manuscript.shelf_number
  live is_arabic = manuscript.work.direction == :right_to_left

  <div class="title">
    <strong>{say(title(manuscript.work))}</strong>
    <span>
      {say(if @is_arabic { :arabic(@number) } else { :coptic(@number) })}
    </span>
  </div>
}

pub view Extent(quires: [Quire], quire: Quire) {
  <div class="extent">
    if quires.find(quire) is some(index) {
      <strong>{say(:quire(index + 1, quires.size))}</strong>
    }
    <span>{say(:extent(quire.first_leaf, quire.last_leaf()))}</span>
  </div>
}

// An invented quire's outer sheet is whole, so a loss always has a leaf on each side.
pub fn changes(quire: Quire) -> List<Text> {
  quire.alterations().map(alteration => say(match alteration {
    :lost(after) => :lost(after, after + 1)
    :added(leaf) => :added(leaf)
  }))
}
