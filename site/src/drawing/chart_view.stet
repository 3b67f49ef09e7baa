// The flat diagram under the picture: a row of leaves, and the folds that join them.
import messages
import ../rules/chart { Arc, Column }
import ../rules/pages { Direction }
import ../rules/quire { Quire }
import ./bundle { Marks }

const column_width = 40
const arcs_height = 60

table Say         | text: Literal? {
  leaf(leaf: Int) | `Leaf {leaf}`
  lost            | `Lost leaf`
  stub            | `Stub`
}

Say is translated

// While `is_hidden`, there are no folds to trace, and only the leaves at the ends have numbers.
pub view Chart(
  quire: Quire,
  direction: Direction,
  marks: Marks = Marks {},
  is_hidden: Bool = false,
  is_pickable: Bool = false,
  on.pick: Int,
) {
  live drawn = chart.draw(quire, direction)

  <div class="chart" dir="ltr" style.width="{2.75 * F64(@drawn.columns.size)}rem">
    <div class="leaves">
      for column in @drawn.columns key column.place {
        <div
          class="column sheet-{quire.depth(column.place)} {column.content.name}"
          class.colored={not is_hidden}
          class.lit={column.leaf is some(leaf) and marks.lit.has(leaf)}
          class.wrong={column.leaf is not none and column.leaf == marks.wrong}
        >
          match column.leaf {
            some(leaf) if is_pickable => <button
              class="plain"
              aria-label={say(:leaf(leaf))}
              aria-pressed={marks.lit.first() == leaf}
              on.click={on.pick(leaf)}
            >
              "{leaf}"
            </button>
            some(leaf) => if not is_hidden
                or leaf == quire.first_leaf
                or leaf == quire.last_leaf() {
              <span class.long={leaf > 99}>"{leaf}"</span>
            }
            none => <span
              role="img"
              aria-label={say(if column.content == :stub { :stub } else { :lost })}
            ></span>
          }
        </div>
      }
    </div>
    <svg
      viewBox="0 0 {column_width * @drawn.columns.size} {arcs_height}"
      preserveAspectRatio="none"
      aria-hidden="true"
    >
      if not is_hidden {
        for depth, arc in @drawn.arcs key depth {
          <g class="fold sheet-{depth}">
            for end in [arc.left, arc.right] {
              <path
                class={@drawn.columns[end].content.name}
                d={half_fold(end, depth, @drawn.arcs.size)}
              />
            }
          </g>
        }
      }
    </svg>
  </div>
}

// A curve from under a column to the middle of the quire, where it meets its other half.
fn half_fold(column: Int, depth: Int, sheet_count: Int) -> Text {
  x = column_width * column + column_width / 2
  y = (arcs_height - 4) * (sheet_count - depth) / sheet_count
  "M{x} 0Q{x} {y} {column_width * sheet_count} {y}"
}
