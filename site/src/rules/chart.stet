// The flat diagram of a quire: a row of places, and an arc under them for each sheet.
import ./pages { Direction }
import ./quire { Content, Quire, Sheet }

pub data Column { place: Int, content: Content, leaf: Int? }

// `left` and `right` count columns from the left of the screen.
pub data Arc { left: Int, right: Int, sheet: Sheet }

// The columns go from left to right, and the arcs from the outermost sheet inward.
pub data Chart { columns: List<Column>, arcs: List<Arc> }

pub fn draw(quire: Quire, direction: Direction) -> Chart {
  claim result.columns.size == quire.place_count() and result.arcs.size == quire.sheets.size
  claim every arc in result.arcs { 0 <= arc.left < arc.right < result.columns.size }
  claim every inner in 0..result.arcs.size {
    every outer in 0..inner {
      result.arcs[outer].left < result.arcs[inner].left
        and result.arcs[inner].right < result.arcs[outer].right
    }
  }

  columns = List.filled_by(quire.place_count(), i => {
    place = if direction == :left_to_right { i } else { quire.across(i) }
    Column { place, content: quire.content(place), leaf: quire.leaf_at(place) }
  })

  arcs = List.filled_by(quire.sheets.size, depth => {
    Arc { left: depth, right: quire.across(depth), sheet: quire.sheets[depth] }
  })

  Chart { columns, arcs }
}

// Whether someone who follows the arcs with a finger would find these two leaves joined.
spec fn shows_joined(chart: Chart, a: Int, b: Int) -> Bool {
  any arc in chart.arcs {
    (chart.columns[arc.left].leaf == a and chart.columns[arc.right].leaf == b)
      or (chart.columns[arc.left].leaf == b and chart.columns[arc.right].leaf == a)
  }
}

// In either direction, the arcs join exactly the leaves that share a sheet.
pub proof fn direction_never_changes_joins(quire: Quire, direction: Direction, a: Int, b: Int) {
  require quire.has_leaf(a)
  claim shows_joined(draw(quire, direction), a, b) == (quire.partner(a) == b)
}

pub proof fn direction_mirrors_the_chart(quire: Quire) {
  claim draw(quire, :right_to_left).columns == draw(quire, :left_to_right).columns.reversed()
  claim draw(quire, :right_to_left).columns != draw(quire, :left_to_right).columns
}
