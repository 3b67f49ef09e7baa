// The names that every screen uses.
import messages
import ./rules/pages { Direction, Page }

table Say          | text: Literal? {
  recto(leaf: Int) | `{leaf}r`
  verso(leaf: Int) | `{leaf}v`
  right_to_left    | `Right to left`
  left_to_right    | `Left to right`
}

Say is translated

pub fn page_name(page: Page) -> Text {
  say(if page.side == :recto { :recto(page.leaf) } else { :verso(page.leaf) })
}

pub fn direction_name(direction: Direction) -> Text {
  say(if direction == :right_to_left { :right_to_left } else { :left_to_right })
}
