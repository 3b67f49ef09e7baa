// Controls that more than one screen has.
import icons { Icon }
import messages
import ../rules/pages { Direction }
import ../words

table Say   | text: Literal? {
  direction | `Reading direction`
}

Say is translated

pub view DirectionSwitch(direction: Direction, on.choose: Direction) {
  <div class="segmented" role="group" aria-label={say(:direction)}>
    for choice in Direction.all {
      <button type="button" aria-pressed={choice == direction} on.click={on.choose(choice)}>
        <Icon name={if choice == :right_to_left { icons.arrow_left } else { icons.arrow_right }}/>
        {words.direction_name(choice)}
      </button>
    }
  </div>
}

// A message that may have an entry or a file's name in it, which reads from left to right.
pub view Sentence(parts: [messages.Part]) {
  for i, part in parts key i {
    if part.tag == "code" { <code>{part.text}</code> } else { {part.text} }
  }
}
