// Controls that more than one screen has.
import icons { Icon }
import messages
import ../rules/pages { Direction }
import ../words

table Say   | text: Literal? {
  direction | `Reading direction`
}

Say is translated

pub view DirectionSwitch(direction: Direction, on.choose: Direction) {
  <div class="segmented" role="group" aria-label={say(:direction)}>
    for choice in Direction.all {
      <button aria-pressed={choice == direction} on.click={on.choose(choice)}>
        <Icon name={if choice == :right_to_left { icons.arrow_left } else { icons.arrow_right }}/>
        {words.direction_name(choice)}
      </button>
    }
  </div>
}
