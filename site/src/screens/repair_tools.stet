// The workbench's tools for making a quire irregular, which have to be earned in the drill.
import icons { Icon }
import messages
import ../rules/bench { Bench }

table Say        | text: Literal? {
  title          | `Lost and added leaves`
  locked         | `These tools unlock once you're secure on regular quires in the drill.`
  unlocked       | `A lost leaf is dashed, and an added one is blue. Each leaves a stub at the fold.`
  cut(leaf: Int) | `Cut out leaf {leaf}`
  add(leaf: Int) | `Add a leaf after {leaf}`
  mend           | `Make it regular`
}

Say is translated

pub view RepairTools(bench: Bench, is_unlocked: Bool, on.cut, on.add, on.mend) {
  <div class="tools">
    <h3>
      if not is_unlocked { <Icon name={icons.lock}/> } {say(:title)}
    </h3>
    <p>
      {say(if is_unlocked { :unlocked } else { :locked })}
    </p>
    <div class="buttons">
      <button disabled={not is_unlocked or not bench.can_cut()} on.click={on.cut()}>
        <Icon name={icons.scissors}/>{say(:cut(bench.picked.leaf))}
      </button>
      <button disabled={not is_unlocked or not bench.can_add()} on.click={on.add()}>
        <Icon name={icons.file_plus}/>{say(:add(bench.picked.leaf))}
      </button>
      <button class="ghost" disabled={bench.quire.is_regular()} on.click={on.mend()}>
        <Icon name={icons.undo_2}/>{say(:mend)}
      </button>
    </div>
  </div>
}
