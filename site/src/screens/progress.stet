// How near the learner is to being secure, and the way to hand the computer to someone else.
import icons { Icon }
import messages
import widgets/dialog
import ../rules/drill { Drill }
import ../rules/question { Skill }
import ../rules/runs { secure_run }
import ../study

table Say                        | text: Literal? {
  joins                          | `Joined leaves`
  facing                         | `Facing pages`
  gaps                           | `Missing scans`
  run(count: Int, goal: Int)     | `{count} of {goal} in a row`
  toward_regular                 | `Get three in a row of each kind to unlock lost and added leaves.`
  unlocked                       | `Regular quires are secure. Your next manuscript will have an irregular one.`
  toward_irregular               | `Regular quires are secure. Now get three in a row of each kind on irregular ones.`
  mastered                       | `Regular and irregular quires are both secure. Well done.`
  totals(right: Int, count: Int) | `{right} of {count} correct so far`
  start_over                     | `Start over`
  confirm                        | `Start over?`
  consequence                    | `This erases the progress that's saved in this browser, and the book on Desk.`
  erase                          | `Erase it`
  keep                           | `Keep it`
}

Say is translated

table skill_name(skill: Skill) -> Say {
  :joins  => :joins
  :facing => :facing
  :gaps   => :gaps
}

pub view Progress(drill: Drill) {
  live shown = if drill.manuscript.is_regular() { drill.regular } else { drill.irregular }

  <aside class="progress">
    <dl>
      for skill in Skill.all {
        <div>
          <dt>{say(skill_name(skill))}</dt>
          <dd><Run count={@shown.of(skill)}/></dd>
        </div>
      }
    </dl>
    <p class="goal">
      if not drill.regular.is_secure() {
        <Icon name={icons.lock}/>{say(:toward_regular)}
      } else if drill.manuscript.is_regular() {
        <Icon name={icons.lock_open}/>{say(:unlocked)}
      } else if not drill.irregular.is_secure() {
        <Icon name={icons.lock_open}/>{say(:toward_irregular)}
      } else {
        <Icon name={icons.award}/>{say(:mastered)}
      }
    </p>
    if study.at_stake > 0 {
      <p class="totals">
        <span>
          if drill.answered() > 0 { {say(:totals(drill.right_count, drill.answered()))} }
        </span>
        <button class="link" on.click={ask_to_start_over()}>{say(:start_over)}</button>
      </p>
    }
  </aside>
}

view Run(count: Int) {
  <span class="run" role="img" aria-label={say(:run(count, secure_run))}>
    for step in 0..secure_run { <span class.earned={step < count}></span> }
  </span>
}

action ask_to_start_over() {
  skip if running

  is_sure = await dialog.confirm(
    say(:confirm),
    detail: say(:consequence),
    accept: say(:erase),
    decline: say(:keep),
    is_destructive: true,
  )
  if is_sure { study.start_over() }
}
