// The baker's order, and how near the loaf is to filling it.
import icons { Icon }
import ./challenge { Goal }
import ./words
import ./workshop

pub view Order() {
  <section class="card order" aria-label="The baker's order">
    <blockquote>{workshop.challenge.order()}</blockquote>
    <ul class="goals">
      for goal in workshop.challenge.goals() { <GoalRow goal={goal}/> }
    </ul>
  </section>
}

view GoalRow(goal: Goal) {
  live is_met = workshop.report.meets(goal)

  <li class.met={@is_met} class.clash={goal == :no_collisions and not @is_met}>
    <span role="img" aria-label={if @is_met { "Done" } else { "Not yet" }}>
      <Icon name={if @is_met { icons.circle_check } else { icons.circle_dashed }}/>
    </span>
    <span class="goal">{words.goal(goal)}</span>
    <small>{words.reading(goal, workshop.report)}</small>
  </li>
}
