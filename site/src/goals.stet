// A night's three goals, and the stars for them.
import ./nights { Night }
import ./outcome { Goal }
import ./words { pounds }

fn describe(goal: Goal, night: Night) -> Text {
  match goal {
    :clean_plate => "Clear your plate"
    :fair_tips => "End with {pounds(night.fair_tips)} in tips"
    :best_of_both => "Clear it and end with {pounds(night.handsome_tips)}"
  }
}

pub view Goals(night: Night, won: List<Goal>) {
  <ul class="goals" aria-label="Goals">
    for goal in Goal.all {
      is_met = won.has(goal)
      <li class.met={is_met}>
        <span role="img" aria-label={if is_met { "Won:" } else { "To win:" }}>
          if is_met { "★" } else { "☆" }
        </span>
        {describe(goal, night)}
      </li>
    }
  </ul>
}
