// A night's three goals, and the stars for them.
import ./nights { Night }
import ./outcome { Goal, Outcome }
import ./words { pounds }

fn describe(goal: Goal, night: Night) -> Text {
  match goal {
    :clean_plate => "Clear your plate"
    :fair_tips => "End with {pounds(night.fair_tips)} in tips"
    :best_of_both => "Clear it and end with {pounds(night.handsome_tips)}"
  }
}

pub view Goals(night: Night, outcome: Outcome?) {
  <ul class="goals" aria-label="Goals">
    for goal in Goal.all {
      is_met = outcome is some(known) and known.meets(goal)
      <li class.met={is_met}>
        <span role="img" aria-label={if is_met { "Won:" } else { "To win:" }}>
          if is_met { "★" } else { "☆" }
        </span>
        {describe(goal, night)}
      </li>
    }
  </ul>
}
