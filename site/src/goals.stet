// A night's three goals with the stars for them, and its ribbon.
import icons { Icon }
import ./nights { Night }
import ./outcome { Goal }
import ./words { pounds }

fn describe(goal: Goal, night: Night) -> Text {
  match goal {
    :clean_plate => "Clear your plate"
    :fair_tips => "End with {pounds(night.fair_tips)} in tips"
    :best_of_both => "Clear it and end with {pounds(night.handsome_tips)}"
  }
}

pub view Goals(night: Night, won: List<Goal>) {
  <ul class="goals" aria-label="Goals">
    for goal in Goal.all {
      is_met = won.has(goal)
      <li class.met={is_met}>
        <span role="img" aria-label={if is_met { "Won:" } else { "To win:" }}>
          if is_met { "★" } else { "☆" }
        </span>
        {describe(goal, night)}
      </li>
    }
  </ul>
}

pub view Ribbon(night: Night, is_won: Bool) {
  <p class="ribbon" class.won={is_won}>
    <span role="img" aria-label={if is_won { "Ribbon won:" } else { "Ribbon to win:" }}>
      <Rosette is_won={is_won}/>
    </span>
    <span>
      <b>"Unnoticed:"</b>
      " a clean plate, {pounds(night.fair_tips)} and at most {night.request_limit} requests"
    </span>
  </p>
}

pub view Rosette(is_won: Bool) {
  <i class="rosette" class.filled={is_won}><Icon name={icons.award}/></i>
}
