// How a night went.
import json { Json }
import ./nights { Night }
import ./shift { Shift }
import ./supper { bite_count }

pub data Outcome { night: Night, tips: Int, bites: Int }
pub Outcome is Json

pub fn Outcome.of(shift: Shift) -> Outcome {
  Outcome { night: shift.night, tips: shift.tips(), bites: shift.supper.bites }
}

// Each of these earns a star.
pub type Goal = clean_plate | fair_tips | best_of_both

pub fn Outcome.meets(self, goal: Goal) -> Bool {
  match goal {
    :clean_plate => @bites == bite_count
    :fair_tips => @tips >= @night.fair_tips
    :best_of_both => @bites == bite_count and @tips >= @night.handsome_tips
  }
}

pub fn Outcome.stars(self) -> Int { Goal.all.count(goal => @meets(goal)) }

pub fn Outcome.verdict(self, has_ribbon: Bool) -> Str {
  claim result.contains("barely noticed") == has_ribbon

  if has_ribbon { return "Fed, paid and barely noticed" }
  if @meets(:best_of_both) { return "Well fed, and handsomely paid" }
  match (@meets(:clean_plate), @meets(:fair_tips)) {
    (true, true) => "A full stomach and a fair pocket"
    (true, false) => "You dined better than they did"
    (false, true) if @bites == 0 => "A martyr to the mustard"
    (false, true) => "Well tipped, and still peckish"
    (false, false) => "Hungry, and out of pocket"
  }
}
