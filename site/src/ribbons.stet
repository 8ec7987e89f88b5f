// The "Unnoticed" ribbons. They're saved apart from the records, so they can't sway a best result,
// and a page from before there were ribbons can't drop one when it saves.
import json { Json }
import ./nights { Night }
import ./outcome { Outcome }
import ./promises
import ./shift { Shift }

pub fn earns_ribbon(shift: Shift) -> Bool {
  claim result == promises.went_unnoticed(shift)

  shift.is_over() and is_unnoticed(Outcome.of(shift), shift.requests())
}

fn is_unnoticed(outcome: Outcome, requests: Int) -> Bool {
  outcome.meets(:clean_plate)
    and outcome.meets(:fair_tips)
    and requests <= outcome.night.request_limit
}

pub type Ribbons { nights: List<Night> = [] }
  // No ribbon is ever lost. This binds a method that's added later too.
  claim every method {
    every night in old @nights { @nights.has(night) }
  }

pub Ribbons is Json

pub fn Ribbons.new() -> Ribbons {
  claim every night: Night { not result.has(night) }

  Ribbons {}
}

pub fn Ribbons.has(self, night: Night) -> Bool { @nights.has(night) }

pub fn Ribbons.award(edit self, shift: Shift) {
  claim every night: Night {
    @has(night) == (old @has(night) or (night == shift.night and promises.went_unnoticed(shift)))
  }

  if earns_ribbon(shift) and not @has(shift.night) { @nights.push(shift.night) }
}

pub fn Ribbons.merged_with(self, other: Ribbons) -> Ribbons {
  claim every night: Night { result.has(night) == (@has(night) or other.has(night)) }

  Ribbons { nights: Night.all.filter(night => @has(night) or other.has(night)) }
}
