// The results that are kept in the browser.
import storage
import ./outcome { Outcome }
import ./records { Records }
import ./ribbons { Ribbons, earns_ribbon }
import ./shift { Shift }

// Earlier versions of the game saved only here, and one may still be open in another tab.
live local_records = storage.slot("records", Records {})
live local_ribbons = storage.slot("ribbons", Ribbons())

// Only this area outlasts a killed browser. What the kill took comes back a moment after the page
// opens, so the two are merged as they're read, and nothing is copied across that could replace it.
live lasting_records = storage.slot("lasting-records", Records {}, area: :unsent)
live lasting_ribbons = storage.slot("lasting-ribbons", Ribbons(), area: :unsent)

pub live records = @local_records.value.merged_with(@lasting_records.value)
pub live ribbons = @local_ribbons.value.merged_with(@lasting_ribbons.value)

pub fn add(take finished: Shift) {
  @local_records.change(it => it.add(Outcome.of(finished)))
  @lasting_records.change(it => it.add(Outcome.of(finished)))
  if earns_ribbon(finished) {
    @local_ribbons.change(it => it.award(finished))
    @lasting_ribbons.change(it => it.award(finished))
  }
}
