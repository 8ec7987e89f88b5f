// The night that's being played.
import ./arrows
import ./clock
import ./controls
import ./events
import ./items { Item }
import ./news
import ./nights { Night }
import ./route { Route }
import ./saved
import ./shift { Shift }
import ./sound

pub type Phase = ready | playing | over

pub var shift = Shift(saved.records.next_night())
pub var phase = Phase.ready

pub fn set_up(night: Night) {
  @shift = Shift(night)
  @phase = :ready
  controls.apply(:cancel)
  arrows.let_go_of_all()
  clock.reset()
  news.clear()
}

pub fn begin() {
  if @phase == :ready { @phase = :playing }
}

pub fn follow(take route: Route) { @shift.follow(route) }
pub fn set_down(item: Item) { @shift.set_down(item) }
pub fn set_down_spares() { @shift.set_down_spares() }

pub fn pass_tick() {
  news.report(events.pass_tick(edit @shift))
  if @shift.is_over() { close() }
}

fn close() {
  @phase = :over
  sound.ring_closing_bell()
  saved.add(@shift)
}
