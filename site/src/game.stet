// The night that's being played.
import ./arrows
import ./clock
import ./events
import ./forecast { forecast }
import ./geometry { Point }
import ./items { Item }
import ./news
import ./nights { Night }
import ./orientation
import ./plan { Plan }
import ./presses { Drag, after_key, targets_in }
import ./room
import ./route { Route }
import ./saved
import ./shift { Shift }
import ./sound

pub type Phase = ready | playing | over

pub var shift = Shift(saved.records.next_night())
pub var phase = Phase.ready

// A sketch is walked when it's let go, and a plan when Go is pressed. Time stands still for either.
pub var sketch: Drag? = none
pub var plan: Plan? = none
pub live drawn = @sketch?.route else @plan?.route

// Only the finger or the mouse that began a stroke may go on with it.
var pointer: Int? = none

pub live outlook = @drawn.map(route => forecast(@shift, route))

// While a plan is open, the room shows the moment when it ends.
pub live future = if @plan is none { none } else { @outlook?.ending }
pub live shown = @future else @shift

pub fn set_up(night: Night) {
  @shift = Shift(night)
  @phase = :ready
  @sketch = none
  @plan = none
  @pointer = none
  arrows.let_go_of_all()
  clock.reset()
  news.clear()
}

// The claims from here on say that nothing which is done to a plan, short of Go, touches the night.

pub fn begin_stroke(id: Int, place: Point) {
  claim identical(@shift, old @shift) and @phase == old @phase

  if @phase == :over or @pointer is not none { return }
  @pointer = id
  if edit @plan is some(plan) {
    plan.end_stroke()
  } else {
    @sketch = Drag(Route(@shift.waiter.position()))
  }

  extend_stroke(id, place)
}

pub fn extend_stroke(id: Int, place: Point) {
  claim identical(@shift, old @shift) and @phase == old @phase

  if @pointer != id { return }
  in_view = targets_in(@shown, orientation.is_turned)
  if edit @plan is some(plan) { plan.drag_to(place, targets: in_view) }
  if edit @sketch is some(drag) { drag.move_to(place, in_view) }
}

pub fn finish_stroke(id: Int) {
  claim if old @sketch is none { identical(@shift, old @shift) and @phase == old @phase }

  if @pointer != id { return }
  @pointer = none
  if edit @plan is some(plan) { plan.end_drag() }
  if @sketch.take() is some(drag) { set_off(drag.route) }
}

// The browser has taken the pointer away, so what it drew wasn't meant.
pub fn cancel_stroke(id: Int) {
  claim identical(@shift, old @shift) and @phase == old @phase

  if @pointer != id { return }
  if edit @plan is some(plan) { plan.take_back_drag() }
  drop_sketch()
}

pub fn drop_sketch() {
  @sketch = none
  @pointer = none
}

// The first route with anything in it starts the night.
fn set_off(take route: Route) {
  sound.wake()
  if @phase == :ready and not route.ahead.is_empty() { @phase = :playing }

  // An arrow that's still down would otherwise steer the waiter straight off the path.
  arrows.let_go_of_all()
  news.forget_refusal()
  @shift.follow(route)
}

pub fn open_plan() {
  claim identical(@shift, old @shift) and @phase == old @phase

  if @phase == :over or @drawn is not none { return }
  @plan = Plan(@shift.waiter.position())
  arrows.note_plan_opened()
  news.forget_refusal()
}

pub fn add_wait() {
  claim identical(@shift, old @shift) and @phase == old @phase

  if edit @plan is some(plan) { plan.add_wait() }
}

pub fn prolong_wait() {
  claim identical(@shift, old @shift) and @phase == old @phase

  if edit @plan is some(plan) { plan.prolong_wait() }
}

// This ends a drag that's under way, which would otherwise draw straight back to the pointer.
pub fn undo() {
  claim identical(@shift, old @shift) and @phase == old @phase

  if edit @plan is some(plan) {
    plan.undo()
    @pointer = none
  }
}

pub fn go() {
  finished = @plan.take() else return
  @pointer = none
  set_off(finished.route)
}

pub fn cancel_plan() {
  claim identical(@shift, old @shift) and @phase == old @phase

  @plan = none
  @pointer = none
  arrows.note_plan_canceled()
}

// This adds to a plan, and otherwise sets off at once.
pub fn head_for(place: Point) {
  claim if old @plan is not none { identical(@shift, old @shift) and @phase == old @phase }

  if edit @plan is some(plan) { return plan.add_place(place) }
  if @phase == :over or @sketch is not none { return }
  set_off(after_key(Route(@shift.waiter.position()), place))
}

// So does this, but only beside a table.
pub fn offer() {
  claim if old @plan is not none { identical(@shift, old @shift) and @phase == old @phase }
  claim if room.table_beside(old @shift.waiter.position()) is none {
    identical(@shift, old @shift) and @phase == old @phase
  }

  if edit @plan is some(plan) { return plan.add_offer() }
  if @phase == :over or @sketch is not none { return }
  var route = Route(@shift.waiter.position())
  if route.add_offer() { set_off(route) } else { news.refuse_offer() }
}

pub fn hold(direction: Point) {
  claim if old @plan is not none { identical(@shift, old @shift) and @phase == old @phase }

  arrows.hold(direction)
  if edit @plan is some(plan) { return plan.end_stroke() }
  sound.wake()
  if @sketch is not none { return }
  if @phase == :ready { @phase = :playing }

  // The key may be up again before the next tick.
  arrows.steer()
}

pub fn extend_plan_by_arrows() {
  claim identical(@shift, old @shift) and @phase == old @phase

  angle = arrows.heading() else return
  if edit @plan is some(plan) { plan.add_stretch(angle) }
}

pub fn set_down(item: Item) { @shift.set_down(item) }
pub fn set_down_spares() { @shift.set_down_spares() }

pub fn let_go_of_everything() {
  drop_sketch()
  arrows.let_go_of_all()
}

pub fn follow(take route: Route) { @shift.follow(route) }

pub fn pass_tick() {
  news.report(events.pass_tick(edit @shift))
  if @shift.is_over() { close() }
}

fn close() {
  @phase = :over
  sound.ring_closing_bell()
  saved.add(@shift)
}
