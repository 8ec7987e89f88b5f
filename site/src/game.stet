// The night that's being played, and the clock that drives it.
import ./events { Event }
import ./forecast { forecast }
import ./geometry { Point }
import ./items { Item }
import ./nights { Night }
import ./orientation { floor_direction }
import ./plan { Plan }
import ./presses { Drag, after_key, targets_in }
import ./room
import ./route { Route }
import ./saved
import ./shift { Shift }
import ./sound
import ./waiter
import ./ticks { tick }

pub type Phase = ready | playing | over

// A frame that comes later than this, in milliseconds, doesn't move the game on any further.
const longest_frame = 250.0

const news_lifetime = 1800
const refusal_lifetime = 3000

pub var shift = Shift(saved.records.next_night())
pub var phase = Phase.ready
pub var is_paused = false

// The arrow keys that are down, as directions on the screen, since the room may turn meanwhile.
var held: List<Point> = []

// The ones that were down when the plan was opened, which may go on steering if it's canceled.
var held_before_plan: List<Point> = []

// A sketch is walked when it's let go, and a plan when Go is pressed. Time stands still for either.
pub var sketch: Drag? = none
pub var plan: Plan? = none
pub live drawn = @sketch?.route else @plan?.route

// Only the finger or the mouse that began a stroke may go on with it.
var pointer: Int? = none

pub live outlook = @drawn.map(route => forecast(@shift, route))

// While a plan is open, the room shows the moment when it ends.
pub live future = if @plan is none { none } else { @outlook?.ending }
pub live shown = @future else @shift

pub data News { key id: Int, at: Int, event: Event }

pub var recent_news: List<News> = []
var news_count = 0

// When an offer outside a plan was last refused, if no route or plan has been begun since.
var offer_refused_at: Int? = none

pub live has_refused_offer =
  @phase != :over and @offer_refused_at is some(at) and @shift.now - at < refusal_lifetime

// The milliseconds that have passed since the last tick.
var leftover = 0.0

// The waiter is drawn partway to the next tick, so that walking looks smooth at any frame rate.
pub live shown_route = {
  var route = @shift.waiter.route
  route.advance(waiter.speed * @leftover)
  route
}

pub fn set_up(night: Night) {
  @shift = Shift(night)
  @phase = :ready
  @is_paused = false
  @held = []
  @sketch = none
  @plan = none
  @pointer = none
  @leftover = 0.0
  @recent_news = []
  @offer_refused_at = none
}

// The claims from here on say that nothing which is done to a plan, short of Go, touches the night.

pub fn begin_stroke(id: Int, place: Point) {
  claim identical(@shift, old @shift) and @phase == old @phase

  if @phase == :over or @pointer is not none { return }
  @pointer = id
  if edit @plan is some(plan) {
    plan.end_stroke()
  } else {
    @sketch = Drag(Route(@shift.waiter.position()))
  }

  extend_stroke(id, place)
}

pub fn extend_stroke(id: Int, place: Point) {
  claim identical(@shift, old @shift) and @phase == old @phase

  if @pointer != id { return }
  in_view = targets_in(@shown, orientation.is_turned)
  if edit @plan is some(plan) { plan.drag_to(place, targets: in_view) }
  if edit @sketch is some(drag) { drag.move_to(place, in_view) }
}

pub fn finish_stroke(id: Int) {
  claim if old @sketch is none { identical(@shift, old @shift) and @phase == old @phase }

  if @pointer != id { return }
  @pointer = none
  if edit @plan is some(plan) { plan.end_drag() }
  if @sketch.take() is some(drag) { set_off(drag.route) }
}

// The browser has taken the pointer away, so what it drew wasn't meant.
pub fn cancel_stroke(id: Int) {
  claim identical(@shift, old @shift) and @phase == old @phase

  if @pointer != id { return }
  if edit @plan is some(plan) { plan.take_back_drag() }
  drop_sketch()
}

pub fn drop_sketch() {
  @sketch = none
  @pointer = none
}

// The first route with anything in it starts the night.
fn set_off(take route: Route) {
  sound.wake()
  if @phase == :ready and not route.ahead.is_empty() { @phase = :playing }

  // An arrow that's still down would otherwise steer the waiter straight off the path.
  @held = []
  @offer_refused_at = none
  @shift.follow(route)
}

pub fn open_plan() {
  claim identical(@shift, old @shift) and @phase == old @phase

  if @phase == :over or @drawn is not none { return }
  @plan = Plan(@shift.waiter.position())
  @held_before_plan = @held
  @offer_refused_at = none
}

pub fn add_wait() {
  claim identical(@shift, old @shift) and @phase == old @phase

  if edit @plan is some(plan) { plan.add_wait() }
}

pub fn prolong_wait() {
  claim identical(@shift, old @shift) and @phase == old @phase

  if edit @plan is some(plan) { plan.prolong_wait() }
}

// This ends a drag that's under way, which would otherwise draw straight back to the pointer.
pub fn undo() {
  claim identical(@shift, old @shift) and @phase == old @phase

  if edit @plan is some(plan) {
    plan.undo()
    @pointer = none
  }
}

pub fn go() {
  finished = @plan.take() else return
  @pointer = none
  set_off(finished.route)
}

pub fn cancel_plan() {
  claim identical(@shift, old @shift) and @phase == old @phase

  @plan = none
  @pointer = none
  @held.retain(arrow => @held_before_plan.has(arrow))
}

// This adds to a plan, and otherwise sets off at once.
pub fn head_for(place: Point) {
  claim if old @plan is not none { identical(@shift, old @shift) and @phase == old @phase }

  if edit @plan is some(plan) { return plan.add_place(place) }
  if @phase == :over or @sketch is not none { return }
  set_off(after_key(Route(@shift.waiter.position()), place))
}

// So does this, but only beside a table.
pub fn offer() {
  claim if old @plan is not none { identical(@shift, old @shift) and @phase == old @phase }
  claim if room.table_beside(old @shift.waiter.position()) is none {
    identical(@shift, old @shift) and @phase == old @phase
  }

  if edit @plan is some(plan) { return plan.add_offer() }
  if @phase == :over or @sketch is not none { return }
  var route = Route(@shift.waiter.position())
  if route.add_offer() { set_off(route) } else { @offer_refused_at = @shift.now }
}

pub fn hold(direction: Point) {
  claim if old @plan is not none { identical(@shift, old @shift) and @phase == old @phase }

  if not @held.has(direction) { @held.push(direction) }
  if edit @plan is some(plan) { return plan.end_stroke() }
  sound.wake()
  if @sketch is not none { return }
  if @phase == :ready { @phase = :playing }

  // The key may be up again before the next tick.
  steer()
}

pub fn extend_plan_by_arrows() {
  claim identical(@shift, old @shift) and @phase == old @phase

  angle = heading() else return
  if edit @plan is some(plan) { plan.add_stretch(angle) }
}

pub fn let_go(direction: Point) { @held.retain(other => other != direction) }

pub fn set_down(item: Item) { @shift.set_down(item) }
pub fn set_down_spares() { @shift.set_down_spares() }

pub fn pause() {
  @is_paused = true
  let_go_of_everything()
}

fn let_go_of_everything() {
  drop_sketch()
  @held = []
}

pub fn resume() { @is_paused = false }

// A key or a button that's let go in another window is never reported, so this lets go of them all.
task pause_when_away {
  loop {
    await Window.wait_for(["blur"])
    if @phase == :playing { pause() } else { let_go_of_everything() }
  }
}

task run_clock {
  run while @phase == :playing and @drawn is none and not @is_paused

  var last_frame = await Window.next_frame()
  loop {
    now = await Window.next_frame()
    @leftover += min(now - last_frame, longest_frame)
    last_frame = now
    while @leftover >= F64(tick) and @phase == :playing {
      @leftover -= F64(tick)
      pass_tick()
    }
  }
}

// The angle on the floor that the held arrows add up to.
fn heading() -> F64? {
  var direction = Point {}
  for arrow in @held { direction = direction + arrow }
  if direction == Point {} { none } else { Point {}.angle_to(floor_direction(direction)) }
}

fn steer() {
  angle = heading() else return
  @shift.follow(Route.toward(@shift.waiter.position(), angle))
}

fn pass_tick() {
  steer()
  for event in events.pass_tick(edit @shift) { report(event) }
  @recent_news.retain(news => @shift.now - news.at < news_lifetime)
  if @shift.is_over() { close() }
}

fn report(event: Event) {
  sound.announce(event)

  // Two remarks at one table would be drawn on top of each other, so only the newer is kept.
  @recent_news.retain(news => news.event.table_number() != event.table_number())
  @news_count += 1
  @recent_news.push(News { id: @news_count, at: @shift.now, event })
}

fn close() {
  @phase = :over
  sound.ring_closing_bell()
  saved.add(@shift)
}
