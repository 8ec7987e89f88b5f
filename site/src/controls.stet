// Directing the waiter, by the pointer, the keys or the buttons. It all goes through `apply`.
import ./arrows
import ./draft { Draft }
import ./game
import ./geometry { Point }
import ./news
import ./orientation
import ./plan { Plan }
import ./presses { after_key, targets_in }
import ./preview
import ./room
import ./route { Route }
import ./sound

pub var draft = Draft.blank
pub live is_planning = @draft is :plan(_, _)
pub live is_sketching = @draft is :sketch(_, _)

pub type Control =
  | press(pointer: Int, place: Point)
  | drag(pointer: Int, place: Point)
  | lift(pointer: Int)
  // The browser has taken the pointer away, so what it drew wasn't meant.
  | lose(pointer: Int)
  | hold_arrow(direction: Point)
  | draw_by_arrows
  | let_go_of_everything
  | head_for(place: Point)
  | offer
  | open_plan
  | add_wait
  | prolong_wait
  | undo
  | cancel
  | go

// Any other control leaves the night alone. That takes in all that's done to a plan short of Go,
// drawing a sketch until it's let go, and an offer away from the tables.
spec fn may_send_waiter(control: Control, draft: Draft, waiter: Point) -> Bool {
  match control {
    :go => true
    :lift(_) => draft is :sketch(_, _)
    :hold_arrow(_) => draft is not :plan(_, _)
    :head_for(_) => draft is :blank
    :offer => draft is :blank and room.table_beside(waiter) is not none
    else => false
  }
}

pub fn apply(control: Control) {
  claim if not may_send_waiter(control, old @draft, old game.shift.waiter.position()) {
    identical(game.shift, old game.shift) and game.phase == old game.phase
  }

  // Those that may send the waiter return by themselves, which keeps the proof quick.
  match control {
    :press(pointer, place) => press(pointer, place)
    :drag(pointer, place) => if @draft.pointer() == pointer { drag_to(place) }
    :lift(pointer) => if @draft.pointer() == pointer { return lift() }
    :lose(pointer) => if @draft.pointer() == pointer { @draft.take_back_drag() }
    :hold_arrow(direction) => return hold_arrow(direction)
    :draw_by_arrows => draw_by_arrows()
    :let_go_of_everything => let_go_of_everything()
    :head_for(place) => return head_for(place)
    :offer => return offer()
    :open_plan => open_plan()
    :add_wait => if edit @draft is :plan(_, plan) { plan.add_wait() }
    :prolong_wait => if edit @draft is :plan(_, plan) { plan.prolong_wait() }
    :undo => @draft.undo()
    :cancel => cancel()
    :go => if @draft is :plan(_, _) { return walk_draft() }
  }
}

fn press(pointer: Int, place: Point) {
  if game.phase == :over or @draft.pointer() is not none { return }
  @draft.begin_drag(pointer, game.shift.waiter.position())
  drag_to(place)
}

fn drag_to(place: Point) {
  in_view = targets_in(preview.shown, orientation.is_turned)
  @draft.drag_to(place, in_view)
}

fn lift() {
  if @draft is :sketch(_, _) { walk_draft() } else { @draft.end_drag() }
}

fn hold_arrow(direction: Point) {
  arrows.hold(direction)
  if edit @draft is :plan(_, plan) { return plan.end_stroke() }
  sound.wake()
  if @draft is not :blank { return }
  game.begin()

  // The key may be up again before the next tick.
  arrows.steer()
}

fn draw_by_arrows() {
  angle = arrows.heading() else return
  if edit @draft is :plan(_, plan) { plan.add_stretch(angle) }
}

fn let_go_of_everything() {
  @draft.end_drag()
  arrows.let_go_of_all()
}

// This adds to a plan, and otherwise sets off at once.
fn head_for(place: Point) {
  if edit @draft is :plan(_, plan) { return plan.add_place(place) }
  if can_begin_route() {
    set_off(after_key(Route(game.shift.waiter.position()), place))
  }
}

// So does this, but only beside a table.
fn offer() {
  if edit @draft is :plan(_, plan) { return plan.add_offer() }
  if not can_begin_route() { return }
  var route = Route(game.shift.waiter.position())
  if route.add_offer() { set_off(route) } else { news.refuse_offer() }
}

fn open_plan() {
  if not can_begin_route() { return }
  @draft = :plan(none, Plan(game.shift.waiter.position()))
  arrows.note_plan_opened()
  news.forget_refusal()
}

fn can_begin_route() -> Bool { game.phase != :over and @draft is :blank }

fn cancel() {
  if @draft is :plan(_, _) { arrows.note_plan_canceled() }
  @draft = :blank
}

fn walk_draft() {
  if replace(edit @draft, :blank).route() is some(route) { set_off(route) }
}

// The first route with anything in it starts the night.
fn set_off(take route: Route) {
  sound.wake()
  if not route.ahead.is_empty() { game.begin() }

  // An arrow that's still down would otherwise steer the waiter straight off the path.
  arrows.let_go_of_all()
  news.forget_refusal()
  game.follow(route)
}
