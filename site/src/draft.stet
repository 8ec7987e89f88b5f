// A route that the player is drawing, and that the waiter hasn't been given yet.
import ./geometry { Point }
import ./plan { Plan }
import ./presses { Drag, Target }
import ./route { Route }

// A sketch is walked when it's let go, and a plan when Go is pressed. Time stands still for either.
// `pointer` is the finger or the mouse that's drawing, and no other may draw until it lets go.
pub type Draft = blank | sketch(pointer: Int, drag: Drag) | plan(pointer: Int?, plan: Plan)

pub fn Draft.route(self) -> Route? {
  match self {
    :blank => none
    :sketch(_, drag) => drag.route
    :plan(_, plan) => plan.route
  }
}

pub fn Draft.pointer(self) -> Int? {
  match self {
    :blank => none
    :sketch(pointer, _) => pointer
    :plan(pointer, _) => pointer
  }
}

// Outside a plan this begins a sketch, from `waiter`.
pub fn Draft.begin_drag(edit self, id: Int, waiter: Point) {
  if edit self is :plan(pointer, plan) {
    pointer = id
    plan.end_stroke()
  } else {
    self = :sketch(id, Drag(Route(waiter)))
  }
}

pub fn Draft.drag_to(edit self, place: Point, targets: [Target]) {
  if edit self is :sketch(_, drag) { drag.move_to(place, targets) }
  if edit self is :plan(_, plan) { plan.drag_to(place, targets: targets) }
}

// A plan keeps what was drawn, and a sketch is gone.
pub fn Draft.end_drag(edit self) {
  if edit self is :plan(pointer, plan) {
    pointer = none
    plan.end_drag()
  } else {
    self = :blank
  }
}

pub fn Draft.take_back_drag(edit self) {
  if edit self is :plan(_, plan) { plan.take_back_drag() }
  @end_drag()
}

// This ends a drag that's under way, which would otherwise draw straight back to the pointer.
pub fn Draft.undo(edit self) {
  if edit self is :plan(_, plan) {
    plan.undo()
    @end_drag()
  }
}
