// A route that's put together a piece at a time. It knows nothing of the night but where it starts.
import extra/undo
import ./geometry { Point }
import ./presses { Drag, Target, after_key }
import ./route { Route }

// A drag adds many times, and so does an arrow or a wait that's held, but Undo takes each back as
// one.
type Stroke = drag(Drag) | arrow | wait

// Why something that was asked for wasn't added.
pub type Refusal = no_time_to_wait | no_time_to_offer | no_table

pub type Plan {
  pub readonly route: Route,
  // This is about the last thing that was asked of the plan.
  pub readonly refusal: Refusal? = none,
  history: undo.History<Route>,
  // The stroke that made the last addition, if it may still add more.
  stroke: Stroke? = none,
}

// The route's own limits keep the history short, so none of it needs to be forgotten.
pub fn Plan.new(start: Point) -> Plan {
  history = undo.History<Route>.new(max_steps: Size.max_items())
  Plan { route: Route(start), history }
}

// Whatever is added next is a piece of its own.
pub fn Plan.end_stroke(edit self) { @stroke = none }

fn Plan.is_dragging(self) -> Bool { @stroke is some(:drag(_)) }

pub fn Plan.drag_to(edit self, place: Point, targets: [Target] = []) {
  var drag = if @stroke is some(:drag(under_way)) { under_way } else { Drag(@route) }
  drag.move_to(place, targets)
  if not drag.has_added() { return @take_back_drag() }
  @grow_to(drag.route, is_same_stroke: @is_dragging())
  @stroke = :drag(drag)
}

pub fn Plan.end_drag(edit self) {
  if @is_dragging() { @end_stroke() }
}

pub fn Plan.take_back_drag(edit self) {
  if @is_dragging() { @undo() }
}

pub fn Plan.add_place(edit self, place: Point) {
  @end_stroke()
  @grow_to(after_key(@route, place))
}

pub fn Plan.add_stretch(edit self, angle: F64) {
  var longer = @route
  longer.extend_toward(angle)
  if longer == @route { return }
  @grow_to(longer, is_same_stroke: @stroke == :arrow)
  @stroke = :arrow
}

pub fn Plan.add_wait(edit self) {
  if @stroke == :wait { @end_stroke() }
  @grow_by_wait()
}

// A wait that's held stops adding once anything else is done to the plan.
pub fn Plan.prolong_wait(edit self) {
  if @stroke == :wait { @grow_by_wait() }
}

fn Plan.grow_by_wait(edit self) {
  var longer = @route
  if longer.add_wait() {
    @grow_to(longer, is_same_stroke: @stroke == :wait)
    @stroke = :wait
  } else {
    @refusal = :no_time_to_wait
  }
}

pub fn Plan.add_offer(edit self) {
  var longer = @route
  if longer.add_offer() { return @grow_to(longer) }
  @refusal = if @route.ends_at_table() { :no_time_to_offer } else { :no_table }
}

pub fn Plan.undo(edit self) {
  @history.undo(edit @route)
  @end_stroke()
  @refusal = none
}

fn Plan.grow_to(edit self, take longer: Route, is_same_stroke: Bool = false) {
  if longer == @route { return }
  if not is_same_stroke { @history.record(@route) }
  @route = longer
  @end_stroke()
  @refusal = none
}
