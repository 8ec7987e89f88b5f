// A route that's put together a piece at a time. It knows nothing of the night but where it starts.
import extra/undo
import ./geometry { Point }
import ./presses { Drag, Target, after_key }
import ./route { Route }

// A drag adds many times, and so does an arrow or a wait that's held, but Undo takes each back as
// one.
type Stroke = drag | arrow | wait

// Why something that was asked for wasn't added.
pub type Refusal = no_time_to_wait | no_time_to_offer | no_table

pub type Plan {
  pub readonly route: Route,
  // This is about the last thing that was asked of the plan.
  pub readonly refusal: Refusal? = none,
  history: undo.History<Route>,
  // The stroke that made the last addition, if it may still add more.
  stroke: Stroke? = none,
  // The latest drag, which goes on only while it's that stroke.
  drag: Drag,
}

// The route's own limits keep the history short, so none of it needs to be forgotten.
pub fn Plan.new(start: Point) -> Plan {
  history = undo.History<Route>.new(max_steps: Size.max_items())
  Plan { route: Route(start), history, drag: Drag(Route(start)) }
}

pub fn Plan.begin_stroke(edit self) { @stroke = none }

pub fn Plan.drag_to(edit self, place: Point, targets: [Target] = []) {
  if @stroke != :drag { @drag = Drag(@route) }
  @drag.move_to(place, targets)
  if @drag.has_added() { @grow_to(@drag.route, :drag) } else { @take_back_drag() }
}

pub fn Plan.take_back_drag(edit self) {
  if @stroke == :drag { @undo() }
}

pub fn Plan.add_place(edit self, place: Point) {
  @begin_stroke()
  @grow_to(after_key(@route, place), none)
}

pub fn Plan.add_stretch(edit self, angle: F64) {
  var longer = @route
  longer.extend_toward(angle)
  @grow_to(longer, :arrow)
}

pub fn Plan.add_wait(edit self) {
  if @stroke == :wait { @begin_stroke() }
  @grow_by_wait()
}

// A wait that's held stops adding once anything else is done to the plan.
pub fn Plan.prolong_wait(edit self) {
  if @stroke == :wait { @grow_by_wait() }
}

fn Plan.grow_by_wait(edit self) {
  var longer = @route
  if longer.add_wait() { @grow_to(longer, :wait) } else { @refusal = :no_time_to_wait }
}

pub fn Plan.add_offer(edit self) {
  var longer = @route
  if longer.add_offer() { return @grow_to(longer, none) }
  @refusal = if @route.ends_at_table() { :no_time_to_offer } else { :no_table }
}

pub fn Plan.undo(edit self) {
  @history.undo(edit @route)
  @stroke = none
  @refusal = none
}

fn Plan.grow_to(edit self, take longer: Route, stroke: Stroke?) {
  if longer == @route { return }
  if stroke is none or stroke != @stroke { @history.record(@route) }
  @route = longer
  @stroke = stroke
  @refusal = none
}
