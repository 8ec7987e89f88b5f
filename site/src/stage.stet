// The picture of the room, on which the player draws.
import ./clock
import ./controls
import ./crowd
import ./preview
import ./sizes { ghost_radius, plate_radius, supper_word_length }
import ./svg { Dial, Sign, points, rotate, translate }
import ./figures { WaiterFigure }
import ./game
import ./geometry { point }
import ./marks { marks_for }
import ./orientation { floor_point }
import ./path { Exposure, Marks, Path }
import ./plate { Plate, Steam }
import ./remarks { Remarks }
import ./room
import ./route { Route }
import ./scenery
import ./shift { Shift }
import ./supper { warmth }
import ./words { in_seconds }

// This corner of the floor has nothing in it, whichever way the room is turned.
const time_stamp_at = point(915.0, 115.0)

const suggestion = {
  var route = Route(room.kitchen_door)
  for at in [point(150.0, 450.0), point(230.0, 405.0), point(840.0, 415.0), room.supper_seat] {
    route.extend_to(at)
  }

  route.points()
}

pub view Stage() {
  <svg
    class="room"
    class.drawing={controls.is_sketching}
    class.ahead={preview.future is not none}
    viewBox="0 0 {orientation.picture_size.x} {orientation.picture_size.y}"
    role="img"
    aria-label={
      if preview.future is none { "The dining room" } else { "The dining room, when the plan ends" }
    }
    on.pointerdown={if event.button == 0 { controls.apply(:press(event.id, floor_point(event))) }}
    on.pointermove={controls.apply(:drag(event.id, floor_point(event)))}
    on.pointerup={controls.apply(:lift(event.id))}
    on.contextmenu={event.prevent_default()}
    on.pointercancel={controls.apply(:lose(event.id))}
  >
    <g transform={orientation.floor_transform}><Layers/></g>
  </svg>
}

view Layers() {
  live route = preview.route else clock.shown_route

  <scenery.Floor is_blueprint={preview.future is not none}/>
  <crowd.Views shift={preview.shown}/>
  <scenery.Furniture/>
  <crowd.Diners shift={preview.shown}/>
  if preview.outlook is some(forecast) { <Exposure forecast={forecast}/> }
  <Path route={@route}/>
  <Waiter/>
  if preview.future is some(future) { <Ghost future={future}/> }
  <SupperTable shift={preview.shown}/>
  <crowd.Thoughts shift={preview.shown}/>
  if preview.future is some(future) { <TimeStamp future={future}/> } else { <Remarks/> }
  if game.phase == :ready and preview.route is none { <Invitation/> }
  <Marks marks={marks_for(@route, preview.outlook?.omens else [], preview.shown)}/>

  // The marks keep clear of this, and it's drawn over any line that leads to one.
  <Sign at={room.supper_label}>
    <text class="supper-label" textLength={supper_word_length} lengthAdjust="spacingAndGlyphs">
      "Supper"
    </text>
  </Sign>
}

view TimeStamp(future: Shift) {
  <Sign at={time_stamp_at}>
    <g class="time-stamp">
      <rect x="-56" y="-31" width="112" height="62" rx="8"/>
      <text y="-8">
        if future.is_over() { "At closing" } else { "Ahead" }
      </text>
      <text class="amount" y="20">"+{in_seconds(future.now - game.shift.now)}s"</text>
    </g>
  </Sign>
}

// This shows a newcomer which figure they are, and where they'd like to be.
view Invitation() {
  <polyline class="suggestion" points={points(suggestion)}/>
  <Sign at={room.kitchen_door}><circle class="beacon" r="28"/></Sign>
  <Sign at={room.kitchen_door + point(66.0, 6.0)}><text class="you" y="7">"You"</text></Sign>
}

view SupperTable(shift: Shift) {
  <Sign at={room.supper_table}>
    <circle r="25" fill="#8a5433"/>
    <g transform="scale(0.23)">
      <Plate night={shift.night} bites={shift.supper.bites}/>
      if not shift.supper.is_finished() { <Steam warmth={warmth(shift.now)}/> }
    </g>
    <g class="bite"><Dial radius={plate_radius} share={shift.supper.progress(shift.now)}/></g>
  </Sign>
}

view Waiter() {
  live waiter = game.shift.waiter
  live stride = if @waiter.is_walking() { (F64(game.shift.now) / 55.0).sin() } else { 0.0 }

  <g class="waiter" transform="{translate(clock.shown_route.position)} {rotate(@waiter.heading)}">
    <WaiterFigure load={game.shift.load} stride={@stride}/>
  </g>
}

view Ghost(future: Shift) {
  <g
    class="ghost-waiter"
    transform="{translate(future.waiter.position())} {rotate(future.waiter.heading)}"
  >
    <circle class="aura" r={ghost_radius}/>
    <g opacity="0.7"><WaiterFigure load={future.load} stride={0.0}/></g>
  </g>
}
