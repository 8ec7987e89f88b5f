// The diners on the floor plan: what they can see, where they sit, and what's on their minds.
import ./diner { Diner }
import ./dishes { Dish }
import ./svg { Dial, Sign, points, rotate, translate }
import ./figures { SeatedGuest }
import ./outline { outline }
import ./shift { Shift }
import ./sizes { bubble_radius }

pub view Views(shift: Shift) {
  live covers = shift.covers()

  <radialGradient id="gaze" gradientUnits="userSpaceOnUse" cx="0" cy="0" r="360">
    <stop offset="0" stop-color="#ffe37a" stop-opacity="0.62"/>
    <stop offset="0.45" stop-color="#ffb63d" stop-opacity="0.3"/>
    <stop offset="1" stop-color="#ff9a3d" stop-opacity="0.15"/>
  </radialGradient>
  for diner in shift.diners key diner.seat.guest {
    if diner.gaze(shift.now) is some(gaze) {
      <polygon
        class="view"
        class.harmless={not diner.might_ask(shift.now)}
        class.caught={diner.sees_waiter}
        data-guest={diner.seat.guest.name}
        transform={translate(gaze.eye)}
        fill="url(#gaze)"
        points={points(outline(gaze, @covers).map(corner => corner - gaze.eye))}
      />
    }
  }
}

pub view Diners(shift: Shift) {
  for diner in shift.diners key diner.seat.guest {
    seat = diner.seat
    is_reading = seat.is_reading(shift.now)
    turn = if is_reading { 0.0 } else { seat.facing(shift.now) - seat.toward_table() }
    <g
      class="diner"
      data-guest={seat.guest.name}
      transform="{translate(seat.eye())} {rotate(seat.toward_table())}"
    >
      <title>"{seat.guest.title}, who is fond of {seat.guest.favorite.name}"</title>
      <SeatedGuest guest={seat.guest} turn={turn} is_reading={is_reading}/>
    </g>
  }
}

pub view Thoughts(shift: Shift) {
  for diner in shift.diners key diner.seat.guest {
    <g data-guest={diner.seat.guest.name}>
      if diner.mood() != :calm { <Worry diner={diner}/> }
      <Sign at={diner.seat.behind_chair()}>
        <Bubble diner={diner} now={shift.now}/>
      </Sign>
    </g>
  }
}

view Worry(diner: Diner) {
  <Sign at={diner.seat.eye()}>
    <g class="worry" class.fretting={diner.mood() == :fretting}>
      <Dial radius={25.0} share={diner.anxiety()}/>
      <circle cx="22" cy="-20" r="11"/>
      <text x="22" y="-14">
        if diner.mood() == :fretting { "?!" } else { "?" }
      </text>
    </g>
  </Sign>
}

view Bubble(diner: Diner, now: Int) {
  if diner.request is some(request) {
    <g class="request" class.late={request.is_late(now)}>
      <circle class="paper" r="21"/>
      <Dial radius={bubble_radius} share={request.patience_left(now)}/>
      <Dish item={request.item}/>
    </g>
  } else if diner.attention() > 0.0 {
    <g class="thought">
      <circle class="paper" r="13"/>
      <Dial radius={14.0} share={diner.attention()}/>
      <path
        d="M-6 0 h0 M0 0 h0 M6 0 h0"
        stroke="#33211a"
        stroke-width="3.6"
        stroke-linecap="round"
      />
    </g>
  }
}
