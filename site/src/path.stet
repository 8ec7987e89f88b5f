// The waiter's path on the floor, and while it's being drawn, what would come of it.
import ./dishes { Dish }
import ./svg { Sign, points }
import ./forecast { Forecast }
import ./marks { Mark, Meaning }
import ./route { Route }
import ./words { in_seconds, seconds }

// The line is drawn from its end, so that its dots stay put while the waiter walks along it.
pub view Path(route: Route) {
  if route.has_walk() {
    <polyline class="path" points={points(route.points().reversed())}/>
    <circle class="path-end" cx={route.end().x} cy={route.end().y} r="9"/>
  }
}

pub view Exposure(forecast: Forecast) {
  for i, stretch in forecast.exposed key i { <polyline class="exposed" points={points(stretch)}/> }
  for i, at in forecast.exposed_waits key i {
    <circle class="exposed-wait" cx={at.x} cy={at.y} r="33"/>
  }
}

// All of the lines are drawn first, so that none crosses a mark.
pub view Marks(marks: List<Mark>) {
  for i, mark in marks key i { <Threads mark={mark}/> }
  for i, mark in marks key i {
    <Sign at={mark.center}>
      <g class="mark {kind_of(mark.meaning)}">
        <title>{describe(mark.meaning)}</title>
        <circle r={mark.radius()}/>
        <Symbol meaning={mark.meaning}/>
      </g>
    </Sign>
  }
}

// One line leads to the mark's place on the path, and another to the diner whom it's about.
view Threads(mark: Mark) {
  <g class="threads {kind_of(mark.meaning)}-threads">
    if mark.meaning is :omen(event, _, _) and event.seat() is some(seat) {
      <polyline class="to-diner" points={points([mark.center, seat.eye()])}/>
    }
    <polyline points={points([mark.center, mark.at])}/>
    <circle cx={mark.at.x} cy={mark.at.y} r="5"/>
  </g>
}

view Symbol(meaning: Meaning) {
  match meaning {
    // A wait that's under way counts down in tenths.
    :wait(time) => <Seconds amount={in_seconds(time.ceil_div(100) * 100)}/>
    :offer => <path d={speech_bubble}/>
    :omen(event, _, count) => match event {
      :asked(_, _) => <text y="9">"!"</text>
      :served(_, _) => <text y="9">"✓"</text>
      :reassured(_) => <text y="9">"♥"</text>
      :withdrew(_) => <path d="M-7 -7 L7 7 M7 -7 L-7 7"/>
      :declined(_) => <path d="{speech_bubble} M-11 10 L11 -10"/>
      :picked_up(item) => <g transform="scale(0.85)"><Dish item={item}/></g>
      :took_bite => {
        <path d={fork} transform="translate(-14 0)"/>
        <text class="length" x="8" y="7">"{count}"</text>
      }
      :lost_bite => <path d="{fork} M-11 10 L11 -8"/>
    }
  }
}

view Seconds(amount: Str) {
  <text class="seconds" class.long={amount.size > 3} y="6">{amount} <tspan>"s"</tspan></text>
}

const fork = "M-5 -11 v6 a5 5 0 0 0 10 0 v-6 M0 -11 v22"
const speech_bubble = "M-6 -8 h12 q4 0 4 4 v5 q0 4 -4 4 h-5 l-6 5 v-5 q-5 0 -5 -4 v-5 q0 -4 4 -4Z"

table kind_of(meaning: Meaning) -> Literal {
  :wait(_)                   => "waits"
  :offer                     => "offers"
  :omen(:declined(_), _, _)  => "declines"
  :omen(:asked(_, _), _, _)  => "asks"
  :omen(:served(_, _), _, _) => "serves"
  :omen(:reassured(_), _, _) => "calms"
  :omen(:withdrew(_), _, _)  => "withdraws"
  :omen(:picked_up(_), _, _) => "fetches"
  :omen(:took_bite, _, _)    => "eats"
  :omen(:lost_bite, _, _)    => "loses"
}

fn describe(meaning: Meaning) -> Text {
  if meaning == :offer { return "You ask “Anything else?”" }
  :omen(event, after, count) = meaning else return "You wait"
  what: Text = match event {
    :asked(seat, item) => "{seat.guest.title} asks for {item.name}"
    :served(seat, _) => "{seat.guest.title} is served"
    :reassured(seat) => "{seat.guest.title} is calmed"
    :withdrew(seat) => "{seat.guest.title} gives up"
    :declined(number) => "Table {number} says “No, thank you”"
    :picked_up(item) => "You pick up {item.name}"
    :took_bite => "You’ve eaten {count.with_noun("bite", "bites")}"
    :lost_bite => "You lose a bite"
  }

  "{what}, {seconds(after)} ahead"
}
