// The waiter's path on the floor, and while it's being drawn, what would come of it.
import ./dishes { Dish }
import ./drawing { Sign, points }
import ./forecast { Forecast, Omen }
import ./gaze { Seat }
import ./geometry { Point }
import ./route { Route }

// The line is drawn from its end, so that its dots stay put while the waiter walks along it.
pub view Path(route: Route) {
  if route.has_walk() {
    <polyline class="path" points={points(route.points().reversed())}/>
    <circle class="path-end" cx={route.end().x} cy={route.end().y} r="9"/>
  }
}

pub view Exposure(forecast: Forecast) {
  for i, stretch in forecast.exposed key i { <polyline class="exposed" points={points(stretch)}/> }
}

pub view Omens(forecast: Forecast) {
  for i, omen in forecast.omens key i { <OmenMark omen={omen}/> }
}

view OmenMark(omen: Omen) {
  match omen.event {
    :asked(seat, _) => <g class="omen asks"><Badge at={omen.at} seat={seat} symbol="!"/></g>
    :served(seat, _) => <g class="omen serves"><Badge at={omen.at} seat={seat} symbol="✓"/></g>
    :reassured(seat) => <g class="omen calms"><Badge at={omen.at} seat={seat} symbol="♥"/></g>
    :picked_up(item) => <g class="omen fetches">
      <Sign at={omen.at}><circle r="15"/><g transform="scale(0.7)"><Dish item={item}/></g></Sign>
    </g>
    :withdrew(_) | :took_bite | :lost_bite => {}
  }
}

// A symbol on the path, with a line to the diner whom it's about.
view Badge(at: Point, seat: Seat, symbol: Str) {
  <line x1={at.x} y1={at.y} x2={seat.eye().x} y2={seat.eye().y}/>
  <Sign at={at}><circle r="12"/><text y="6">{symbol}</text></Sign>
}
