import ./crowd
import ./drawing { rotate, translate }
import ./figures { WaiterFigure }
import ./room
import ./scenery
import ./shift { Shift }

var shift = Shift(:tuesday)

view Page() {
  <main>
    <h1>"Don’t Catch Their Eye"</h1>
    <svg viewBox="0 0 {room.width} {room.height}" role="img" aria-label="The dining room">
      <scenery.Floor/>
      <crowd.Views shift={@shift}/>
      <scenery.Furniture/>
      <crowd.Diners shift={@shift}/>
      <g transform="{translate(@shift.waiter.position())} {rotate(@shift.waiter.heading)}">
        <WaiterFigure load={@shift.load} stride={0.0}/>
      </g>
      <crowd.Thoughts shift={@shift}/>
    </svg>
  </main>
}
