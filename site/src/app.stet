import ./room
import ./scenery

view Page() {
  <main>
    <h1>"Don’t Catch Their Eye"</h1>
    <svg viewBox="0 0 {room.width} {room.height}" role="img" aria-label="The dining room">
      <scenery.Floor/>
      <scenery.Furniture/>
    </svg>
  </main>
}
