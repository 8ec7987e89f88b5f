import ./stage { Stage }

view Page() {
  <main>
    <h1>"Don’t Catch Their Eye"</h1>
    <Stage/>
  </main>
}
