import ./load

view Page() {
  <main class="flow">
    <h1>"Don’t Catch Their Eye"</h1>
    <p>"You have {load.hand_count} hands, and a tray with {load.tray_slots} slots."</p>
  </main>
}
