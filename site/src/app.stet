import widgets/tooltips
import ./briefing { Briefing }
import ./coach
import ./game
import ./panels
import ./results { Results }
import ./stage { Stage }
import ./words { clock, pounds }

live advice: Text = if game.sketch is not none {
  "Time stands still while you draw. Red is where they’d see you, and ! is where one would ask."
} else if game.phase == :ready {
  "Draw a path through the room to begin, or just press where you want to go."
} else {
  coach.advice(game.shift)
}

view Page() {
  <main>
    <Header/>
    <div class="floor"><Stage/></div>
    <p class="advice">{@advice}</p>
    <aside>
      if game.phase == :ready {
        <Briefing/>
      } else {
        <panels.SupperPanel/>
        <panels.LoadPanel/>
        <panels.OrderPad/>
      }
    </aside>
    if game.phase == :over {
      <Results shift={game.shift} on.choose={game.set_up(value)}/>
    }
    <tooltips.Tooltips/>
  </main>
}

view Header() {
  <header>
    <h1>"Don’t Catch Their " <em>"Eye"</em></h1>
    <dl>
      <div>
        <dt>{game.shift.night.title}</dt><dd role="timer">{clock(game.shift.time_left())}</dd>
      </div>
      <div><dt>"Tips"</dt><dd class="tips">{pounds(game.shift.tips())}</dd></div>
    </dl>
  </header>
}
