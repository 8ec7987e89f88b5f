import widgets/tooltips
import ./briefing { Briefing }
import ./game
import ./panels
import ./results { Results }
import ./stage { Stage }
import ./words { clock, pounds }

view Page() {
  <main>
    <Header/>
    <div class="floor"><Stage/></div>
    <aside>
      if game.phase == :ready {
        <Briefing/>
      } else {
        <panels.SupperPanel/>
        <panels.LoadPanel/>
        <panels.OrderPad/>
      }
    </aside>
    if game.phase == :over {
      <Results shift={game.shift} on.choose={game.set_up(value)}/>
    }
    <tooltips.Tooltips/>
  </main>
}

view Header() {
  <header>
    <h1>"Don’t Catch Their " <em>"Eye"</em></h1>
    <dl>
      <div>
        <dt>{game.shift.night.title}</dt><dd role="timer">{clock(game.shift.time_left())}</dd>
      </div>
      <div><dt>"Tips"</dt><dd class="tips">{pounds(game.shift.tips())}</dd></div>
    </dl>
  </header>
}
