import icons { Icon }
import widgets/tooltips
import ./briefing { Briefing }
import ./clock
import ./coach
import ./controls
import ./game
import ./help { Help }
import ./keys
import ./news
import ./panels
import ./planner { PlanButtons }
import ./preview
import ./results { Results }
import ./sound
import ./stage { Stage }
import ./words { countdown, pounds }

live advice: Text = if controls.draft is :plan(_, plan) {
  coach.planning_advice(plan)
} else if controls.draft is :sketch(_, drag) and drag.route.is_full() {
  "That’s as long as a path can be. Let go to walk it."
} else if controls.is_sketching {
  "Time stands still while you draw. Red is where they’d see you, and ! is where one would ask."
} else if news.has_refused_offer {
  "You must be beside a table to ask “Anything else?”"
} else if game.phase == :ready {
  "Draw a path through the room to begin, or just press where you want to go."
} else {
  coach.advice(game.shift)
}

// On a phone the nights are chosen below the room, which may have been scrolled out of sight.
task show_room {
  run while game.phase == :playing or controls.is_planning
  restart on controls.is_planning

  Window.scroll_to("top")
}

view Page() {
  <main
    id="top"
    class.planning={controls.is_planning}
    on.keydown={keys.press(event)}
    on.keyup={keys.release(event)}
  >
    <Header/>
    <div class="floor"><Stage/></div>
    <PlanButtons/>
    <div class="words">
      <p class="summary" role="status">
        if controls.is_planning and preview.outlook is some(forecast) {
          {forecast.summary(game.shift)}
        }
      </p>
      <p class="advice" role="status">{@advice}</p>
    </div>
    <aside>
      if game.phase == :ready {
        <Briefing/>
      } else {
        <panels.SupperPanel/>
        <panels.LoadPanel/>
        <panels.RequestPad/>
      }
    </aside>
    if game.phase == :over {
      <Results shift={game.shift} on.choose={game.set_up(value)}/>
    }
    if clock.is_paused { <Help/> }
    <tooltips.Tooltips/>
  </main>
}

view Header() {
  live night = game.shift.night
  live requests = game.shift.requests()
  live sound_label = if sound.is_muted { "Turn sound on" } else { "Turn sound off" }
  live pause_label = if game.phase == :playing { "Pause" } else { "How to play" }

  // A tooltip would take the Escape that's meant to cancel a plan.
  fn tip(label: Str) -> Text? {
    if controls.is_planning { none } else { label }
  }

  <header class.ready={game.phase == :ready and not controls.is_planning}>
    <h1>"Don’t Catch Their " <em>"Eye"</em></h1>
    <dl class="figures">
      <div>
        <dt>{@night.title}</dt><dd role="timer">{countdown(game.shift.time_left())}</dd>
      </div>
      <div><dt>"Tips"</dt><dd class="tips">{pounds(game.shift.tips())}</dd></div>
    </dl>
    <dl class="objectives">
      <div class="aims">
        <dt>"Goals"</dt><dd>"£{@night.fair_tips / 100} and £{@night.handsome_tips / 100}"</dd>
      </div>
      <div class="tally" class.over={@requests > @night.request_limit}>
        <dt>"Requests"</dt><dd>"{@requests} of {@night.request_limit}"</dd>
      </div>
    </dl>
    <nav aria-label="Game">
      <button
        class="icon ghost"
        aria-label={@sound_label}
        data-tip={tip(@sound_label)}
        on.click={sound.toggle()}
      >
        <Icon name={if sound.is_muted { icons.volume_x } else { icons.volume_2 }}/>
      </button>
      <button
        class="icon ghost"
        aria-label={@pause_label}
        data-tip={tip(@pause_label)}
        on.click={clock.pause()}
      >
        <Icon name={if game.phase == :playing { icons.pause } else { icons.circle_question_mark }}/>
      </button>
    </nav>
  </header>
}
