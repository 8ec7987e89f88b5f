// The rules of the game, which are also what's shown while it's paused.
import widgets/dialog
import ./game
import ./keys { KeyList }

pub view Help() {
  live is_playing = game.phase == :playing
  live title = if @is_playing { "Paused" } else { "How to play" }

  <dialog.Dialog
    class="help"
    aria-label={@title}
    on.close={game.resume()}
    on.keydown={keys.press_while_paused(event)}
  >
    <header>
      <p class="title">{@title}</p>
      if @is_playing {
        <button on.click={game.set_up(game.shift.night)}>"Start over"</button>
      }
      <button class="primary" autofocus on.click={game.resume()}>
        if @is_playing { "Carry on" } else { "Got it" }
      </button>
    </header>
    <Rules/>
    <details>
      <summary>"Keys"</summary>
      <p>
        "The arrow keys walk. After D, they and the keys below draw a path, until D walks it or Escape drops it."
      </p>
      <KeyList/>
    </details>
  </dialog.Dialog>
}

view Rules() {
  <div class="rules">
    <Rule title="Walking">
      "Draw a path, or press where you want to go. Press yourself to stop. Time stands still while you draw, and marks on the path show what would happen along it."
    </Rule>
    <Rule title="Being seen">
      "Stay in a golden gaze for about half a second, and its owner asks for something. Pillars, the screen and raised menus block the view. A pale, dashed gaze is harmless for now."
    </Rule>
    <Rule title="Not being seen">
      "Diners who go without a sight of you grow anxious (?), and then fret (?!), which costs 10p a second. A glimpse calms them."
    </Rule>
    <Rule title="Serving">
      "Go by a dish to pick up what’s wanted, and by the table to serve it, for 10p to 30p. After 30 seconds they give up, which costs £1. Stop at a dish to take a spare."
    </Rule>
    <Rule title="Carrying">
      "The tray holds three small things. Wine and soup each need a hand. Press anything under Hands or Tray to set it down."
    </Rule>
    <Rule title="Eating">
      "Stand by your plate with a hand free. A bite takes two seconds, or over three once it’s cold, and starts over if you move."
    </Rule>
  </div>
}

view Rule(title: Str, children: view()) {
  <div><h2>{title}</h2><p>children()</p></div>
}
