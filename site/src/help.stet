// The rules of the game, which are also what's shown while it's paused.
import fields
import extra/data_table
import widgets/dialog
import ./clock
import ./game
import ./keys { KeyList }
import ./nights { Night }

pub view Help() {
  live is_playing = game.phase == :playing
  live title = if @is_playing { "Paused" } else { "How to play" }

  <dialog.Dialog
    class="help"
    aria-label={@title}
    on.close={clock.resume()}
    on.keydown={keys.press_while_paused(event)}
  >
    <header>
      <p class="title">{@title}</p>
      if @is_playing {
        <button on.click={game.set_up(game.shift.night)}>"Start over"</button>
      }
      <button class="primary" autofocus on.click={clock.resume()}>
        if @is_playing { "Carry on" } else { "Got it" }
      </button>
    </header>
    <Rules night={game.shift.night}/>
    <details>
      <summary>"Who’s in tonight"</summary>
      <Bookings night={game.shift.night}/>
    </details>
    <details>
      <summary>"Keys"</summary>
      <p>
        "The arrow keys walk. After D, they and the keys below add to a plan, until D walks it or Escape cancels it."
      </p>
      <KeyList/>
    </details>
  </dialog.Dialog>
}

view Rules(night: Night) {
  <div class="rules">
    <Rule title="Walking">
      "Draw a path, or press where you want to go. Press yourself to stop. Time stands still while you draw, and marks on the path show what would happen along it."
    </Rule>
    <Rule title="Planning">
      "Plan stops the clock. Each press or drag adds to the plan, and the room turns blue to show the moment when it ends. Go walks it, Undo takes back the last piece, and Cancel drops it."
    </Rule>
    <Rule title="Waiting">
      "In a plan, Wait adds half a second of standing, up to 30 seconds in all. Hold it to add more. Wait for a head to turn or a menu to rise, or to take a spare or a bite. A new order drops the rest of the plan."
    </Rule>
    <Rule title="Anything else?">
      "Beside a table, stand for half a second and ask. Its diners order at once, whichever way they’re looking, unless a menu hides you or their gaze is pale. In a plan, it counts as a wait."
    </Rule>
    <Rule title="Marks">
      "Red is where they’d see you. ! is a request, ✓ a serving, ♥ someone calmed and ✕ someone giving up. A fork counts bites, and is struck out where one is lost. White is a wait. A speech bubble is “Anything else?”, and is struck out for “No, thank you”."
    </Rule>
    <Rule title="Being seen">
      "Stay in a golden gaze for about half a second, and its owner asks for something. Pillars, the screen and raised menus block the view. A pale, dashed gaze is harmless for now."
    </Rule>
    <Rule title="Not being seen">
      "Diners who go without a sight of you grow anxious (?), and then fret (?!), which costs 10p a second. A glimpse calms them."
    </Rule>
    <Rule title="Serving">
      "Go by a dish to pick up what’s wanted, and by the table to serve it, for 10p to 29p. After 30 seconds they give up, which costs £1. Stop at a dish to take a spare."
    </Rule>
    <Rule title="Carrying">
      "The tray holds three small things. Wine and soup each need a hand. Press anything under Hands or Tray to set it down."
    </Rule>
    <Rule title="Eating">
      "Stand by your plate with a hand free. A bite takes two seconds, or over three once it’s cold, and starts over if you move."
    </Rule>
    <Rule title="The ribbon">
      "For the Unnoticed ribbon, clear your plate and reach the first goal for tips in one try, with at most {night.request_limit} requests tonight. Every request counts, whether it’s served, given up or still waiting."
    </Rule>
  </div>
}

view Rule(title: Str, children: view()) {
  <div><h2>{title}</h2><p>children()</p></div>
}

data Booking { name: Text, table_number: Int, favorite: Text }
Booking is fields.Fields

view Bookings(night: Night) {
  live bookings = night.seats().map(seat => Booking {
    name: seat.guest.title,
    table_number: seat.table_number,
    favorite: seat.guest.favorite.name,
  })

  live columns = [
    data_table.column("name", "Diner", width: 116),
    data_table.column("favorite", "Fond of", width: 100),
    data_table.column("table_number", "Table", width: 76, numeric: true),
  ]
  live table = data_table.table(@bookings, booking => booking.name, @columns, is_paged: false)

  <data_table.Table table={@table} label="Tonight’s diners" cards={false}/>
}
