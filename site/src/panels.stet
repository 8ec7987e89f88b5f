// What's shown beside the room during a shift.
import ./diner { Diner, Request }
import ./dishes { Dish }
import ./svg { Dial }
import ./game
import ./items { Item }
import ./load { hand_count, tray_slots }
import ./plate { Cutlery, Plate, Steam }
import ./supper { bite_count, warmth }
import ./words { heat }

pub view SupperPanel() {
  live shift = game.shift

  <section class="supper">
    <h2>"Your supper"</h2>
    <svg viewBox="-130 -106 260 212" aria-hidden="true">
      <Cutlery/>
      <Plate night={@shift.night} bites={@shift.supper.bites}/>
      <Dial radius={100.0} share={@shift.supper.progress(@shift.now)}/>
      if not @shift.supper.is_finished() { <Steam warmth={warmth(@shift.now)}/> }
    </svg>
    <p>
      <strong>"{@shift.supper.bites} of {bite_count} bites"</strong>
      if not @shift.supper.is_finished() { <small>{heat(warmth(@shift.now))}</small> }
    </p>
  </section>
}

pub view LoadPanel() {
  <section class="load">
    <div class="hands" role="group" aria-label="Hands">
      <h2>"Hands"</h2>
      for i in 0..hand_count { <Slot item={game.shift.load.hands.get(i)}/> }
    </div>
    <div class="tray" role="group" aria-label="Tray">
      <h2>"Tray"</h2>
      for i in 0..tray_slots { <Slot item={game.shift.load.tray.get(i)}/> }
    </div>
  </section>
}

view Slot(item: Item?) {
  if item is some(held) {
    <button
      class="slot plain"
      aria-label="Set down the {held.name}"
      data-tip="Set down the {held.name}"
      on.click={game.set_down(held)}
    >
      <svg viewBox="-18 -18 36 36" aria-hidden="true"><Dish item={held}/></svg>
    </button>
  } else {
    <span class="slot vacant"></span>
  }
}

pub view RequestPad() {
  live waiting = game.shift.waiting()

  <section class="pad">
    <h2>"Requests"</h2>
    if @waiting.is_empty() { <p>"Nobody has thought of anything. Keep it that way."</p> }
    <ol>
      for diner in @waiting key diner.seat.guest {
        if diner.request is some(request) { <RequestRow diner={diner} request={request}/> }
      }
    </ol>
  </section>
}

view RequestRow(diner: Diner, request: Request) {
  <li class.late={request.is_late(game.shift.now)}>
    <svg viewBox="-18 -18 36 36" aria-hidden="true"><Dish item={request.item}/></svg>
    <span>
      <b>{request.item.label}</b>
      <small>"{diner.seat.guest.title}, table {diner.seat.table_number}"</small>
    </span>
    <time>"{request.time_left(game.shift.now).ceil_div(1000)}s"</time>
  </li>
}
