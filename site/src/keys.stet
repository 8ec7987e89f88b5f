// Playing from the keyboard.
import widgets/shortcuts { Command }
import ./arrows
import ./clock
import ./controls
import ./game
import ./geometry { Point, point }
import ./items { Item }
import ./room

type Shortcut =
  | fetch(Item)
  | visit(room.TableNumber)
  | eat
  | plan
  | wait
  | offer
  | undo
  | set_down_spares
  | pause

table key_for(item: Item) -> shortcuts.Keys {
  :mustard => "m"
  :bread   => "b"
  :cake    => "c"
  :wine    => "w"
  :soup    => "s"
}

const pause_command = Command { id: Shortcut.pause, label: "Pause", keys: "p" }

const commands: List<Command<Shortcut>> = [
  Command { id: Shortcut.eat, label: "Go and eat", keys: "e" },
  Command { id: Shortcut.plan, label: "Plan, or Go", keys: "d" },
  Command { id: Shortcut.wait, label: "Wait", keys: "z" },
  Command { id: Shortcut.offer, label: "Anything else?", keys: "a" },
  Command { id: Shortcut.undo, label: "Undo", keys: "backspace" },
  Command { id: Shortcut.set_down_spares, label: "Set down spares", keys: "x" },
  pause_command,
]
  + Item.all.map(item => Command {
    id: Shortcut.fetch(item),
    label: "Fetch {item.name}",
    keys: key_for(item),
  })
  + List.filled_by(room.table_count, i => Command {
    id: Shortcut.visit(i + 1),
    label: "Table {i + 1}",
    keys: "{i + 1}",
  })

var listener = shortcuts.Listener()

table direction_of(key: Str) -> Point? {
  "ArrowUp"    => point(0.0, -1.0)
  "ArrowDown"  => point(0.0, 1.0)
  "ArrowLeft"  => point(-1.0, 0.0)
  "ArrowRight" => point(1.0, 0.0)
  else         => none
}

pub fn press(event: KeyEvent) {
  if direction_of(event.key) is some(direction) and not (event.alt or event.ctrl or event.meta) {
    event.prevent_default()
    if not event.repeat { controls.apply(:hold_arrow(direction)) }
    controls.apply(:draw_by_arrows)
  } else if event.repeat and @listener.press(event, commands) == :wait {
    controls.apply(:prolong_wait)
  } else if event.repeat {
    ignore_repeat(event)
  } else if event.key == "Escape" {
    event.prevent_default()
    escape()
  } else if @listener.press(event, commands) is some(shortcut) {
    carry_out(shortcut)
  }
}

fn escape() {
  if controls.draft is :blank { clock.pause() } else { controls.apply(:cancel) }
}

pub fn press_while_paused(event: KeyEvent) {
  if event.repeat {
    ignore_repeat(event)
  } else if @listener.press(event, [pause_command]) is not none {
    clock.resume()
  }
}

// Any other key acts once when it's held. The browser would go on closing dialogs and pressing
// buttons.
fn ignore_repeat(event: KeyEvent) {
  if event.key is "Escape" | "Enter" { event.prevent_default() }
}

pub fn release(event: KeyEvent) {
  if direction_of(event.key) is some(direction) { arrows.let_go(direction) }
}

fn carry_out(shortcut: Shortcut) {
  match shortcut {
    :fetch(item) => controls.apply(:head_for(room.dish(item)))
    :visit(number) => controls.apply(:head_for(room.table_center(number)))
    :eat => controls.apply(:head_for(room.supper_seat))
    :plan => controls.apply(if controls.is_planning { :go } else { :open_plan })
    :wait => controls.apply(:add_wait)
    :offer => controls.apply(:offer)
    :undo => controls.apply(:undo)
    :set_down_spares => game.set_down_spares()
    :pause => clock.pause()
  }
}

pub view KeyList() {
  <shortcuts.Sheet commands={commands}/>
}
