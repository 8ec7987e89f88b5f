// What happened in a tick, for the page to show and play. It's found by comparing the shift before
// and after, so that the rules needn't know about it.
import ./diner { Diner }
import ./gaze { Seat }
import ./items { Item }
import ./room
import ./shift { Shift }

pub type Event =
  | picked_up(Item)
  | asked(Seat, Item)
  | served(Seat, Int)
  | withdrew(Seat)
  | reassured(Seat)
  | declined(room.TableNumber)
  | took_bite
  | lost_bite

// The diner whom it's about.
pub fn Event.seat(self) -> Seat? {
  match self {
    :asked(seat, _) | :served(seat, _) | :withdrew(seat) | :reassured(seat) => seat
    :picked_up(_) | :declined(_) | :took_bite | :lost_bite => none
  }
}

pub fn Event.table_number(self) -> Int? {
  if self is :declined(number) { number } else { (try @seat()).table_number }
}

// Runs one tick of the shift, and says what came of it.
pub fn pass_tick(edit shift: Shift) -> List<Event> {
  before = copy shift
  shift.pass_tick()
  var events = List<Event>()
  for item in Item.all {
    if shift.load.count(item) > before.load.count(item) { events.push(:picked_up(item)) }
  }

  for i, diner in shift.diners {
    if change_in(before.diners[i], diner) is some(event) { events.push(event) }
  }

  if before.waiter.is_ending_offer()
      and room.table_beside(shift.waiter.position()) is some(number) {
    has_asked = events.any(event => event is :asked(seat, _) and seat.table_number == number)
    if not has_asked { events.push(:declined(number)) }
  }

  if shift.supper.bites > before.supper.bites {
    events.push(:took_bite)
  } else if shift.supper.chewed < before.supper.chewed {
    events.push(:lost_bite)
  }

  events
}

fn change_in(before: Diner, after: Diner) -> Event? {
  if after.served > before.served { return :served(after.seat, after.tip - before.tip) }
  if after.withdrawn > before.withdrawn { return :withdrew(after.seat) }
  if before.request is none and after.request is some(request) {
    return :asked(after.seat, request.item)
  }

  if before.mood() != :calm and after.mood() == :calm { return :reassured(after.seat) }
  none
}
