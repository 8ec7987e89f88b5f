// Ways to play a shift without a page.
import ./diner { Diner }
import ./geometry { Point }
import ./guests { Guest }
import ./items { Item }
import ./plan { Plan }
import ./presses { lead_to }
import ./room
import ./route { Route }
import ./shift { Shift }
import ./ticks { tick }

// Generated places reach a little beyond the room, and a generated delay is in milliseconds.
pub type Across = Int where -50 <= it <= 1050
pub type Down = Int where -50 <= it <= 690
pub type Delay = Int where 0 <= it <= 40_000

pub fn route_through(start: Point, pointers: [Point]) -> Route {
  var route = Route(start)
  for pointer in pointers { lead_to(edit route, pointer) }
  route
}

pub fn head_for(edit shift: Shift, pointer: Point) {
  shift.follow(route_through(shift.waiter.position(), [pointer]))
}

pub fn walk_to(edit shift: Shift, pointer: Point) {
  head_for(edit shift, pointer)
  while shift.waiter.is_walking() and not shift.is_over() { shift.pass_tick() }
}

pub fn pass(edit shift: Shift, time: Int) {
  for _ in 0..time / tick { shift.pass_tick() }
}

pub fn diner_of(shift: Shift, guest: Guest) -> Diner {
  shift.diners.first_where(diner => diner.seat.guest == guest) else panic("they aren't booked")
}

// The diner, once they've seen the waiter for long enough to ask. They do so at time 0.
pub fn asking(take diner: Diner) -> Diner {
  while diner.request is none { diner.pass_tick(0, true) }
  diner
}

// Turns a generated number into the key of a table, a dish or the supper, or one of `others`.
pub fn pick_key(choice: u8, others: Str = "") -> Char {
  keys = "12345678mbcwse{others}"
  Char(keys[choice % keys.size])
}

// Where one of the keys that draw would lead.
pub fn place_for(key: Char) -> Point {
  if key == 'e' { return room.supper_seat }
  if "{key}".to_int() is some(number) { return room.table_center(number) }
  room.dish(Item.all.first_where(item => item.name.starts_with("{key}")) else panic("no such key"))
}

// Each character is a key, and "z*20" is z twenty times. Spaces are only for reading.
pub fn spelled_out(keys: Str) -> Text {
  var all = ""
  for word in keys.split(' ') {
    (key, times) = word.cut('*')
    all.add(key.repeat(times?.to_int() else 1))
  }

  all
}

// The route that these keys would plan, where z is a wait and a is an offer.
pub fn route_by(shift: Shift, keys: Str) -> Route {
  var plan = Plan(shift.waiter.position())
  for key in spelled_out(keys).chars {
    match key {
      'z' => plan.add_wait()
      'a' => plan.add_offer()
      else => plan.add_place(place_for(key))
    }
  }

  plan.route
}

pub fn finish_route(edit shift: Shift) {
  while not shift.waiter.route.ahead.is_empty() and not shift.is_over() { shift.pass_tick() }
}

pub fn carry_out(edit shift: Shift, keys: Str) {
  shift.follow(route_by(shift, keys))
  finish_route(edit shift)
}
