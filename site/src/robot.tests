// Two players. The plain one only ever clicks, and never plans round anyone's view.
import ./geometry { Point }
import ./helpers { carry_out, head_for, pass }
import ./items { Item }
import ./nights { Night }
import ./room
import ./shift { Shift }
import ./supper { bite_count }

// The robot makes up its mind this often, in milliseconds.
const reaction_time = 400

pub fn play(night: Night, bites_at_once: Int) -> Shift {
  var shift = Shift(night)
  while not shift.is_over() {
    shift.set_down_spares()
    if errand(shift) is some(place) {
      head_for(edit shift, place)
      pass(edit shift, reaction_time)
    } else {
      eat(edit shift, bites_at_once)
    }
  }

  shift
}

fn errand(shift: Shift) -> Point? {
  dish = nearest(shift, dishes_to_fetch(shift))
  if dish is not none and shift.waiter.position().x < 200.0 { return dish }
  if nearest(shift, tables_to_serve(shift)) is some(place) { return place }
  is_urgent =
    shift.diners.any(diner => 6000 < (diner.request?.time_left(shift.now) else 0) < 20_000)
  if dish is not none and (is_urgent or shift.supper.is_finished()) { return dish }
  bites_left = bite_count - shift.supper.bites
  if bites_left > 0 and shift.time_left() < bites_left * 3200 + 5000 { return none }
  nearest(shift, places_to_be_seen(shift))
}

fn nearest(shift: Shift, places: [Point]) -> Point? {
  places.min_by(place => place.distance_to(shift.waiter.position()).to_int_clamped())
}

fn dishes_to_fetch(shift: Shift) -> List<Point> {
  wanted = Item.all.filter(item => shift.shortfall(item) > 0 and shift.load.has_room_for(item))
  wanted.map(item => room.station(item))
}

fn tables_to_serve(shift: Shift) -> List<Point> {
  ready = shift.diners.filter(
    diner => diner.request is some(request) and shift.load.count(request.item) > 0
  )
  ready.map(diner => room.table_center(diner.seat.table_number))
}

fn places_to_be_seen(shift: Shift) -> List<Point> {
  worried = shift.diners.filter(
    diner => diner.anxiety() > 0.8 and not diner.seat.is_reading(shift.now + 1000)
  )
  worried.map(diner => diner.seat.eye().moved(diner.seat.facing(shift.now + 500), 135.0))
}

fn eat(edit shift: Shift, bites: Int) {
  head_for(edit shift, room.supper_table)
  goal = min(shift.supper.bites + bites, bite_count)
  pass(edit shift, reaction_time)
  while shift.supper.bites < goal and shift.load.has_free_hand() and not shift.is_over() {
    shift.pass_tick()
  }
}

// Plans that win each night's ribbon, by the keys alone. Each is begun as the one before it ends,
// and after the last the waiter stands until closing. They were found by a search.
pub table sneaking_plans(night: Night) -> List<Text> {
  :tuesday   => ["z e z*45 4 5 w zz", "7 z*5 e z*14 m z*4 8"]
  :wednesday => ["c 4 e z*31 2 w zz", "5 c z e z*26", "w b 5 z 4 z*6 c z*3 e z*3 2"]
  :thursday  => [
    "6 e z*31 w z",
    "4 5 m 7 e z*21",
    "7 z w z 5 2 z*6",
    "m z*3 e w z 8 zz",
    "4 e z*16 7 z 2 z w",
    "z*44 3",
  ]
  :friday    => [
    "z*3 w z e z*26 w zz s 6 3 z*3",
    "e z*20 5 4 1 z",
    "b zz e z*12 4 w 6 zz",
    "b z*4 e m z*6",
    "5 m z*5 e",
  ]
  :saturday  => [
    "6 e z*17 8 z*3 m zz",
    "3 z e z*19 w b z",
    "5 z s 4 zz e z*7",
    "5 e z*19 8 1 b 7 zz",
    "3 e zz w zz s 2 7 z",
    "c z e zz 3 zz 8 z",
    "w z*4 e",
  ]
}

pub fn sneak(night: Night) -> Shift {
  var shift = Shift(night)
  for keys in sneaking_plans(night) { carry_out(edit shift, keys) }
  pass(edit shift, shift.time_left())
  shift
}
