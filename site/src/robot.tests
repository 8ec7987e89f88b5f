// Two players. The plain one only ever clicks, and never plans round anyone's view.
import ./geometry { Point }
import ./helpers { carry_out, head_for, pass }
import ./items { Item }
import ./nights { Night }
import ./room
import ./shift { Shift }
import ./supper { bite_count }

// The robot makes up its mind this often, in milliseconds.
const reaction_time = 400

pub fn play(night: Night, bites_at_once: Int) -> Shift {
  var shift = Shift(night)
  while not shift.is_over() {
    shift.set_down_spares()
    if errand(shift) is some(place) {
      head_for(edit shift, place)
      pass(edit shift, reaction_time)
    } else {
      eat(edit shift, bites_at_once)
    }
  }

  shift
}

fn errand(shift: Shift) -> Point? {
  dish = nearest(shift, dishes_to_fetch(shift))
  if dish is not none and shift.waiter.position().x < 200.0 { return dish }
  if nearest(shift, tables_to_serve(shift)) is some(place) { return place }
  is_urgent =
    shift.diners.any(diner => 6000 < (diner.request?.time_left(shift.now) else 0) < 20_000)
  if dish is not none and (is_urgent or shift.supper.is_finished()) { return dish }
  bites_left = bite_count - shift.supper.bites
  if bites_left > 0 and shift.time_left() < bites_left * 3200 + 5000 { return none }
  nearest(shift, places_to_be_seen(shift))
}

fn nearest(shift: Shift, places: [Point]) -> Point? {
  places.min_by(place => place.distance_to(shift.waiter.position()).to_int_clamped())
}

fn dishes_to_fetch(shift: Shift) -> List<Point> {
  wanted = Item.all.filter(item => shift.shortfall(item) > 0 and shift.load.has_room_for(item))
  wanted.map(item => room.station(item))
}

fn tables_to_serve(shift: Shift) -> List<Point> {
  ready = shift.diners.filter(
    diner => diner.request is some(request) and shift.load.count(request.item) > 0
  )
  ready.map(diner => room.table_center(diner.seat.table_number))
}

fn places_to_be_seen(shift: Shift) -> List<Point> {
  worried = shift.diners.filter(
    diner => diner.anxiety() > 0.8 and not diner.seat.is_reading(shift.now + 1000)
  )
  worried.map(diner => diner.seat.eye().moved(diner.seat.facing(shift.now + 500), 135.0))
}

fn eat(edit shift: Shift, bites: Int) {
  head_for(edit shift, room.supper_table)
  goal = min(shift.supper.bites + bites, bite_count)
  pass(edit shift, reaction_time)
  while shift.supper.bites < goal and shift.load.has_free_hand() and not shift.is_over() {
    shift.pass_tick()
  }
}

// Plans that win each night's ribbon, by the keys alone. Each is begun as the one before it ends,
// and after the last the waiter stands until closing. They were found by a search.
pub table sneaking_plans(night: Night) -> List<Text> {
  :tuesday   => ["z e z*45 4 5 w zz", "7 z*5 e z*14 m z*4 8"]
  :wednesday => ["c 4 e z*31 2 w zz", "5 c z e z*26", "w b 5 z 4 z*6 c z*3 e z*3 2"]
  :thursday  => [
    "6 e z*31 w z",
    "4 5 m 7 e z*21",
    "7 z w z 5 2 z*6",
    "m z*3 e w z 8 zz",
    "4 e z*16 7 z 2 z w",
    "z*44 3",
  ]
  :friday    => [
    "z*3 w z e z*26 w zz s 6 3 z*3",
    "e z*20 5 4 1 z",
    "b zz e z*12 4 w 6 zz",
    "b z*4 e m z*6",
    "5 m z*5 e",
  ]
  :saturday  => [
    "6 e z*17 8 z*3 m zz",
    "3 z e z*19 w b z",
    "5 z s 4 zz e z*7",
    "5 e z*19 8 1 b 7 zz",
    "3 e zz w zz s 2 7 z",
    "c z e zz 3 zz 8 z",
    "w z*4 e",
  ]
}

pub fn sneak(night: Night) -> Shift {
  var shift = Shift(night)
  for keys in sneaking_plans(night) { carry_out(edit shift, keys) }
  pass(edit shift, shift.time_left())
  shift
}

// The tips and the bites, and then the sums of the diners' requests, servings, worry and quiet
// times.
fn totals(shift: Shift) -> List<Int> {
  [
    shift.tips(),
    shift.supper.bites,
    shift.requests(),
    shift.diners.sum(diner => diner.served),
    shift.diners.sum(diner => diner.worry),
    shift.diners.sum(diner => diner.quiet_until),
  ]
}

// These were recorded before there were offers, for the plain player and then the sneaking one.
table recorded(night: Night) -> (List<Int>, List<Int>) {
  :tuesday   => ([1430, 12, 11, 8, 97_260, 469_380], [1298, 12, 2, 1, 286_260, 49_380])
  :wednesday => ([2078, 12, 22, 21, 131_860, 1_060_960], [1319, 12, 1, 1, 414_680, 69_260])
  :thursday  => ([1897, 12, 20, 19, 192_400, 1_028_140], [2006, 12, 5, 5, 344_680, 216_380])
  :friday    => ([2125, 12, 24, 23, 169_240, 1_322_100], [1974, 12, 6, 5, 537_420, 390_900])
  :saturday  => ([2716, 12, 37, 33, 235_100, 1_817_660], [2849, 12, 8, 8, 585_740, 571_640])
}

test "a night without an offer ends just as it always did" {
  set_time_limit(2m)
  for night in Night.all {
    expect (totals(play(night, 3)), totals(sneak(night))) == recorded(night)
  }
}
