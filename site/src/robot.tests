// A plain player, who only ever clicks, and never plans round anyone's view.
import ./geometry { Point }
import ./helpers { head_for, pass }
import ./items { Item }
import ./nights { Night }
import ./room
import ./shift { Shift }
import ./supper { bite_count }

// The robot makes up its mind this often, in milliseconds.
const reaction_time = 400

pub fn play(night: Night, bites_at_once: Int) -> Shift {
  var shift = Shift(night)
  while not shift.is_over() {
    shift.set_down_spares()
    if errand(shift) is some(place) {
      head_for(edit shift, place)
      pass(edit shift, reaction_time)
    } else {
      eat(edit shift, bites_at_once)
    }
  }

  shift
}

fn errand(shift: Shift) -> Point? {
  dish = nearest(shift, dishes_to_fetch(shift))
  if dish is not none and shift.waiter.position().x < 200.0 { return dish }
  if nearest(shift, tables_to_serve(shift)) is some(place) { return place }
  is_urgent =
    shift.diners.any(diner => 6000 < (diner.request?.time_left(shift.now) else 0) < 20_000)
  if dish is not none and (is_urgent or shift.supper.is_finished()) { return dish }
  bites_left = bite_count - shift.supper.bites
  if bites_left > 0 and shift.time_left() < bites_left * 3200 + 5000 { return none }
  nearest(shift, places_to_be_seen(shift))
}

fn nearest(shift: Shift, places: [Point]) -> Point? {
  places.min_by(place => place.distance_to(shift.waiter.position()).to_int_clamped())
}

fn dishes_to_fetch(shift: Shift) -> List<Point> {
  wanted = Item.all.filter(item => shift.shortfall(item) > 0 and shift.load.has_room_for(item))
  wanted.map(item => room.station(item))
}

fn tables_to_serve(shift: Shift) -> List<Point> {
  ready = shift.diners.filter(
    diner => diner.request is some(request) and shift.load.count(request.item) > 0
  )
  ready.map(diner => room.table_center(diner.seat.table_number))
}

fn places_to_be_seen(shift: Shift) -> List<Point> {
  worried = shift.diners.filter(
    diner => diner.anxiety() > 0.8 and not diner.seat.is_reading(shift.now + 1000)
  )
  worried.map(diner => diner.seat.eye().moved(diner.seat.facing(shift.now + 500), 135.0))
}

fn eat(edit shift: Shift, bites: Int) {
  head_for(edit shift, room.supper_table)
  goal = min(shift.supper.bites + bites, bite_count)
  pass(edit shift, reaction_time)
  while shift.supper.bites < goal and shift.load.has_free_hand() and not shift.is_over() {
    shift.pass_tick()
  }
}
