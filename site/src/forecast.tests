import ./geometry { point }
import ./helpers { diner_of, pass, walk_to }
import ./room

fn route_through(shift: Shift, pointers: [Point]) -> Route {
  var route = Route(shift.waiter.position())
  for pointer in pointers { route.extend_to(pointer) }
  route
}

test "those who are forecast to ask are just those who do" {
  var shift = Shift(:saturday)
  route = route_through(shift, [point(465.0, 240.0), point(700.0, 400.0), room.supper_seat])
  omens = forecast(shift, route).omens
  shift.follow(route)
  while shift.waiter.is_walking() { shift.pass_tick() }
  expect 0 < shift.waiting().size < shift.diners.size
  for diner in shift.diners {
    is_forecast = omens.any(omen => omen.event is :asked(seat, _) and seat == diner.seat)
    expect is_forecast == (diner.request is not none)
  }
}

test "a forecast tells of picking up and serving, in order" {
  var shift = Shift(:tuesday)
  walk_to(edit shift, point(465.0, 320.0))
  while not diner_of(shift, :colonel).wants(:mustard) { shift.pass_tick() }
  route = route_through(shift, [room.station(:mustard), room.table_center(4)])
  omens = forecast(shift, route).omens
  fetched = omens.find_where(omen => omen.event == :picked_up(:mustard)) else panic("not fetched")
  served = omens.find_where(omen => omen.event is :served(seat, _) and seat.guest == :colonel)
    else panic("not served")
  expect fetched < served and room.is_at_table(omens[served].at, 4)
}

test "a path behind the screen is never exposed" {
  var shift = Shift(:saturday)
  expect not forecast(shift, route_through(shift, [room.supper_seat])).exposed.is_empty()
  walk_to(edit shift, room.supper_seat)
  pass(edit shift, 1000)
  found = forecast(shift, route_through(shift, [point(925.0, 270.0)]))
  expect found.exposed.is_empty() and found.omens.map(omen => omen.event) == [:lost_bite]
}

test "the view of someone who has already asked isn't marked as exposed" {
  var shift = Shift(:tuesday), harmless_looks = 0
  walk_to(edit shift, point(465.0, 320.0))
  while not shift.is_over() {
    shift.pass_tick()
    watchers = shift.diners.filter(diner => diner.sees_waiter)
    if not watchers.is_empty() and watchers.all(diner => diner.request is not none) {
      harmless_looks += 1
      expect not shift.is_exposed()
    }
  }

  expect harmless_looks > 0
}

test "someone who's anxious is forecast to be calmed, and is" {
  var shift = Shift(:tuesday)
  walk_to(edit shift, room.supper_seat)
  while diner_of(shift, :colonel).mood() != :anxious { shift.pass_tick() }
  route = route_through(shift, [point(465.0, 400.0), point(465.0, 240.0), point(300.0, 240.0)])
  omens = forecast(shift, route).omens
  shift.follow(route)
  while shift.waiter.is_walking() {
    expect diner_of(shift, :colonel).mood() != :fretting
    shift.pass_tick()
  }

  expect omens.count(omen => omen.event is :reassured(seat) and seat.guest == :colonel) == 1
  expect diner_of(shift, :colonel).mood() == :calm
}
