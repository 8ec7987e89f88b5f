// Where a press or a drag leads.
import test_tabs { BoundingBox, BrowserTab, css, wait }
import ./helpers { head_for, pass, route_through, walk_to }
import ./nights { Night }
import ./page_helpers {
  click_at, every_tick, is_waiter_at, open_game, point_to, position_of, press_keys, summary, tap_at,
}
import ./plan { Plan }
import ./shift { table_for }

test "pointing at the supper, a table or the sideboard leads there" {
  expect route_through(room.kitchen_door, [room.supper_table]).end() == room.supper_seat
  for number in 1..=room.table_count {
    expect room.is_at_table(
      route_through(room.kitchen_door, [room.table_center(number)]).end(),
      number,
    )
  }

  for item in Item.all {
    expect route_through(room.kitchen_door, [room.station(item) + point(-60.0, 20.0)]).end()
      == room.station(item)
  }
}

type Delay = Int where 0 <= it <= 3000

test "pressing a dish fetches it, from wherever an earlier errand has got to" (
  earlier: Item,
  delay: Delay,
  item: Item,
) {
  var shift = table_for([], room.kitchen_door)
  head_for(edit shift, room.dish(earlier))
  pass(edit shift, delay)
  shift.set_down_spares()
  walk_to(edit shift, room.dish(item))
  pass(edit shift, 100)
  expect shift.load.hands + shift.load.tray == [item]
}

// Tuesday's Vicar, whose bubble is at (195, 86).
const vicar = Target.bubble(Night.tuesday.seats()[0])

fn dragged(from: Point, pointers: [Point], targets: [Target]) -> Route {
  var drag = Drag(Route(from))
  for pointer in pointers { drag.move_to(pointer, targets) }
  drag.route
}

test "a press anywhere on any night's bubble leads within reach, from afar or from just short" {
  set_time_limit(3m)
  seats = each(Night.all).seats()
  bubbles = seats.map(seat => Target.bubble(seat))
  for seat in seats {
    just_short = [-12.0, 0.0, 12.0].map(
      turn => room.table_center(seat.table_number).moved(seat.angle + turn, 94.5)
    )
    for from in [room.kitchen_door, room.supper_seat] + just_short.filter(room.is_free) {
      for angle in 0..360 by 30 {
        for radius in [12.0, 24.0] {
          end = dragged(from, [seat.behind_chair().moved(F64(angle), radius)], bubbles).end()
          expect room.is_at_table(end, seat.table_number) and room.is_free(end)
        }
      }
    }
  }
}

test "from wherever the waiter stands behind the screen, the word and the plate lead within reach" {
  set_time_limit(2m)
  targets = [Target.plate, Target.supper_word(each(false, true))]
  var pointers = List<Point>()
  for x in 930..=990 by 6 {
    for y in 290..=404 by 6 { pointers.push(point(F64(x), F64(y))) }
  }

  pointers.retain(pointer => targets.any(target => target.is_under(pointer)))
  expect pointers.size > 90
  for x in 896..=968 by 12 {
    for y in 250..=430 by 12 {
      from = point(F64(x), F64(y))
      if not room.is_free(from) { continue }
      for pointer in pointers {
        expect room.is_at_supper(dragged(from, [pointer], targets).end())
      }
    }
  }
}

test "the nook bends a drag and gives way to a grip, but the plate overrides a grip" {
  (beside, below) = (point(960.0, 368.0), point(958.0, 430.0))
  (in_nook, on_plate) = (point(960.0, 360.0), point(960.0, 345.0))
  expect dragged(below, [in_nook, below], [Target.plate]).points().has(room.supper_seat)
  expect dragged(beside, [in_nook], [Target.plate]) == Route(beside)
  expect dragged(beside, [on_plate], [Target.plate]).end() == room.supper_seat
  expect dragged(beside, [on_plate, below], [Target.plate]).points() == [beside, below]
}

test "a drag that leaves the seat by way of the word isn't drawn back to it" {
  pointers = [point(935.0, 372.0), point(955.0, 378.0), point(958.0, 430.0)]
  route = dragged(room.supper_seat, pointers, [Target.supper_word(false)])
  expect route.points() == [room.supper_seat].list() + pointers
}

type Across = Int where 150 <= it <= 240
type Down = Int where 40 <= it <= 130

test "a drag is changed by a bubble only if it ends on it, and would fall short" (
  places: [(Across, Down); 5],
) {
  pointers = places.map(((x, y)) => point(F64(x), F64(y)))
  plain = route_through(room.kitchen_door, pointers)
  route = dragged(room.kitchen_door, pointers, [vicar])
  if vicar.is_under(pointers[4]) and not room.is_at_table(plain.end(), 1) {
    expect room.is_at_table(route.end(), 1)
  } else {
    expect route == plain
  }
}

test "a press just off a bubble leads to the bare floor there" {
  spot = vicar.place() + point(-26.0, 0.0)
  expect dragged(room.kitchen_door, [spot], [vicar]).end() == spot
}

test "a drag that's taken off a bubble before it has drawn anything leaves nothing to undo" {
  var plan = Plan(room.kitchen_door)
  plan.add_place(point(170.0, 70.0))
  before = copy plan.route
  plan.drag_to(point(183.0, 77.0), targets: [vicar])
  expect plan.route.ends_at_table()
  plan.drag_to(point(165.0, 70.0), targets: [vicar])
  expect plan.route == before
  plan.undo()
  expect plan.route == Route(room.kitchen_door)
}

test "a click on the supper sends the waiter there" with test_tabs {
  tab = open_game(has_sound: true)
  click_at(tab, room.supper_table)
  expect tab.count(css(".path")) == 1
  wait(6s)
  expect is_waiter_at(tab, room.supper_seat) and tab.count(css(".path")) == 0
}

// This is the upper left of the Vicar's bubble on Tuesday, and is just out of his table's reach.
const bubble_corner = point(183.0, 77.0)

fn open_with_cake_for_the_vicar() -> BrowserTab {
  tab = open_game(frame_rate: every_tick)
  press_keys(tab, "d 1 a c z d")
  wait(5s)
  expect tab.count(css(".tray .dish")) == 1 and is_vicar_waiting(tab)
  tab
}

fn is_vicar_waiting(tab: BrowserTab) -> Bool { tab.count(css("[data-guest=vicar] .request")) == 1 }

test "a press on the upper left of the Vicar's bubble serves him" with test_tabs {
  set_time_limit(2m)
  tab = open_with_cake_for_the_vicar()
  click_at(tab, bubble_corner)
  wait(4s)
  expect not is_vicar_waiting(tab) and tab.count(css(".tray .dish")) == 0
}

test "in a plan, that press shows him served and the tips up" with test_tabs {
  tab = open_game()
  press_keys(tab, "d 1 a c z")
  expect is_vicar_waiting(tab)
  click_at(tab, bubble_corner)
  expect not is_vicar_waiting(tab) and summary(tab).contains("tips up")
}

test "with no bubble there, that press leads just to the spot" with test_tabs {
  set_time_limit(2m)
  tab = open_game()
  click_at(tab, bubble_corner)
  wait(4s)
  expect is_waiter_at(tab, bubble_corner)
  tab.press("a")
  expect tab.has_text(css(".advice"), "You must be beside a table")
}

test "a press on the bubble serves him from just short of his reach" with test_tabs {
  set_time_limit(2m)
  tab = open_with_cake_for_the_vicar()
  for (key, time) in [("up", 1120ms), ("right", 380ms)] {
    tab.key_down(key)
    wait(time)
    tab.key_up(key)
  }

  wait(200ms)
  expect position_of(tab, ".waiter").distance_to(bubble_corner) < 6.0 and is_vicar_waiting(tab)
  click_at(tab, each(bubble_corner, point(195.0, 86.0)))
  wait(400ms)
  expect not is_vicar_waiting(tab) and tab.count(css(".tray .dish")) == 0
}

// Where something is drawn, in the picture's own measure. On a phone that isn't the floor's.
fn drawn_box(tab: BrowserTab, selector: Str) -> BoundingBox {
  (box, picture) = (tab.bounding_box(css(selector)), tab.bounding_box(css(".room")))
  scale = room.width / max(picture.width, picture.height)
  BoundingBox {
    x: (box.x - picture.x) * scale,
    y: (box.y - picture.y) * scale,
    width: box.width * scale,
    height: box.height * scale,
  }
}

fn middle_of(box: BoundingBox) -> Point { point(box.x + box.width / 2.0, box.y + box.height / 2.0) }

type Gesture = press | shaky_press | press_from_nearby | drag

// Points at `aim` in an open plan, and gives where the plan then ends, before undoing it all.
// That's none if `thing` had gone already, as a bubble does when the way to `nearby` serves it.
fn try_in_plan(tab: BrowserTab, gesture: Gesture, thing: Str, aim: Point, nearby: Point) -> Point? {
  before = summary(tab)
  if gesture == :press_from_nearby { click_at(tab, nearby) }
  if gesture == :drag {
    point_to(tab, nearby)
    tab.pointer_down()
  }

  is_shown = tab.count(css(thing)) == 1
  point_to(tab, aim)
  if gesture != :drag { tab.pointer_down() }
  if gesture == :shaky_press { point_to(tab, aim + (aim - nearby) * 0.2) }
  tab.pointer_up()
  end = position_of(tab, ".ghost-waiter")
  for _ in 0..2 {
    if summary(tab) != before { tab.press("backspace") }
  }

  expect summary(tab) == before
  if is_shown { end } else { none }
}

test "however the rim of a bubble is pointed at, the path ends within reach of its table"
    with test_tabs {
  set_time_limit(4m)
  (night, bubbles, width) = each((Night.saturday, 11, 1280), (Night.tuesday, 5, 390))
  tab = open_game(window: (width, 800), is_still: true)
  tab.click("{night.title}, 0 stars")

  // The plan fetches some of what's asked for, so those bubbles go as soon as they're pressed.
  press_keys(tab, "d 1a 4a 7a 8a 5a 2a cz")
  seats = night.seats().filter(seat => tab.count(css(bubble_of(seat))) == 1)
  expect seats.size == bubbles
  var misses = List<(Text, Gesture)>()
  for i, seat in seats {
    box = drawn_box(tab, bubble_of(seat))
    eye = middle_of(drawn_box(tab, ".diner[data-guest={seat.guest.name}]"))
    for turn, gesture in Gesture.all {
      outward = eye.angle_to(middle_of(box)) + 30.0 * F64((i + turn) % 4) - 45.0
      aim = middle_of(box).moved(outward, box.width / 2.0 - 0.5)
      end = try_in_plan(tab, gesture, bubble_of(seat), aim, aim.moved(outward, 6.0)) else continue
      if not room.is_at_table(end, seat.table_number) { misses.push((seat.guest.name, gesture)) }
    }
  }

  expect misses == []
}

fn bubble_of(seat: Seat) -> Text { "[data-guest={seat.guest.name}] .request" }

// Where the middle of the word "Supper" is drawn, or else its first or its last letter.
fn supper_letter(tab: BrowserTab, share: F64) -> Point {
  box = drawn_box(tab, ".supper-label")
  point(box.x + box.width * share, middle_of(box).y)
}

test "after a press or a touch on the word Supper, the first bite ends at 7.02 seconds"
    with test_tabs {
  set_time_limit(3m)
  (width, share) = (each(1280, 390), each(0.5, 0.1, 0.9))
  tab = open_game(window: (width, 800), frame_rate: every_tick, is_still: true)
  letter = supper_letter(tab, share)
  if width == 390 { tap_at(tab, letter) } else { click_at(tab, letter) }
  wait(7s)
  expect tab.is_visible("0 of 12 bites")
  wait(20ms)
  expect tab.is_visible("1 of 12 bites")
}

test "in a plan, a press on the word Supper and five waits show one bite" with test_tabs {
  tab = open_game()
  tab.press("d")
  click_at(tab, supper_letter(tab, 0.5))
  press_keys(tab, "z*5")
  expect summary(tab).contains(" 1 bite,")
}

test "a waiter who's standing on the word Supper is sent to the seat by a press on it"
    with test_tabs {
  set_time_limit(2m)
  tab = open_game(frame_rate: every_tick)
  click_at(tab, point(956.0, 420.0))
  wait(6s)
  tab.key_down("up")
  wait(200ms)
  tab.key_up("up")
  wait(200ms)
  expect position_of(tab, ".waiter").distance_to(supper_letter(tab, 0.5)) < 6.0
  click_at(tab, supper_letter(tab, 0.5))
  wait(3s)
  expect is_waiter_at(tab, room.supper_seat) and tab.is_visible("1 of 12 bites")
}

test "however the word Supper or the plate is pointed at, the path ends at the seat"
    with test_tabs {
  set_time_limit(4m)
  tab = open_game(window: (each(1280, 390), 800), is_still: true)
  press_keys(tab, "d 5")
  (word, plate) = (drawn_box(tab, ".supper-label"), drawn_box(tab, ".bite"))
  var aims = List<(Point, Point)>()
  for x in [word.x, middle_of(word).x, word.x + word.width] {
    for y in [word.y, word.y + word.height] {
      aims.push((point(x, y), point(x, y).moved(middle_of(word).angle_to(point(x, y)), 8.0)))
    }
  }

  // From the nearby spot, the plate's rim is close enough to be taken for a press on the waiter.
  for angle in [0.0, 90.0, 180.0, 270.0] {
    nearby = middle_of(plate).moved(angle, 48.0)
    if max(nearby.x, nearby.y) < room.width {
      aims.push((middle_of(plate).moved(angle, 24.0), nearby))
    }
  }

  var misses = List<(Point, Gesture)>()
  for (aim, nearby) in aims {
    for gesture in Gesture.all {
      end = try_in_plan(tab, gesture, ".supper-label", aim, nearby)
      if end != room.supper_seat { misses.push((aim, gesture)) }
    }
  }

  expect misses == []
}

test "on a phone, a press on a dish's name fetches it even for a waiter who's standing there"
    with test_tabs {
  set_time_limit(2m)
  tab = open_game(window: (390, 800), is_still: true)
  tab.press("w")
  wait(2s)
  tab.press("x")
  name = drawn_box(tab, "[transform='translate(46.0 395.0)'] .caption")
  click_at(tab, point(middle_of(name).x, name.y + name.height * 0.8))
  wait(1s)
  expect tab.is_visible("Set down the wine")
}

type Press = key | plate | word

test "pressing E, the plate or the word Supper again doesn't disturb a bite" with test_tabs {
  set_time_limit(2m)
  press = each(Press.all)
  tab = open_game(frame_rate: every_tick)
  tab.press("e")
  wait(6s)
  match press {
    :key => tab.press("e")
    :plate => click_at(tab, room.supper_table)
    :word => click_at(tab, supper_letter(tab, 0.5))
  }

  wait(1s)
  expect tab.is_visible("0 of 12 bites")
  wait(20ms)
  expect tab.is_visible("1 of 12 bites")
}
