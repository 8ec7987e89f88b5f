import test_tabs { BrowserTab, css, wait }
import ./forecast { forecast }
import ./geometry { point }
import ./helpers { pick_key, route_by, route_through }
import ./nights { Night }
import ./page_helpers { every_tick, open_game, press_keys }

fn expect_readable(night: Night, route: Route) {
  found = forecast(Shift(night), route)
  marks = marks_for(route, found.omens, found.ending)
  told = marks.sum(mark => if mark.meaning is :omen(_, _, count) { count } else { 0 })
  expect told == found.omens.size
  for i, mark in marks {
    expect room.within_walls(mark.center) == mark.center
    expect mark.center.distance_to(route.end()) >= mark.radius() + 25.0
    expect mark.center.distance_to(room.supper_label) >= mark.radius() + 28.0
    for number in 1..=room.table_count {
      expect mark.center.distance_to(room.table_center(number)) >= mark.radius() + 10.0
    }

    for other in marks[..i] {
      expect mark.center.distance_to(other.center) >= mark.radius() + other.radius()
    }
  }
}

test "every omen has a mark, and none hides another, the ghost or a label" (
  night: Night,
  stops: [u8; 4],
) {
  set_time_limit(2m)
  keys = stops.map(stop => "{pick_key(stop)}{"z".repeat(stop % 16)}{"a".repeat(stop % 3)}").join("")
  expect_readable(night, route_by(Shift(night), keys))
}

test "sixty waits a step apart, in the middle of a full house, can all be read" {
  var route = route_through(room.kitchen_door, [point(445.0, 240.0)])
  for i in 0..60 {
    expect route.add_wait()
    route.extend_toward(F64(i) * 90.0)
  }

  expect route.stops().size == 60
  expect_readable(:saturday, route)
}

test "each of sixty offers at one table has a mark that can be read" {
  shift = Shift(:saturday)
  route = route_by(shift, "4 a*60")
  expect marks_for(route, [], shift).count(mark => mark.meaning == :offer) == 60
  expect_readable(:saturday, route)
}

test "a mark with room round it is drawn on the path" {
  shift = Shift(:tuesday)
  route = route_by(shift, "e")
  found = forecast(shift, route)
  [mark] = marks_for(route, found.omens, found.ending)[..] else panic("there isn't just one mark")
  expect mark.center == mark.at
}

fn waits(tab: BrowserTab) -> List<Text> { tab.texts(css(".waits text")) }

test "waits in a row are one mark, beside the mark of a request that's made during them"
    with test_tabs {
  tab = open_game()
  press_keys(tab, "d 4")
  expect tab.count(css(".mark, .exposed-wait")) == 0
  press_keys(tab, "zzzzzz")
  expect waits(tab) == ["3s"] and tab.count(css(".exposed-wait")) == 1
  expect tab.name_of(css(".asks")) == "Colonel Pym asks for mustard, 2.72 seconds ahead"
  expect not tab.bounding_box(css(".asks")).overlaps(tab.bounding_box(css(".waits text")))
}

test "a bite and a lost bite each have a mark" with test_tabs {
  tab = open_game()
  press_keys(tab, "d e zzzz 8")
  expect tab.count(css(".loses")) == 1 and tab.count(css(".eats")) == 0
  tab.press("backspace")
  press_keys(tab, "z 8")
  expect tab.name_of(css(".eats")) == "You’ve eaten 1 bite, 7.02 seconds ahead"
  expect tab.name_of(css(".loses")) == "You lose a bite, 7.48 seconds ahead"
}

test "a whole supper is one mark with its count, and a withdrawal has another" with test_tabs {
  set_time_limit(2m)
  tab = open_game()
  press_keys(tab, "d e z*61")
  expect waits(tab) == ["30s"] and tab.texts(css(".eats text")) == ["12"]
  expect tab.name_of(css(".withdraws")).starts_with("Captain Roe gives up")
  tab.press("backspace")
  expect waits(tab) == ["29.5s"]
}

test "after Go the wait that's under way counts down, and a new order drops every wait"
    with test_tabs {
  tab = open_game(frame_rate: every_tick)
  press_keys(tab, "d zzzz s zzz m z d")
  wait(700ms)
  expect waits(tab) == ["1.3s", "1.5s", "0.5s"]
  wait(2200ms)
  expect waits(tab) == ["1.1s", "0.5s"]
  tab.press("e")
  expect waits(tab).is_empty()
}

test "a wait's mark is no bigger than a diner, and has room for its time" with test_tabs {
  set_time_limit(2m)
  tab = open_game()
  press_keys(tab, "d z 1 z*21")
  diner = tab.bounding_box(css(".diner[data-guest=colonel]"))
  expect waits(tab) == ["0.5s", "10.5s"]
  times = tab.bounding_boxes(css(".waits text"))
  for i, mark in tab.bounding_boxes(css(".waits circle")) {
    expect max(mark.width, mark.height) <= min(diner.width, diner.height)
    expect times[i].width <= mark.width
  }
}

test "no mark covers the word Supper, whichever way the room is turned" with test_tabs {
  set_time_limit(3m)
  tab = open_game(window: (each(1280, 390), 800))
  for keys in ["d 1 e z*30", "z*30"] {
    press_keys(tab, keys)
    word = tab.bounding_box(css(".supper-label"))
    for mark in tab.bounding_boxes(css(".mark > circle")) {
      center = point(mark.x + mark.width / 2.0, mark.y + mark.height / 2.0)
      nearest = point(
        center.x.clamp(word.x, word.x + word.width),
        center.y.clamp(word.y, word.y + word.height),
      )
      expect center.distance_to(nearest) >= mark.width / 2.0
    }
  }
}
