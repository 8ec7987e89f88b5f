import test_tabs { css, open_tab, wait }
import ./page_helpers { is_waiter_at, open_game, press_keys, summary }
import ./room

with test_tabs

test "the room has eight numbered tables, and five dishes on the sideboard" {
  tab = open_tab("/")
  expect tab.texts(css(".table-number")) == ["1", "2", "3", "4", "5", "6", "7", "8"]
  expect tab.texts(css(".caption")) == ["Mustard", "Bread", "Cake", "Wine", "Soup"]
}

test "the example in README.md shows what it says" {
  tab = open_game(has_sound: true)
  press_keys(tab, "d e")
  expect summary(tab) == "4.96 seconds ahead: 1 new request, 0 bites, tips unchanged."
  expect tab.count(css("[data-guest=captain] .request [data-item=bread]")) == 1
  expect tab.name_of(css(".asks")).starts_with("Captain Roe asks for bread")
  tab.press("backspace")
  press_keys(tab, "z e")
  expect tab.count(css(".request")) == 0
  expect summary(tab) == "5.46 seconds ahead: 0 new requests, 0 bites, tips unchanged."
  tab.press("d")
  wait(8s)
  expect is_waiter_at(tab, room.supper_seat) and tab.is_visible("1 of 12 bites")
  expect tab.texts(css(".tally dd")) == ["0 of 3"]
}

test "clicking and typing at random never breaks the page" {
  set_time_limit(3m)
  tab = open_game(has_sound: true)
  tab.run_random_steps(40)
  expect tab.count(css(".room")) == 1
}
