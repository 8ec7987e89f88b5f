import test_tabs { css, open_tab }
import ./page_helpers { open_game }

with test_tabs

test "the room has eight numbered tables, and five dishes on the sideboard" {
  tab = open_tab("/")
  expect tab.texts(css(".table-number")) == ["1", "2", "3", "4", "5", "6", "7", "8"]
  expect tab.texts(css(".caption")) == ["Mustard", "Bread", "Cake", "Wine", "Soup"]
}

test "clicking and typing at random never breaks the page" {
  set_time_limit(3m)
  tab = open_game(has_sound: true)
  tab.run_random_steps(40)
  expect tab.count(css(".room")) == 1
}
