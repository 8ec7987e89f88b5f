import test_tabs { css, open_tab }

with test_tabs

test "the room has eight numbered tables, and five dishes on the pass" {
  tab = open_tab("/")
  expect tab.texts(css(".table-number")) == ["1", "2", "3", "4", "5", "6", "7", "8"]
  expect tab.texts(css(".caption")) == ["Mustard", "Bread", "Cake", "Wine", "Soup"]
}

test "each of Tuesday's nine diners either looks about or holds up a menu" {
  tab = open_tab("/")
  expect tab.count(css(".diner")) == 9
  expect tab.count(css(".view")) + tab.count(css(".menu")) == 9
  expect tab.count(css(".diner[data-guest=poet] .menu")) == 0
  expect tab.count(css(".view[data-guest=poet]")) == 1
}

test "turning the sound off is remembered" {
  tab = open_tab("/")
  tab.click("Turn sound off")
  tab.reload()
  tab.click("Turn sound on")
  expect tab.is_visible("Turn sound off")
}

test "clicking and typing at random never breaks the page" {
  set_time_limit(3m)
  tab = open_tab("/")
  tab.set_frame_rate(5)
  tab.run_random_steps(40)
  expect tab.count(css(".room")) == 1
}
