import test_tabs { css, open_tab }
import ./diner { Diner, patience, tick }

with test_tabs

test "what a diner is fond of can be found out without a mouse" {
  tab = open_tab("/")
  tab.press("p")
  tab.press_in("Who’s in tonight", "enter")
  expect tab.texts(css("tbody tr", showing: "Mabel")) == ["Aunt Mabel mustard 3"]
}

test "the help tells all that hovering over the diners does, on every night" {
  set_time_limit(2m)
  night = Night.all[each(0..Night.all.size)]
  tab = open_tab("/")
  tab.click("{night.title}, 0 stars")
  titles = night.seats().map(seat => tab.name_of(css(".diner[data-guest={seat.guest.name}]")))
  tab.press("p")
  tab.click("Who’s in tonight")
  (names, dishes) =
    (tab.texts(css("tbody td:first-child")), tab.texts(css("tbody td:nth-child(2)")))
  expect List.filled_by(names.size, i => "{names[i]}, who is fond of {dishes[i]}") == titles
}

test "the list of diners fits a phone" {
  tab = open_tab("/")
  tab.resize(360, 780)
  tab.click("Saturday, 0 stars")
  tab.press("p")
  tab.click("Who’s in tonight")
  expect tab.bounding_box(css("table")).width <= tab.bounding_box(css(".rules")).width
  expect not tab.overflows_horizontally(css("td"))
}

// Someone who has just asked, at time 0.
fn asking() -> Diner {
  var diner = Diner(Night.tuesday.seats()[0])
  while diner.request is none { diner.pass_tick(0, true) }
  diner
}

fn thanks_after(delay: Int) -> Int {
  var diner = asking()
  diner.serve(delay)
  diner.tip - asking().tip
}

// The soonest that anyone is served is the tick after they ask.
test "the help promises just what serving can earn" {
  tab = open_tab("/")
  tab.press("p")
  expect tab.has_text(css(".rules"), "for {thanks_after(patience)}p to {thanks_after(tick)}p.")
}
