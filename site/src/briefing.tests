import test_tabs { BrowserTab, css, open_blank_tab, open_tab, role }
import ./geometry { point }
import ./helpers { diner_of, walk_to }
import ./page_helpers { open_game }
import ./shift { Shift }

with test_tabs

test "choosing a night seats its diners, and shows its clock and goals" {
  tab = open_tab("/")
  tab.click("Saturday, 0 stars")
  expect tab.count(css(".diner")) == 18 and tab.texts(role(:timer)) == ["2:15"]

  // That's seventeen diners at £1.50, and the Critic at three times as much.
  expect tab.texts(css(".tips")) == ["£30.00"]
  expect tab.texts(css(".aims dd")) == ["£18 and £26"]
  expect tab.texts(css(".goals li"))
    == ["☆ Clear your plate", "☆ End with £18.00 in tips", "☆ Clear it and end with £26.00"]
}

test "someone who comes back starts where they left off, with their stars" {
  tab = open_game(records: `{"outcomes":[{"night":"tuesday","tips":950,"bites":12}]}`)
  expect tab.texts(css(".week small")) == ["★★☆", "☆☆☆", "☆☆☆", "☆☆☆", "☆☆☆"]
  expect tab.texts(css("[aria-pressed=true]")) == ["Wed ☆☆☆"] and tab.count(css(".best")) == 0
  tab.click("Tuesday, 2 stars")
  expect tab.texts(css(".best")) == ["Your best: £9.50, and 12 of 12 bites"]
  expect tab.count(css(".met")) == 2
}

test "three stars from before there were ribbons are kept, with the ribbon still to win" {
  tab = open_game(records: `{"outcomes":[{"night":"tuesday","tips":1420,"bites":12}]}`)
  tab.click("Tuesday, 3 stars")
  expect tab.texts(css(".best")) == ["Your best: £14.20, and 12 of 12 bites"]
  expect tab.count(css(".met")) == 3 and tab.count(css(".rosette.filled")) == 0
  expect tab.is_visible(role(:img, "Ribbon to win:"))
}

test "each night's briefing and header give its own limit on requests" {
  tab = open_tab("/")
  for i, limit in [3, 4, 5, 6, 8] {
    tab.click("{Night.all[i].title}, 0 stars")
    expect tab.has_text(css(".ribbon"), "at most {limit} requests")
    expect tab.texts(css(".tally dd")) == ["0 of {limit}"]
  }
}

test "a ribbon shows on its own night, and doesn't change the night that's offered" {
  tab = open_tab("/")
  tab.store(:local, "ribbons", `{"nights":["tuesday"]}`)
  tab.reload()
  expect tab.attribute("Tuesday, 0 stars and the ribbon", "aria-pressed") == "true"
  expect tab.count(css(".week .filled")) == 1 and tab.is_visible(role(:img, "Ribbon won:"))
  tab.click("Friday, 0 stars")
  expect tab.is_visible(role(:img, "Ribbon to win:"))
}

test "damaged records don't stop the game" {
  tab = open_game(records: "\{nonsense")
  expect tab.texts(role(:timer)) == ["1:30"] and tab.is_visible("Tuesday, 0 stars")
}

test "Wednesday's warning doesn't call a reader's neighbor blind, since they can still ask" {
  var shift = Shift(:wednesday)
  walk_to(edit shift, point(300.0, 240.0))
  while diner_of(shift, :professor).asked == 0 and not shift.is_over() { shift.pass_tick() }
  expect diner_of(shift, :professor).asked == 1
    and diner_of(shift, :poet).seat.is_reading(shift.now)
  tab = open_tab("/")
  tab.click("Wednesday, 0 stars")
  expect tab.has_text(
    css(".tonight"),
    "A raised menu blinds its reader, and hides what’s behind it.",
  )
}
