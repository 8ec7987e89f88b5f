import test_tabs { css, open_tab, role }
import ./geometry { point }
import ./helpers { diner_of, walk_to }
import ./shift { Shift }

with test_tabs

test "choosing a night seats its diners, and shows its clock and goals" {
  tab = open_tab("/")
  tab.click("Saturday, 0 stars")
  expect tab.count(css(".diner")) == 18 and tab.texts(role(:timer)) == ["2:15"]

  // That's seventeen diners at £1.50, and the Critic at three times as much.
  expect tab.texts(css(".tips")) == ["£30.00"]
  expect tab.texts(css(".aims dd")) == ["£18 and £26"]
  expect tab.texts(css(".goals li"))
    == ["☆ Clear your plate", "☆ End with £18.00 in tips", "☆ Clear it and end with £26.00"]
}

test "each night's briefing and header give its own limit on requests" {
  tab = open_tab("/")
  for i, limit in [3, 4, 5, 6, 8] {
    tab.click("{Night.all[i].title}, 0 stars")
    expect tab.has_text(css(".ribbon"), "at most {limit} requests")
    expect tab.texts(css(".tally dd")) == ["0 of {limit}"]
  }
}

test "Wednesday's warning doesn't call a reader's neighbor blind, since they can still ask" {
  var shift = Shift(:wednesday)
  walk_to(edit shift, point(300.0, 240.0))
  while diner_of(shift, :professor).asked == 0 and not shift.is_over() { shift.pass_tick() }
  expect diner_of(shift, :professor).asked == 1
    and diner_of(shift, :poet).seat.is_reading(shift.now)
  tab = open_tab("/")
  tab.click("Wednesday, 0 stars")
  expect tab.has_text(
    css(".tonight"),
    "A raised menu blinds its reader, and hides what’s behind it.",
  )
}
