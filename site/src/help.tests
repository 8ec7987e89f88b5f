import test_tabs { css, open_tab }

with test_tabs

test "what a diner is fond of can be found out without a mouse" {
  tab = open_tab("/")
  tab.press("p")
  tab.press_in("Who’s in tonight", "enter")
  expect tab.texts(css("tbody tr", showing: "Mabel")) == ["Aunt Mabel 3 mustard"]
}
