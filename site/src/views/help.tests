import test_tabs { css, open_tab }
import ../driving { open_game }
import ../rules/circus { Circus }

with test_tabs

test "the help opens and closes" {
  tab = open_game(Circus(1))
  tab.click("How to play")
  expect tab.is_visible("Six performers, twelve acts") and tab.is_visible("In the box office")
  tab.click("On with the show")
  expect not tab.is_visible("Six performers, twelve acts")
}

test "the help explains light duty, and how to choose by the figures" {
  tab = open_tab("/")
  tab.click("How to play")
  expect tab.has_text(css(".help"), "Light duty is gentler, and cancels nothing. Two at most")
  expect tab.has_text(css(".help"), "Weigh the figures.")
    and not tab.has_text(css(".help"), "small towns")
}

test "the help says that people keep their usual parts" {
  tab = open_tab("/")
  tab.click("How to play")
  expect tab.has_text(css(".help"), "People keep their usual parts and the stand-ins take the rest")
}
