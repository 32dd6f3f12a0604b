import test_tabs { css }
import ../driving { open_game }
import ../rules/circus { Circus }
import ../rules/good_game
import ../rules/payoff { payoffs }

with test_tabs

test "on a phone, a row has its name, verdict and profit, and unfolds to show the rest" {
  var circus = Circus(good_game.seed)
  circus.teach(:mabel, :strength)
  circus.teach(:mabel, :strength)
  circus.set_out()
  _ = circus.perform()
  tab = open_game(circus)
  tab.resize(each(360, 768), 740)
  tab.click("Box office")
  cells = css(".training tbody td")
  first = "Mabel, 1st star in strength Not paid off"
  second = "Mabel, 2nd star in strength Not paid off"
  expect tab.texts(cells) == [first, "−$23.04", second, "−$441.33"]
  tab.click(first)
  expect tab.texts(cells)
    == [first, "$150", "$2.88", "$124.08", "3", "−$23.04", "Not paid off", second, "−$441.33"]
  tab.press("enter")
  expect tab.texts(cells) == [first, "−$23.04", second, "−$441.33"]

  // The rows stop folding just where they stop being cards.
  expect tab.is_visible("Sort by")
  tab.resize(769, 740)
  expect not tab.is_visible("Sort by") and tab.texts(cells).size == 14
}

test "every one of a great many lessons has a short row" {
  set_time_limit(120s)
  circus = good_game.with_most_lessons()
  expect payoffs(circus).size == 52
  tab = open_game(circus)
  tab.resize(each(360, 1280), 740)
  tab.click("Box office")
  expect Set.of(tab.texts(css(".lesson"))).size == 52
  expect tab.bounding_box(css(".training tbody")).height <= 52.0 * 48.0
  expect not tab.overflows_horizontally(css(".training td"))
}
