import test_tabs { css, open_tab }
import ../driving { open_game, set_out, titles }
import ../rules/circus { Circus }

with test_tabs

test "moving an act changes the running order, and what the show is worth" {
  tab = open_tab("/")
  tab.click("The bill")
  expect tab.texts(css(".pricing dd")) == ["$5.52", "698", "$2,792.00"]
  expect tab.attribute(css(".entry.pies .vital"), "aria-label")
    == some("Can't do without Bruno and Pip")

  // Putting the hats after the cascade halves them, from 48 cents to 24.
  tab.press_in(css("li:has(.entry.hats) button"), "space")
  for _ in 0..5 { tab.press("up") }
  tab.press("space")
  expect tab.texts(css(".entry.hats .tag")) == ["Local taste ×1½", "Same skill again ×½"]
  expect tab.texts(css(".pricing dd"))[0] == "$5.28"
  tab.click("Big top")
  expect titles(tab)[..4]
    == ["Cartwheel Parade", "Three-Ball Cascade", "The Hat Thief", "The Iron Barbell"]
}

test "the bill is fixed on tour" {
  tab = open_game(Circus(1))
  set_out(tab)
  tab.click("The bill")
  expect tab.is_disabled("Ticket price") and tab.is_disabled("Charge $5.50")
  expect tab.count(css(".order .entry")) == 12 and tab.count(css(".order button")) == 0
}
