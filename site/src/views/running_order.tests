import test_tabs { css, open_tab }
import ../driving { open_game, set_out, ticket, titles }
import ../rules/circus { Circus }
import ../rules/good_game

with test_tabs

test "moving an act changes the running order, and what the show is worth" {
  tab = open_tab("/")
  tab.click("The bill")
  expect tab.texts(css(".pricing dd")) == ["$5.52", "698", "$2,792.00"]
  expect tab.attribute(css(".entry.pies .vital"), "aria-label")
    == some("Can't do without Bruno and Pip")

  // Putting the hats after the cascade halves them, from 48 cents to 24.
  tab.press_in(css("li:has(.entry.hats) button"), "space")
  for _ in 0..5 { tab.press("up") }
  tab.press("space")
  expect tab.texts(css(".entry.hats .tag")) == ["Local taste ×1½", "Same skill again ×½"]
  expect tab.texts(css(".pricing dd"))[0] == "$5.28"
  tab.click("Big top")
  expect titles(tab)[..4]
    == ["Cartwheel Parade", "Three-Ball Cascade", "The Hat Thief", "The Iron Barbell"]
}

test "a new price is shared among the acts, and is one step to undo" {
  tab = open_tab("/")
  tab.click("The bill")
  tab.type("Ticket price", "780")
  tab.press("tab")
  expect tab.texts(css(".entry .share"))[..3] == ["$0.84", "$0.40", "$0.40"]
  expect tab.texts(css(".pricing dd")) == ["$5.52", "320", "$2,496.00"]
  tab.click("Undo")
  expect tab.texts(css("output")) == ["$4.00"] and tab.is_disabled("Undo")
  tab.click("Charge $5.50")

  // The fair price is at the top of the curve, and halfway from nothing to $11.
  expect tab.attribute(css(".pricing circle"), "cx") == some("144")
  expect Int(tab.attribute(css(".pricing circle"), "cy")?.to_int() else 99) <= 11
  tab.click("Big top")
  expect ticket(tab)[0] == "$5.50"
}

test "the bill is fixed on tour" {
  tab = open_game(Circus(1))
  set_out(tab)
  tab.click("The bill")
  expect tab.is_disabled("Ticket price") and tab.is_disabled("Charge $5.50")
  expect tab.count(css(".order .entry")) == 12 and tab.count(css(".order button")) == 0
}

test "in a later winter, the forecast goes by that region, the fame and the full company" {
  var circus = good_game.after_nights(11)
  _ = circus.perform()
  tab = open_game(circus)
  tab.click("Night off for Bruno")
  tab.click("The bill")
  expect tab.texts(css(".entry:has(.favorite) > b"))
    == ["Cartwheel Parade", "Hoop Diving", "The Catapult"]

  // The poster has 678, the taste for tumbling adds 175, and 21 roles have two-star performers.
  // At $8 and 23 points of fame, the six towns buy 149, 89, 224, 74, 149 and 314 tickets.
  expect tab.texts(css(".pricing dd")) == ["$10.21", "999", "$7,992.00"]
}
