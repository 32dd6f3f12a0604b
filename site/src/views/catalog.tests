import test_tabs { css, open_tab }
import ../driving { open_game, standing, tap_disabled_button, titles }
import ../rules/acts { Act, roles_of }
import ../rules/bill { Bill }
import ../rules/circus { Circus }
import ../rules/good_game
import ../rules/troupe { Performer }

with test_tabs

test "buying the clubs lets Club Passing take another act's place" {
  tab = open_tab("/")
  tab.click("New acts")
  tab.click(css(".passing button", text: "Buy the juggling clubs, $200"))
  expect standing(tab)[0] == "$500.00"
  tab.click("Put Club Passing on the bill")
  tab.click("Drop Three-Ball Cascade")
  expect tab.texts(css(".passing .billed")) == ["✓ On the bill"]
  expect tab.is_enabled("Put Three-Ball Cascade on the bill")
  tab.click("Big top")
  expect titles(tab)[..3] == ["Cartwheel Parade", "Club Passing", "The Iron Barbell"]
}

test "an act that can't be cast or afforded says so" {
  tab = open_tab("/")
  tab.click("New acts")
  expect tab.is_disabled("Put Human Pyramid on the bill")
  expect tab.texts(css(".pyramid .lack"))
    == ["It takes 2 people for Strength ★, and only Bruno could go on."]
  expect tab.is_disabled("Buy the giant steel ring, $6,500")
}

test "backing out of the choice leaves the bill alone" {
  tab = open_tab("/")
  before = titles(tab)
  tab.click("New acts")
  tab.click(css(".waltz button"))
  tab.click("Put Unicycle Waltz on the bill")
  tab.click("Keep the bill as it is")
  tab.click("Big top")
  expect titles(tab) == before
}

test "every act is drawn with a figure for each role" {
  tab = open_tab("/")
  for act in Bill().acts {
    tab.click(css(".poster button", showing: act.title))
    expect tab.count(css(".tent .figure")) == roles_of(act).size
  }

  tab.click("New acts")
  for act in Act.all.filter(act => not Bill().acts.has(act)) {
    expect tab.count(css(".offer.{act.name} .figure")) == roles_of(act).size
  }
}

test "an offer lists the act's draw, and what each of its roles needs" {
  tab = open_tab("/")
  tab.click("New acts")
  expect tab.texts(css(".offer.ring :is(.draw, .needs span)"))
    == ["Draw $3.40", "Strength ★★★", "Balance ★★★", "Tumbling ★★", "Aerial ★★"]
}

test "no offer draws one performer in two roles" {
  tab = open_game(good_game.after_nights(24))
  tab.click("New acts")
  expect tab.count(css(".offer.ring .figure:not(.nobody)")) == 4
  for act in Act.all {
    for who in Performer.all {
      expect tab.count(css(".offer.{act.name} .figure.{who.name}")) <= 1
    }
  }
}

test "a tap on an act or an apparatus that can't be had says why, and does nothing else" {
  (act, label, reason) = each(
    ("pyramid", "Put on the bill", "The company couldn't cast it."),
    ("cannon", "Buy the cannon, $4,500", "There isn't enough cash."),
  )
  tab = open_game(Circus(1), has_touch: true)
  tab.resize(390, 844)
  tab.tap("New acts")
  expect tab.texts(css(".offer.{act} button")) == [label]
  tap_disabled_button(tab, ".offer.{act}")
  expect tab.has_text(css(".toast"), reason) and tab.count(css("dialog")) == 0
  expect standing(tab)[0] == "$700.00" and tab.is_disabled("Undo")
}
