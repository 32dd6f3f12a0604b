import test_tabs { css }
import ../driving { open_game }
import ../rules/good_game

with test_tabs

test "the key names the performer who has each color of dot" {
  circus = good_game.after_nights(26)
  tab = open_game(circus)
  tab.click("Box office")
  expect tab.texts(css(".absent-key")) == ["Mabel", "Bruno", "Pip", "Odile", "Kofi", "Suki"]
  for who in Performer.all {
    expect tab.texts(css(".absent-key.{who.name}")) == [who.label]
    expect tab.count(css(".night circle.{who.name}"))
      == circus.nights().count(night => night.absent.has(who))
  }
}
