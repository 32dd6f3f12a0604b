import test_tabs { css }
import ../driving { open_game }
import ../rules/good_game

with test_tabs

test "a tired company's risks allow for no more than two falling ill" {
  // Tomorrow's strains are 4, 50, 4, 52, 52 and 48.
  tab = open_game(good_game.after_nights(22))
  expect tab.texts(css(".risk")) == [3, 40, 3, 41, 41, 38].map(it => "{it}% risk tomorrow")
}
