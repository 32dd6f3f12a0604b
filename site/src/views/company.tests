import test_tabs { css }
import ../driving { open_game, saved }
import ../rules/absences { unwell }
import ../rules/good_game

with test_tabs

test "a tired company's risks allow for no more than two falling ill" {
  // Tomorrow's strains are 4, 50, 4, 52, 52 and 48.
  tab = open_game(good_game.after_nights(22))
  expect tab.texts(css(".risk")) == [3, 40, 3, 41, 41, 38].map(it => "{it}% risk tomorrow")
}

// Chance moves a count of this many mornings by about half a point, and rounding by as much again.
const mornings = 10_000
const tolerance = 2 * mornings / 100

test "whoever is resting, each risk is how often that person then wakes up unwell" {
  set_time_limit(120s)
  (night, resting) =
    each((0, Performer.mabel), (4, :odile), (10, :pip), (16, :mabel), (22, :kofi), (28, :suki))
  tab = open_game(good_game.after_nights(night))
  tab.click("Night off for {resting.label}")
  shown = tab.texts(css(".risk")).map(text => text.cut('%').0.to_int() else panic("not a risk"))
  tab.click("Skip to the takings")
  strains = saved(tab).strains
  fallen = List.filled_by(mornings, i => unwell(7, i, strains)).flat_map(it => it)
  for who in Performer.all {
    promised = shown[Int(who)] * mornings / 100
    expect (fallen.count(it => it.who == who) - promised).abs() < tolerance
  }
}
