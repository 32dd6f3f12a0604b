import test_tabs { css, wait }
import ../driving {
  canceled_titles, in_the_ring, note, on_light_duty, open_game, recast_titles, saved, set_out,
  titles_with,
}
import ../rules/circus { Circus }
import ../rules/good_game
import ../rules/illness { unwell }
import ../rules/setups { all_fit }

with test_tabs

test "a tired company's risks allow for no more than two falling ill" {
  // Tomorrow's strains are 4, 50, 4, 52, 52 and 48.
  tab = open_game(good_game.after_nights(22))
  expect tab.texts(css(".risk")) == [3, 40, 3, 41, 41, 38].map(it => "{it}% risk tomorrow")
}

// Chance moves a count of this many mornings by about half a point, and rounding by as much again.
const mornings = 10_000
const tolerance = 2 * mornings / 100

test "whoever is resting, each risk is how often that person then wakes up unwell" {
  set_time_limit(120s)
  (night, resting) =
    each((0, Performer.mabel), (4, :odile), (10, :pip), (16, :mabel), (22, :kofi), (28, :suki))
  tab = open_game(good_game.after_nights(night))
  tab.click("Night off for {resting.label}")
  shown = tab.texts(css(".risk")).map(text => text.cut('%').0.to_int() else panic("not a risk"))
  tab.click("Skip to the takings")
  strains = saved(tab).strains
  fallen = List.filled_by(mornings, i => unwell(7, i, strains)).flat_map(it => it)
  for who in Performer.all {
    promised = shown[Int(who)] * mornings / 100
    expect (fallen.count(it => it.who == who) - promised).abs() < tolerance
  }
}

test "light duty shows on the card, the note, the poster and the ring, for one night" {
  tab = open_game(Circus(all_fit))
  set_out(tab)
  tab.click("Light duty for Kofi")
  expect on_light_duty(tab) == ["Kofi"] and tab.texts(css(".duty")) == ["On light duty"]
  expect note(tab) == "Kofi is on light duty. I've recast 3 acts, and the whole show goes on."
  expect titles_with(tab, :kofi) == ["Cartwheel Parade"] and canceled_titles(tab) == []
  expect recast_titles(tab) == ["Three-Ball Cascade", "The Hat Thief", "Spinning Plates"]
  expect in_the_ring(tab) == "Three-Ball Cascade, with Pip"
  expect tab.texts(css("figcaption em")) == ["in for Kofi"]
  tab.click("Raise the curtain")
  expect tab.is_disabled("Full duty for Kofi") and tab.is_disabled("Light duty for Pip")
  wait(20s)
  expect tab.texts(css(".receipt dl div")) == ["86 tickets at $4.00 $344.00", "Takings $344.00"]
  tab.press("escape")
  expect on_light_duty(tab) == [] and saved(tab).strains == [6, 14, 16, 12, 6, 10]
}

test "a third can't go on light duty until one of the two comes off it, on tour or in rehearsal" {
  is_on_tour = each(true, false)
  tab = open_game(Circus(all_fit))
  if is_on_tour { set_out(tab) }
  tab.click("Light duty for Mabel")
  expect tab.count(css(".refusal")) == 0
  tab.click("Light duty for Suki")
  expect titles_with(tab, :mabel) == ["The Rope Climb"]
    and titles_with(tab, :kofi).has("Tug of War")
  expect titles_with(tab, :suki) == ["Cartwheel Parade", "Hoop Diving"]
  expect tab.is_disabled("Light duty for Pip")
  expect tab.texts(css(".refusal")) == List.filled(4, Text("Two at most can be on light duty."))

  tab.click("Night off for Pip")
  if is_on_tour { tab.reload() }
  expect tab.is_disabled("Light duty for Pip") and tab.is_enabled("Call back Pip")
  expect on_light_duty(tab) == ["Mabel", "Suki"]
  expect note(tab).starts_with(
    if is_on_tour {
      "Pip is resting. Mabel and Suki are on light duty."
    } else {
      "Suppose we had to do without Pip. Suppose Mabel and Suki were on light duty."
    }
  )

  tab.click("Night off for Suki")
  tab.click("Light duty for Pip")
  if is_on_tour { tab.reload() }
  expect on_light_duty(tab) == ["Mabel", "Pip"] and tab.texts(css(".off header b")) == ["Suki"]
  tab.click("Call back Suki")
  tab.click("Full duty for Mabel")
  expect on_light_duty(tab) == ["Pip"] and tab.count(css(".off")) == 0
}

test "light duty can be rehearsed, which changes neither the fair price nor the tour" {
  tab = open_game(Circus(all_fit))
  tab.click("Light duty for Kofi")
  expect titles_with(tab, :kofi) == ["Cartwheel Parade"] and saved(tab) == Circus(all_fit)
  expect recast_titles(tab) == ["Three-Ball Cascade", "The Hat Thief", "Spinning Plates"]
  tab.click("Set out on tour")
  expect tab.has_text(css("dialog"), "the towns would think $5.52 fair")
  tab.click("Print the posters")
  expect on_light_duty(tab) == [] and recast_titles(tab) == []
}

test "somebody who's unwell can't be put on light duty" {
  tab = open_game(good_game.after_nights(26))
  expect tab.is_disabled("Light duty for Suki") and tab.is_enabled("Light duty for Bruno")
}
