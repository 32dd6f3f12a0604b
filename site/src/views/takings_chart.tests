import test_tabs { BrowserTab, css, wait }
import ../driving { open_game }
import ../rules/good_game

with test_tabs

test "the key names the performer who has each color of dot" {
  circus = good_game.after_nights(26)
  tab = open_game(circus)
  tab.click("Box office")
  expect tab.texts(css(".absent-key")) == ["Mabel", "Bruno", "Pip", "Odile", "Kofi", "Suki"]
  for who in Performer.all {
    expect tab.texts(css(".absent-key.{who.name}")) == [who.label]
    expect tab.count(css(".night circle.{who.name}"))
      == circus.nights().count(night => night.absent.has(who))
  }
}

// Whether the last bar is in the part of the chart that shows, clear of the axis.
fn shows_the_latest_night(tab: BrowserTab) -> Bool {
  window = tab.bounding_box(css(".scroller"))
  axis = tab.bounding_box(css(".amounts"))
  bar = tab.bounding_box(css(".night:last-of-type"))
  axis.x == window.x
    and bar.x >= axis.x + axis.width
    and bar.x + bar.width <= window.x + window.width
}

test "on a phone, the chart opens on the latest night, and the page stays where it was" {
  set_time_limit(120s)
  tab = open_game(good_game.after_nights(each(1, 12, 13, 26, 30)))
  tab.resize(each(320, 390), 400)
  tab.click("Box office")
  expect shows_the_latest_night(tab) and tab.bounding_box(css(".masthead")).y == 0.0
}

test "a chart that's open moves on to a new night, and can be scrolled back to the first" {
  tab = open_game(good_game.after_nights(18))
  tab.resize(360, 740)
  tab.click("Box office")
  tab.click("Skip to the takings")
  tab.press("escape")
  expect tab.count(css(".night")) == 19 and shows_the_latest_night(tab)
  tab.scroll_by(css(".scroller"), -1000.0, 0.0)
  wait(1s)
  expect tab.bounding_box(css(".drawing")).x == tab.bounding_box(css(".scroller")).x
  expect not shows_the_latest_night(tab)
}
