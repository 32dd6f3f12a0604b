import json
import test_tabs { css, open_tab }
import ./driving {
  canceled_titles, note, open_game, open_save, rows_of, set_out, standing, ticket, titles,
}
import ./rules/circus { Circus }
import ./rules/good_game
import ./rules/setups { all_fit, bruno_unwell }

with test_tabs

test "the first session in README.md goes as it says, whatever the luck" {
  tab = open_game(Circus(each(all_fit, bruno_unwell)))
  expect standing(tab)[0] == "$700.00"
  expect note(tab).starts_with("If Bruno needs a night off, we lose 4 acts.")

  tab.click("Night off for Bruno")
  expect canceled_titles(tab) == ["The Iron Barbell", "Custard Pies", "Tug of War", "Hand to Hand"]
  expect ticket(tab) == ["$4.00", "$1.69"]

  tab.click("Lessons")
  expect tab.texts(css(".mabel .strength .covers")) == ["Covers 3 acts"]
  tab.click("Teach Mabel strength for $150")
  expect standing(tab)[0] == "$550.00"

  tab.click("Big top")
  expect note(tab).ends_with("I've recast 3 acts, but have to cancel 1.")
  expect canceled_titles(tab) == ["Custard Pies"] and ticket(tab)[1] == "$0.28"

  set_out(tab)
  tab.click("Skip to the takings")
  tab.click("On to the next town")
  tab.click("Box office")
  expect rows_of(tab, ".ledger").map(row => row[1]) == ["Little Wading"]
  expect rows_of(tab, ".training").map(row => row[0]) == ["Mabel, 1st star in strength"]
}

test "a save that breaks the rules is refused, and the page says so" {
  tab = open_save(json.encode(Circus(1)).replace("cascade", "ring"))
  expect tab.is_visible("Your saved circus couldn't be read, so this is a new one.")
  expect titles(tab)[1] == "Three-Ball Cascade"
}

test "nothing that's clicked at random breaks the page" {
  set_time_limit(120s)
  open_game(Circus(bruno_unwell)).run_random_steps(150)
}

test "the first screen gives a goal, and says where the bill is thinnest" {
  tab = open_tab("/")
  expect tab.texts(css(".goal dd")) == ["$25,000"]
  expect note(tab).starts_with("If Bruno needs a night off, we lose 4 acts.")
}

test "every tooltip is on a button, or on a night of the chart" {
  // A keyboard can reach a button's unless it's disabled, and the ledger repeats a night's. What a
  // finger can get is checked by test/tooltips_by_touch.mjs.
  expected = "button, button[data-tip] *, .night"
  tab = open_game(good_game.after_nights(8))
  for screen in Screen.all {
    tab.click(screen.label)
    expect tab.count(css("[data-tip]")) > 0 and tab.count(css("[data-tip]:not({expected})")) == 0
  }
}
