import json
import test_tabs { css, open_tab }
import ./driving { note, open_game, open_save, titles }
import ./rules/circus { Circus }
import ./rules/good_game
import ./rules/setups { bruno_unwell }

with test_tabs

test "a save that breaks the rules is refused, and the page says so" {
  tab = open_save(json.encode(Circus(1)).replace("cascade", "ring"))
  expect tab.is_visible("Your saved circus couldn't be read, so this is a new one.")
  expect titles(tab)[1] == "Three-Ball Cascade"
}

test "every screen fits a phone" {
  var circus = Circus(bruno_unwell)
  circus.teach(:mabel, :strength)
  circus.set_out()
  _ = circus.perform()
  tab = open_game(circus)
  tab.resize(360, 740)
  for screen in Screen.all {
    tab.click(screen.label)
    expect not tab.overflows_horizontally(css("html"))
  }
}

test "nothing that's clicked at random breaks the page" {
  set_time_limit(120s)
  open_game(Circus(bruno_unwell)).run_random_steps(150)
}

test "the first screen gives a goal, and says where the bill is thinnest" {
  tab = open_tab("/")
  expect tab.texts(css(".goal dd")) == ["$25,000"]
  expect note(tab).starts_with("If Bruno needs a night off, we lose 4 acts.")
}

test "no tooltip is only for people with a mouse" {
  // A disabled button's tip and a night's only repeat what's written elsewhere on their screens.
  excused = "button, button[data-tip] *, .night"
  tab = open_game(good_game.after_nights(8))
  for screen in Screen.all {
    tab.click(screen.label)
    expect tab.count(css("[data-tip]")) > 0 and tab.count(css("[data-tip]:not({excused})")) == 0
  }
}
