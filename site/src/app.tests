import json
import test_tabs { css, open_tab }
import ./driving { canceled_titles, in_the_ring, note, open_game, open_save, ticket, titles }
import ./rules/circus { Circus }
import ./rules/good_game
import ./rules/setups { bruno_unwell }

with test_tabs

test "the poster has twelve acts, whose shares make up the ticket" {
  tab = open_tab("/")
  expect titles(tab).size == 12 and canceled_titles(tab) == []
  expect tab.texts(css(".poster .share")).join(" ")
    == "$0.43 $0.20 $0.21 $0.28 $0.21 $0.24 $0.21 $0.33 $0.37 $0.33 $0.36 $0.83"
  expect ticket(tab) == ["$4.00", "$0.00"]
}

test "choosing an act puts its cast in the ring" {
  tab = open_tab("/")
  tab.click(css(".poster button", showing: "Tug of War"))
  expect in_the_ring(tab) == "Tug of War, with Bruno, Pip and Suki"
  expect tab.count(css(".tent .figure")) == 3 and tab.count(css(".tent .figure.bruno")) == 1
}

test "a rehearsal without Bruno cancels his acts, and says why" {
  tab = open_tab("/")
  expect tab.texts(css(".company .cover"))[..3]
    == ["Fully covered", "Vital to 4 acts", "Vital to 2 acts"]
  tab.click("Night off for Bruno")
  expect canceled_titles(tab) == ["The Iron Barbell", "Custard Pies", "Tug of War", "Hand to Hand"]
  expect ticket(tab) == ["$4.00", "$1.69"]
  expect in_the_ring(tab) == "The Iron Barbell is canceled"
  expect tab.is_visible("Nobody available has Strength ★. Each ticket gets $0.21 back.")
  tab.click("Call back Bruno")
  expect canceled_titles(tab) == []
}

test "a rehearsal without Mabel sends Suki up the rope" {
  tab = open_tab("/")
  tab.click("Night off for Mabel")
  expect in_the_ring(tab) == "The Rope Climb, with Suki"
  expect tab.texts(css("figcaption em")) == ["in for Mabel"]
  expect tab.count(css(".poster .recast")) == 1

  // Suki is now the only aerialist, and Odile has no understudy for her three balancing acts.
  expect tab.texts(css(".company .cover"))[3..]
    == ["Vital to 4 acts", "Vital to 1 act", "Vital to 3 acts"]
  expect tab.texts(css(".company .workload"))
    == ["Off", "4 roles", "4 roles", "4 roles", "4 roles", "4 roles"]
}

test "a save that breaks the rules is refused, and the page says so" {
  tab = open_save(json.encode(Circus(1)).replace("cascade", "ring"))
  expect tab.is_visible("Your saved circus couldn't be read, so this is a new one.")
  expect titles(tab)[1] == "Three-Ball Cascade"
}

test "a save isn't read if it has an act twice, a fourth star, or a new price in mid-tour" {
  var circus = Circus(1)
  circus.set_out()
  text = json.encode(circus)
  expect json.try_decode<Circus>(text) == circus
  (from, to) = each(
    ("cascade", "barbell"),
    ("[0,0,1,2,", "[0,0,1,4,"),
    (`"price":400},"tours"`, `"price":500},"tours"`),
  )
  expect text.contains(from) and json.try_decode<Circus>(text.replace(from, to)) is none
}

test "every screen fits a phone" {
  var circus = Circus(bruno_unwell)
  circus.teach(:mabel, :strength)
  circus.set_out()
  _ = circus.perform()
  tab = open_game(circus)
  tab.resize(360, 740)
  for screen in Screen.all {
    tab.click(screen.label)
    expect not tab.overflows_horizontally(css("html"))
  }
}

test "nothing that's clicked at random breaks the page" {
  set_time_limit(120s)
  open_game(Circus(bruno_unwell)).run_random_steps(150)
}

test "the first screen gives a goal, and says where the bill is thinnest" {
  tab = open_tab("/")
  expect tab.texts(css(".goal dd")) == ["$25,000"]
  expect note(tab).starts_with("If Bruno needs a night off, we lose 4 acts.")
}

test "the help explains light duty, and how to choose by the figures" {
  tab = open_tab("/")
  tab.click("How to play")
  expect tab.has_text(css(".help"), "Light duty is gentler, and cancels nothing. Two at most")
  expect tab.has_text(css(".help"), "Weigh the figures.")
    and not tab.has_text(css(".help"), "small towns")
}

test "no tooltip is only for people with a mouse" {
  // A disabled button's tip and a night's only repeat what's written elsewhere on their screens.
  excused = "button, button[data-tip] *, .night"
  tab = open_game(good_game.after_nights(8))
  for screen in Screen.all {
    tab.click(screen.label)
    expect tab.count(css("[data-tip]")) > 0 and tab.count(css("[data-tip]:not({excused})")) == 0
  }
}
