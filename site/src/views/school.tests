import test_tabs { css, open_tab }
import ../driving { canceled_titles, open_game, set_out, standing, tap_disabled_button }
import ../rules/circus { Circus }

with test_tabs

test "a lesson says what it will cover, and then does" {
  tab = open_tab("/")
  tab.click("Lessons")
  expect tab.texts(css(".mabel .strength .hint span"))
    == ["Covers 3 acts", "Can cast Human Pyramid"]
  expect tab.texts(css(".kofi .juggling .hint span")) == ["+$0.51 a ticket"]
  tab.click("Teach Mabel strength for $150")
  expect standing(tab)[0] == "$550.00"
  expect tab.texts(css(".mabel .strength .earned")) == ["★"]
  tab.click("Big top")
  tab.click("Night off for Bruno")
  expect canceled_titles(tab) == ["Custard Pies"]
}

test "a lesson can't be bought without the time or the cash" {
  tab = open_tab("/")
  tab.click("Lessons")
  expect tab.texts(css(".pupil.kofi button"))[..3] == ["$800", "$450", "$150"]
  expect tab.is_disabled("Teach Kofi juggling for $800")
  tab.click("Teach Mabel strength for $150")
  tab.click("Teach Mabel magic for $150")
  expect tab.texts(css(".mabel .time")) == ["0 lessons left"]
  expect tab.is_disabled("Teach Mabel clowning for $150")
    and tab.is_enabled("Teach Suki clowning for $150")
}

test "Undo gives back the fee and the time, until the circus sets out" {
  tab = open_game(Circus(1))
  tab.click("Lessons")
  tab.click("Teach Mabel strength for $150")
  tab.click("Teach Mabel strength for $450")
  tab.click("Undo")
  expect standing(tab)[0] == "$550.00" and tab.texts(css(".mabel .time")) == ["1 lesson left"]
  set_out(tab)
  tab.click("Lessons")
  expect tab.is_disabled("Teach Suki clowning for $150")
  for night in 1..=6 {
    tab.click("Skip to the takings")
    tab.press("escape")
  }

  expect tab.is_disabled("Undo")
}

test "Undo doesn't erase what another tab has bought" {
  first = open_game(Circus(1))
  first.click("Lessons")
  first.click("Teach Mabel strength for $150")
  second = open_tab("/")
  second.click("Lessons")
  second.click("Teach Pip magic for $150")
  expect first.is_disabled("Undo") and standing(first)[0] == "$400.00"
}

test "a tap on a lesson that can't be bought says why, and a tap on one that can just buys it" {
  tab = open_game(Circus(1), has_touch: true)
  tab.tap("Lessons")
  tab.tap("Teach Mabel strength for $150")
  expect standing(tab)[0] == "$550.00" and tab.count(css(".toast")) == 0
  tap_disabled_button(tab, ".kofi .juggling")
  expect standing(tab)[0] == "$550.00" and tab.has_text(css(".toast"), "There isn't enough cash.")
}

test "a lesson covers an act that it frees of one vital person, even if another is left" {
  tab = open_tab("/")
  tab.click("The bill")
  for act in ["pies", "tug"] {
    expect tab.attribute(css(".entry.{act} .vital"), "aria-label")
      == some("Can't do without Bruno and Pip")
  }

  tab.click("Lessons")
  expect tab.texts(css(".mabel .clowning .covers")) == ["Covers 2 acts"]
  tab.click("Teach Mabel clowning for $150")
  tab.click("The bill")
  expect tab.texts(css(".entry.pies .vital")) == ["Covered"]
  expect tab.attribute(css(".entry.tug .vital"), "aria-label") == some("Can't do without Bruno")
}
