import test_tabs { css, open_tab, wait }
import ./driving {
  canceled_titles, in_the_ring, note, on_light_duty, open_game, saved, set_out, standing, ticket,
}
import ./rules/illness { risk, unwell }
import ./rules/setups { all_fit, bruno_unwell }

with test_tabs

test "the show runs through its twelve acts to a crowd, and then banks the takings" {
  tab = open_game(Circus(all_fit))
  set_out(tab)
  expect note(tab) == "Everybody is fit, and all twelve acts go on."
  expect tab.count(css(".spectator")) == 0
  tab.click("Raise the curtain")
  expect tab.count(css(".spectator")) == 18 and tab.is_disabled("Night off for Pip")
  wait(18s)
  expect in_the_ring(tab) == "Hand to Hand, with Bruno and Odile"
  expect standing(tab) == ["$700.00", "0", "$0.00"]
  wait(2s)
  expect tab.texts(css(".receipt dl div")) == ["89 tickets at $4.00 $356.00", "Takings $356.00"]
  expect tab.is_visible("Fame rises by 2.")
  tab.click("On to the next town")
  expect standing(tab) == ["$1,056.00", "2", "$356.00"]
  expect tab.texts(css("[aria-current=step] b")) == ["Eelby"]
}

test "each canceled act is refunded at the share that the poster gave it" {
  tab = open_game(Circus(bruno_unwell))
  set_out(tab)
  expect note(tab) == "Bruno has a streaming cold. I have to cancel 4 acts."
  expect tab.is_disabled("Call back Bruno")
  expect tab.texts(css(".poster .canceled .share")) == ["$0.21", "$0.28", "$0.37", "$0.83"]
  tab.click("Skip to the takings")
  expect tab.texts(css(".receipt dl div")) == [
    "83 tickets at $4.00 $332.00",
    "The Iron Barbell: 83 × $0.21 back −$17.43",
    "Custard Pies: 83 × $0.28 back −$23.24",
    "Tug of War: 83 × $0.37 back −$30.71",
    "Hand to Hand: 83 × $0.83 back −$68.89",
    "Takings $191.73",
  ]
  tab.press("escape")
  expect standing(tab) == ["$891.73", "0", "$191.73"]
}

test "a night off recasts the show, and clears the performer's strain" {
  tab = open_game(Circus(all_fit))
  set_out(tab)
  expect tab.texts(css(".risk"))[..3]
    == ["6% risk tomorrow", "12% risk tomorrow", "12% risk tomorrow"]
  tab.click("Night off for Pip")
  expect note(tab) == "Pip is resting. I've recast 2 acts, but have to cancel 2."
  expect canceled_titles(tab) == ["Custard Pies", "Tug of War"]
  expect tab.texts(css(".risk"))[2] == "4% risk tomorrow"
}

test "the risks that the page shows are the ones that the next morning is drawn with" {
  tab = open_game(Circus(bruno_unwell))
  set_out(tab)
  for night in 1..=5 {
    if night == 3 { tab.click("Night off for Kofi") }
    shown = tab.texts(css(".risk"))
    tab.click("Skip to the takings")
    tab.press("escape")
    circus = saved(tab)
    expect shown == Performer.all.map(who => "{risk(who, circus.strains)}% risk tomorrow")
    expect circus.absences == unwell(bruno_unwell, night, circus.strains)
  }

  // After the last night comes the winter.
  expect tab.count(css(".risk")) == 0
}

test "whoever was stood down in rehearsal is back for the tour" {
  tab = open_game(Circus(all_fit))
  tab.click("Night off for Bruno")
  tab.click("Set out on tour")
  expect tab.has_text(
    css("dialog"),
    "will cost $4.00, and the towns would think $5.52 fair. You have $700.00",
  )
  tab.click("Not yet")
  expect tab.is_visible("Winter quarters") and canceled_titles(tab).size == 4
  set_out(tab)
  expect canceled_titles(tab) == []
}

test "reloading during the show neither cures anybody nor pays twice" {
  tab = open_game(Circus(bruno_unwell))
  set_out(tab)
  tab.click("Raise the curtain")
  wait(5s)
  tab.reload()
  wait(30s)
  expect standing(tab)[0] == "$700.00" and canceled_titles(tab).size == 4
}

test "skipping the rest of a show ends just that night" {
  tab = open_game(Circus(all_fit))
  set_out(tab)
  tab.click("Raise the curtain")
  wait(5s)
  tab.click("Skip to the takings")
  wait(60s)
  tab.click("On to the next town")
  expect standing(tab)[2] == "$356.00" and tab.is_enabled("Raise the curtain")
}

test "two tabs that watch the same night bank it once" {
  first = open_game(Circus(all_fit))
  set_out(first)
  second = open_tab("/")
  first.click("Raise the curtain")
  second.click("Raise the curtain")
  wait(60s)
  expect standing(first)[2] == "$356.00" and standing(second)[2] == "$356.00"
}

test "the more acts are canceled, the cooler the reception" {
  (name, verdict) = each(
    ("Mabel", "A standing ovation"),
    ("Odile", "Warm applause"),
    ("Pip", "Polite applause"),
    ("Bruno", "A queue for refunds"),
  )
  tab = open_game(Circus(all_fit))
  set_out(tab)
  tab.click("Night off for {name}")
  tab.click("Skip to the takings")
  expect tab.texts(css(".receipt h2")) == [verdict]
}

test "a rehearsal outlasts a lesson and its Undo, but not a reload" {
  tab = open_tab("/")
  tab.click("Night off for Bruno")
  tab.click("Light duty for Kofi")
  first_note = note(tab)
  expect first_note.ends_with("I've recast 2 acts, but have to cancel 4.")
  expect ticket(tab)[1] == "$1.69"

  tab.click("Lessons")
  tab.click("Teach Mabel strength for $150")
  tab.click("Big top")
  expect tab.texts(css(".off header b")) == ["Bruno"] and on_light_duty(tab) == ["Kofi"]
  expect note(tab).ends_with("I've recast 5 acts, but have to cancel 1.")
  expect ticket(tab)[1] == "$0.28" and canceled_titles(tab) == ["Custard Pies"]

  tab.click("Undo")
  expect note(tab) == first_note and ticket(tab)[1] == "$1.69"
  tab.reload()
  expect tab.count(css(".off")) == 0 and on_light_duty(tab) == [] and ticket(tab)[1] == "$0.00"
}
