import test_tabs { css }
import ../driving {
  canceled_titles, cents, figures, offer, on_light_duty, open_game, open_save, rows_of, sample_save,
  saved, set_out, ticket, titles_with,
}
import ../rules/circus { Circus }
import ../rules/good_game
import ../rules/setups { all_fit }

with test_tabs

test "winter has no figures, and opening night's aren't changed by a rehearsal" {
  tab = open_game(Circus(all_fit))
  tab.click("Light duty for Kofi")
  expect tab.count(css(".figures, .offer")) == 0
  set_out(tab)
  expect tab.texts(css(".figures dl div"))
    == ["Tonight's takings $356.00", "Tomorrow's expected takings $406"]
  expect offer(tab, "Light duty for Kofi") == ["−$12.00 tonight", "−$3 tomorrow"]
  expect offer(tab, "Night off for Bruno") == ["−$164.27 tonight", "+$13 tomorrow"]
  expect offer(tab, "Light duty for Bruno") == ["±$0.00 tonight", "±$0 tomorrow"]
  tab.click("Light duty for Bruno")
  expect figures(tab) == ["$356.00", "$406"] and tab.texts(css(".workload"))[1] == "4 roles"
}

test "the way back is offered too, and a button that can't be pressed offers nothing" {
  tab = open_game(Circus(all_fit))
  set_out(tab)
  tab.click("Light duty for Kofi")
  expect figures(tab) == ["$344.00", "$403"]
  expect offer(tab, "Full duty for Kofi") == ["+$12.00 tonight", "+$3 tomorrow"]
  tab.click("Full duty for Kofi")
  tab.click("Night off for Bruno")
  expect offer(tab, "Call back Bruno") == ["+$164.27 tonight", "−$13 tomorrow"]
  tab.click("Call back Bruno")
  tab.click("Light duty for Mabel")
  tab.click("Light duty for Suki")
  expect figures(tab)[0] == "$352.00" and offer(tab, "Light duty for Pip") == []
  expect tab.count(css(".offer")) == 8
  tab.click("Raise the curtain")
  expect figures(tab)[0] == "$352.00" and tab.count(css(".offer")) == 0
}

test "an understudy lets Bruno sit out, and the box office credits her" {
  var circus = Circus(all_fit)
  circus.teach(:mabel, :strength)
  tab = open_game(circus)
  set_out(tab)
  tab.click("Light duty for Bruno")
  expect titles_with(tab, :bruno) == ["Custard Pies"] and figures(tab) == ["$344.00", "$430"]
  tab.click("Skip to the takings")
  tab.press("escape")
  tab.click("Box office")
  expect rows_of(tab, ".training")[0][2..5] == ["$5.18", "$121.26", "3"]
}

test "an act that can spare either of two on light duty, but not both, keeps just one" {
  tab = open_save(sample_save)
  canceled = canceled_titles(tab)
  tab.click("Light duty for Bruno")
  tab.click("Light duty for Odile")
  expect titles_with(tab, :bruno).has("Human Pyramid")
  expect not titles_with(tab, :odile).has("Human Pyramid")
  expect canceled.size == 2 and canceled_titles(tab) == canceled and ticket(tab)[1] == "$3.53"
  expect figures(tab) == ["$4,965.36", "$3,006"]
  expect tab.texts(css(".light-duty .workload")) == ["3 roles", "3 roles"]
  expect tab.texts(css(".light-duty .risk")) == ["18% risk tomorrow", "17% risk tomorrow"]
  tab.click("Skip to the takings")
  expect tab.texts(css(".receipt dt"))[0] == "408 tickets at $15.70"
  expect tab.texts(css(".receipt .total dd")) == ["$4,965.36"]
  expect (saved(tab).strains[1], saved(tab).strains[3]) == (21, 20)
}

test "a tour's last night has nothing for tomorrow, and the next tour begins afresh" {
  tab = open_game(good_game.after_nights(5))
  expect tab.texts(css(".figures :is(dt, p)"))
    == ["Tonight's takings", "It's the tour's last night, and winter rests everybody."]
  expect offer(tab, "Light duty for Kofi").size == 1
  expect not tab.has_text(css(".big-top"), "omorrow")
  tab.click("Light duty for Kofi")
  tonight = figures(tab)
  tab.click("Skip to the takings")
  expect tab.texts(css(".receipt .total dd")) == tonight
  tab.press("escape")
  set_out(tab)
  expect saved(tab).nights()[5].light_duty == [:kofi]
  expect saved(tab).strains == [4; 6] and on_light_duty(tab) == [] and figures(tab).size == 2
}

test "each button changes the figures by just what it said" {
  set_time_limit(120s)
  tab = open_game(good_game.after_nights(each(9, 22, 29)))
  for turn in 0..24 {
    // This goes round the company four times, and presses each kind of button.
    button = "li:nth-child({turn % 6 + 1}) .choice:nth-of-type({[2, 1, 2, 1][(turn / 6 + turn) % 4]}) button"
    if tab.is_disabled(css(button)) { continue }
    before = figures(tab).map(cents)
    said = tab.texts(css("{button} b")).map(cents)
    tab.click(css(button))
    expect figures(tab).map(cents) == List.filled_by(said.size, i => before[i] + said[i])
  }
}

test "the figures and the offers fit, on a phone too" {
  set_time_limit(120s)
  tab = open_save(sample_save)
  for width in [320, 360, 448, 740, 800, 1000, 1200, 1280] {
    tab.resize(width, 800)
    expect tab.texts(css(".offer small")).size == 20
    expect not tab.overflows_horizontally(css("html, .figures, .company li, .company button"))
  }
}
