import test_tabs { css, wait }
import ../driving { open_game, open_save, sample_save, saved, set_out, standing }
import ../rules/circus { Circus, first_cash }
import ../rules/good_game
import ../rules/setups { all_fit, rest }
import ../rules/troupe { Performer }

with test_tabs

// Everybody has rested on every night, so every ticket has been refunded in full.
fn before_the_last_night() -> Circus {
  var circus = Circus(1)
  for night in 0..30 {
    if circus.is_winter() { circus.set_out() }
    if night == 29 { break }
    rest(edit circus, Performer.all)
    _ = circus.perform()
  }

  circus
}

test "the last night leads to the curtain call, and from there to a new circus" {
  circus = before_the_last_night()
  expect circus.cash == first_cash and circus.absent() == []
  tab = open_game(circus)
  tab.click("Skip to the takings")
  expect tab.texts(css(".receipt dl div"))
    == ["358 tickets at $4.00 $1,432.00", "Takings $1,432.00"]
  tab.click("Take a bow")
  expect tab.texts(css(".farewell h2")) == ["A Roadside Curiosity"]
  expect tab.has_text(
    css(".record"),
    "gave 12 of the 360 acts that you advertised, and took $1,432.00.",
  )

  // The Capital's 358 are the only tickets that weren't refunded in full, at $4 each.
  refunded = circus.nights().sum(night => night.show.refunds()) / 4_00
  expect tab.has_text(css(".record"), "You sold {(refunded + 358).with_commas()} tickets")
  expect not tab.is_visible("Raise the curtain") and not tab.is_visible("Set out on tour")
  tab.click("Start a new circus")
  tab.click("Start afresh")
  expect standing(tab) == ["$700.00", "0", "$0.00"] and tab.is_visible("Set out on tour")
}

test "the rank is kept back until the last night's receipt is closed" {
  tab = open_game(good_game.after_nights(29))
  tab.click("Skip to the takings")
  expect tab.is_visible(css(".receipt"))
  for rank in Rank.all { expect not tab.has_text(css("body"), rank.title) }
  if each(true, false) { tab.click("Take a bow") } else { tab.press("escape") }
  expect tab.texts(css(".farewell h2")) == ["A Touring Sensation"]
}

test "the rank goes by the takings, whatever was spent" {
  tab = open_game(good_game.after_nights(30))
  expect standing(tab) == ["$28,965.60", "100", "$48,015.60"]
  expect tab.texts(css(".farewell h2")) == ["A Touring Sensation"]
  expect tab.texts(css(".farewell .reached span")) == ["A Touring Sensation", "$45,000"]
}

test "a new circus has new luck, and Undo can't bring back the old one" {
  tab = open_game(Circus(1))
  var games: List<Circus> = [Circus(1)]
  for _ in 0..2 {
    tab.click("Lessons")
    tab.click("Teach Mabel strength for $150")
    tab.click("Start over")
    tab.click("Start afresh")
    expect tab.is_disabled("Undo") and standing(tab)[0] == "$700.00"
    expect not games.has(saved(tab))
    games.push(saved(tab))
  }
}

test "starting over asks first, and stops a show that's under way" {
  tab = open_game(Circus(1))
  set_out(tab)
  tab.click("Start over")
  tab.click("Cancel")
  tab.click("Raise the curtain")
  tab.click("Start over")
  tab.click("Start afresh")
  wait(60s)
  expect standing(tab) == ["$700.00", "0", "$0.00"] and tab.is_visible("Winter quarters")
}

test "a show waits while the player is asked about starting over" {
  (answer, takings) = each(("Cancel", "$356.00"), ("Start afresh", "$0.00"))
  tab = open_game(Circus(all_fit))
  set_out(tab)
  tab.click("Raise the curtain")
  tab.click("Start over")
  wait(60s)
  expect saved(tab).nights().is_empty()
  tab.click(answer)
  wait(60s)
  expect standing(tab)[2] == takings and saved(tab).is_winter() == (answer == "Start afresh")
}

test "a reload closes the last night's receipt, and shows the rank" {
  tab = open_save(sample_save)
  for night in 27..=30 {
    if night > 27 { tab.click("On to the next town") }
    tab.click("Skip to the takings")
  }

  expect tab.texts(css(".receipt .total dd")) == ["$7,764.00"]
  for rank in Rank.all { expect not tab.has_text(css("body"), rank.title) }
  tab.reload()
  expect tab.count(css(".receipt")) == 0 and standing(tab)[2] == "$48,015.60"
  expect tab.texts(css(".farewell h2")) == ["A Touring Sensation"]
}
