// A tab that's frozen, or in the back/forward cache, doesn't hear of what other tabs save.
import json
import test_tabs { BrowserTab, css, wait }
import ./driving { open_game, saved, standing }
import ./rules/good_game
import ./rules/setups { all_fit }

with test_tabs

const changed_elsewhere = "Another tab has changed the circus, so have another look."

fn save_unheard(tab: BrowserTab, circus: Circus) {
  tab.store(:local, "circus", json.encode(circus), is_heard: false)
}

test "Undo doesn't erase nights that were played while the tab was asleep" {
  tab = open_game(Circus(1))
  tab.click("Lessons")
  tab.click("Teach Mabel strength for $150")
  var elsewhere = saved(tab)
  elsewhere.set_out()
  _ = elsewhere.perform()
  save_unheard(tab, elsewhere)
  tab.click("Undo")
  expect saved(tab) == elsewhere
  expect tab.texts(css("[aria-current=step] b")) == ["Eelby"]
}

test "Undo takes back this tab's lesson, and not one that was bought while it was asleep" {
  tab = open_game(Circus(1))
  tab.click("Lessons")
  tab.click("Teach Suki magic for $150")
  var elsewhere = saved(tab)
  elsewhere.teach(:pip, :magic)
  save_unheard(tab, elsewhere)
  tab.click("Teach Mabel strength for $150")
  expect saved(tab) == elsewhere and tab.is_disabled("Undo")
  tab.click("Teach Mabel strength for $150")
  expect standing(tab)[0] == "$250.00"
  tab.click("Undo")
  expect saved(tab) == elsewhere and tab.is_disabled("Undo")
}

test "a tab that has slept through setting out can't buy a lesson, and says why" {
  tab = open_game(Circus(1))
  tab.click("Lessons")
  var elsewhere = Circus(1)
  elsewhere.set_out()
  save_unheard(tab, elsewhere)
  tab.click("Teach Mabel strength for $150")
  expect saved(tab) == elsewhere
  expect tab.is_visible(changed_elsewhere)
}

test "an act can't be billed once another tab has set out, and the page says why" {
  var elsewhere = Circus(1)
  elsewhere.buy(:clubs)
  tab = open_game(elsewhere)
  tab.click("New acts")
  tab.click("Put Club Passing on the bill")
  elsewhere.set_out()
  tab.store(:local, "circus", json.encode(elsewhere))
  tab.click("Drop Barrel Walk")
  expect saved(tab) == elsewhere
  expect tab.is_visible("That has to wait for winter quarters.")
}

test "a lesson that's refused leaves nothing to undo" {
  tab = open_game(Circus(1))
  tab.click("Lessons")
  var elsewhere = Circus(1)
  elsewhere.teach(:kofi, :tumbling)
  elsewhere.buy(:clubs)
  save_unheard(tab, elsewhere)
  tab.click("Teach Mabel strength for $150")
  expect tab.is_visible(changed_elsewhere)
  expect saved(tab) == elsewhere and tab.is_disabled("Undo")
}

test "when the browser's storage is full, the game goes on and is saved once there's room" {
  tab = open_game(Circus(1))
  tab.set_storage_full(true)
  tab.click("Lessons")
  tab.click("Teach Mabel strength for $150")
  tab.click("Teach Pip magic for $150")
  tab.click("Undo")
  expect standing(tab)[0] == "$550.00" and saved(tab) == Circus(1)
  driving.set_out(tab)
  tab.set_storage_full(false)
  tab.click("Skip to the takings")
  expect saved(tab).troupe.level(:mabel, :strength) == 1 and saved(tab).nights().size == 1
}

test "a tab that has slept through a night doesn't give it again, or give the next unseen" {
  tab = open_game(Circus(all_fit))
  driving.set_out(tab)
  var elsewhere = saved(tab)
  _ = elsewhere.perform()
  save_unheard(tab, elsewhere)
  tab.click("Skip to the takings")
  expect saved(tab) == elsewhere and tab.count(css(".receipt")) == 0
  expect standing(tab) == ["$1,056.00", "2", "$356.00"]
}

test "a tab doesn't set out at a price other than the one that it asked about" {
  tab = open_game(Circus(1))
  tab.click("Set out on tour")
  var elsewhere = Circus(1)
  elsewhere.set_price(50_00)
  tab.store(:local, "circus", json.encode(elsewhere), is_heard: each(true, false))
  tab.click("Print the posters")
  expect saved(tab) == elsewhere
  expect tab.is_visible(changed_elsewhere)
  driving.set_out(tab)
  expect saved(tab).tours.map(tour => tour.bill.price) == [50_00]
}

test "a yes to giving up a finished circus doesn't erase the one that another tab has begun" {
  tab = open_game(good_game.after_nights(30))
  tab.click("Start a new circus")
  elsewhere = good_game.after_nights(20)
  tab.store(:local, "circus", json.encode(elsewhere), is_heard: each(true, false))
  tab.click("Start afresh")
  expect saved(tab).nights().size == 20 and saved(tab) == elsewhere
}

test "a button that offers a first star for $150 doesn't sell a second for $450" {
  tab = open_game(Circus(1))
  tab.click("Lessons")
  var elsewhere = Circus(1)
  elsewhere.teach(:mabel, :strength)
  save_unheard(tab, elsewhere)
  tab.click("Teach Mabel strength for $150")
  expect standing(tab)[0] == "$550.00"
}

test "dropping one act doesn't drop another that has taken its place" {
  var elsewhere = Circus(1)
  elsewhere.buy(:clubs)
  tab = open_game(elsewhere)
  tab.click("New acts")
  tab.click("Put Club Passing on the bill")
  elsewhere.move_act(11, 0)
  save_unheard(tab, elsewhere)
  tab.click("Drop Three-Ball Cascade")
  expect saved(tab).bill.acts.has(:cartwheels)
}

// Everything on the page that changes the saved game.
type Control =
  | lesson
  | purchase
  | new_act
  | reordering
  | slider
  | fair_price
  | setting_out
  | starting_over
  | night_off
  | light_duty
  | skipping
  | curtain

fn use_control(tab: BrowserTab, control: Control) {
  tab.click(match control {
    :lesson => "Lessons"
    :purchase | :new_act => "New acts"
    :reordering | :slider | :fair_price => "The bill"
    else => "Big top"
  })

  match control {
    :lesson => tab.click("Teach Pip magic for $150")
    :purchase => tab.click(css(".waltz button"))
    :new_act => {
      tab.click("Put Club Passing on the bill")
      tab.click("Drop Barrel Walk")
    }
    :reordering => {
      tab.press_in(css("li:has(.entry.hats) button"), "space")
      tab.press("up")
      tab.press("space")
    }
    :slider => {
      tab.type("Ticket price", "780")
      tab.press("tab")
    }
    :fair_price => tab.click(css(".pricing button"))
    :setting_out => driving.set_out(tab)
    :starting_over => {
      tab.click("Start over")
      tab.click("Start afresh")
    }
    :night_off => tab.click("Night off for Pip")
    :light_duty => tab.click("Light duty for Pip")
    :skipping => tab.click("Skip to the takings")
    :curtain => {
      tab.click("Raise the curtain")
      wait(20s)
    }
  }
}

test "no control changes a circus until the player has seen it, and then each one does" {
  set_time_limit(120s)
  control = each(Control.all)
  var shown = Circus(1)
  shown.buy(:clubs)
  if control is :night_off | :light_duty | :skipping | :curtain { shown.set_out() }
  var elsewhere = copy shown
  if shown.is_winter() { elsewhere.move_act(11, 0) } else { elsewhere.set_duty(:kofi, :rest) }

  tab = open_game(shown)
  save_unheard(tab, elsewhere)
  use_control(tab, control)
  expect saved(tab) == elsewhere
  expect tab.is_visible(changed_elsewhere)
  use_control(tab, control)
  expect saved(tab) != elsewhere
}

test "Undo keeps the last 1,000 steps, and each arrow key on the price is one" {
  set_time_limit(5m)
  (presses, cash) = each((999, "$700.00"), (1000, "$550.00"))
  tab = open_game(Circus(1))
  tab.click("Lessons")
  tab.click("Teach Mabel juggling for $150")
  tab.click("The bill")
  tab.focus("Ticket price")
  for press in 0..presses {
    tab.press(if press % 2 == 0 { "right" } else { "left" })
  }

  for _ in 0..1000 { tab.click("Undo") }
  expect tab.is_disabled("Undo")
  expect standing(tab)[0] == cash and tab.texts(css("output")) == ["$4.00"]
}
