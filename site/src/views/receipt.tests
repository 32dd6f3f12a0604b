import test_tabs { BrowserTab, css }
import ../driving { canceled_titles, cents, open_game, set_out, standing, ticket }
import ../rules/circus { Circus }
import ../rules/good_game
import ../rules/setups { bruno_unwell, rest }
import ../rules/troupe { Performer }

with test_tabs

fn amounts(tab: BrowserTab, selector: Str) -> List<Int> { tab.texts(css(selector)).map(cents) }

// Gives tonight's show, and holds its receipt to what the poster said and to the cash, using only
// what's on the page. Returns the takings.
fn audit_the_night(tab: BrowserTab) -> Int {
  [price, refund_each] = ticket(tab).map(cents) else panic("the poster has two figures")
  canceled = canceled_titles(tab)
  shares = amounts(tab, ".poster .canceled .share")
  cash = cents(standing(tab)[0])
  expect amounts(tab, ".poster .share").sum() == price and shares.sum() == refund_each

  tab.click("Skip to the takings")
  labels = tab.texts(css(".receipt dt"))
  crowd = labels[0].cut(' ').0.to_int() else panic("the first line counts the tickets")
  expect labels[1..labels.size - 1]
    == List.filled_by(shares.size, i => "{canceled[i]}: {crowd} × {money(shares[i])} back")

  takings = crowd * (price - refund_each)
  expect amounts(tab, ".receipt dd")
    == [crowd * price] + shares.map(share => -crowd * share) + [takings]

  expect cents(standing(tab)[0]) == cash + takings
  takings
}

test "on every night of a good game, the receipt refunds what the poster advertised" {
  set_time_limit(120s)
  tour = each(0..5)
  tab = open_game(good_game.after_nights(tour * 6))
  var score = cents(standing(tab)[2])
  for night in 0..6 {
    if night > 0 { tab.click("On to the next town") }
    score += audit_the_night(tab)
  }

  expect cents(standing(tab)[2]) == score
}

test "a full house is refunded to the last seat" {
  tab = open_game(good_game.after_nights(29))
  tab.click("Skip to the takings")

  // Pip is unwell. The acts that need him have 56 and 232 of the poster's 1,636 points of billing.
  expect tab.texts(css(".receipt dl div")) == [
    "600 tickets at $15.70 $9,420.00",
    "Club Passing: 600 × $0.54 back −$324.00",
    "Human Cannonball: 600 × $2.22 back −$1,332.00",
    "Takings $7,764.00",
  ]
}

test "with everybody off, all twelve shares go back" {
  tab = open_game(good_game.after_nights(29))
  for who in Performer.all {
    if tab.count(css("[aria-label='Night off for {who.label}']")) == 1 {
      tab.click("Night off for {who.label}")
    }
  }

  expect canceled_titles(tab).size == 12 and audit_the_night(tab) == 0
}

test "at the highest price nobody comes, and nothing is owed" {
  var circus = Circus(bruno_unwell)
  circus.set_price(50_00)
  tab = open_game(circus)
  set_out(tab)
  tab.click("Skip to the takings")
  expect tab.texts(css(".receipt h2")) == ["Nobody came at that price"]
  expect tab.texts(css(".receipt dd")) == List.filled(6, "$0.00")
  expect tab.is_visible("Fame is unchanged.")
}

test "the receipt names its own town, and says how fame has moved from where it was" {
  // In Mist, 98 tickets earn three points, and four canceled acts lose four.
  tab = open_game(good_game.after_nights(22))
  tab.click("Skip to the takings")
  expect tab.texts(css(".receipt :is(header p, .fame)")) == ["Mist", "Fame falls by 1."]
}

test "a full house that sees every act is a sell-out" {
  var circus = good_game.after_nights(23)
  _ = circus.perform()
  circus.set_price(1_00)
  circus.set_out()
  for _ in 0..4 { _ = circus.perform() }

  // Everybody rests in Last Inn, so as to be fit for the Capital.
  rest(edit circus, Performer.all)
  _ = circus.perform()
  tab = open_game(circus)
  tab.click("Skip to the takings")
  expect tab.texts(css(".receipt :is(h2, dd)"))
    == ["A sell-out, and an ovation", "$600.00", "$600.00"]
}
