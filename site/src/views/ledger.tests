import test_tabs { css }
import ../driving { open_game, open_save, rows_of, sample_save, set_out }
import ../rules/circus { Circus }
import ../rules/good_game
import ../rules/setups { all_fit, bruno_unwell, rest }
import ../rules/troupe { Performer }

with test_tabs

test "the ledger says who was on light duty, and has room for that on a laptop" {
  tab = open_game(Circus(all_fit))
  set_out(tab)
  (light_duty, row) = each(
    ([Performer.kofi][..], "1|Little Wading||Kofi||86|$4.00|$0.00|$344.00"),
    ([Performer.mabel, :suki][..], "1|Little Wading||Mabel and Suki||88|$4.00|$0.00|$352.00"),
  )
  for who in light_duty { tab.click("Light duty for {who.label}") }
  tab.click("Skip to the takings")
  tab.press("escape")
  tab.click("Box office")
  tab.resize(1280, 800)
  expect tab.texts(css(".ledger tbody td")).join("|") == row
  expect not tab.overflows_horizontally(css(".ledger, .ledger td"))
}

// The game after some tours, in each of which one more person was off every night.
fn after_restful_tours(tours: Int) -> Circus {
  var circus = Circus(1)
  for _ in 0..tours {
    circus.set_out()
    for night in 0..6 {
      rest(edit circus, Performer.all[..night + 1])
      _ = circus.perform()
    }
  }

  circus
}

test "the ledger has room for Little Wading, and for everybody who was off" {
  tab = open_game(after_restful_tours(1))
  tab.click("Box office")
  expect not tab.overflows_horizontally(css(".ledger td", text: "Little Wading"))
  expect not tab.overflows_horizontally(css(".ledger td", showing: "Suki"))
}

test "nothing is cut off in the box office's tables, on any tour or screen" {
  set_time_limit(120s)
  games = List.filled_by(5, i => after_restful_tours(i + 1)) + [good_game.after_nights(30)]
  tab = open_game(games[each(0..games.size)])
  tab.click("Box office")
  for width in [1280, 800, 360] {
    tab.resize(width, 800)
    expect tab.count(css(".ledger tbody tr")) >= 6 and not tab.overflows_horizontally(css("td"))
  }
}

test "on a phone, each night's town and takings are in sight, and a tap unfolds the rest" {
  set_time_limit(120s)
  circus = good_game.after_nights(30)
  tab = open_game(circus)
  tab.resize(each(320, 360, 768), 740)
  tab.click("Box office")
  cells = css(".ledger tbody td")
  nights = circus.nights()
  rows = List.filled_by(30, i => "{i + 1}. {nights[i].town.name}|{money(nights[i].show.takings())}")
  expect tab.texts(cells).join("|") == rows.reversed().join("|")
  expect not tab.overflows_horizontally(css(".ledger, .ledger td"))
  tab.click("27. Kingsmarket")
  expect tab.texts(cells)[6..15].join("|")
    == "27. Kingsmarket|Suki|Human Cannonball and The Catapult|417|$15.70|$1,472.01|$5,074.89|26. Milestone|$2,339.30"
  tab.click("27. Kingsmarket")
  expect tab.texts(cells).size == 60
}

test "on a phone, an unfolded night has room for all who were off or on light duty" {
  var circus = after_restful_tours(1)
  circus.set_out()
  circus.set_duty(:kofi, :light)
  _ = circus.perform()
  tab = open_game(circus)
  tab.resize(360, 740)
  tab.click("Box office")
  tab.click("6. Fenchester")
  tab.click("7. Kipper Bay")
  expect tab.is_visible(css(".ledger td", text: "Kofi"))
    and tab.is_visible(css(".ledger td", showing: "Odile"))
  expect not tab.overflows_horizontally(css(".ledger, .ledger td"))
}

test "where the ledger scrolls sideways, the takings stay in sight" {
  tab = open_game(good_game.after_nights(1))
  tab.resize(each(769, 932), 400)
  tab.click("Box office")
  (window, cell) =
    (tab.bounding_box(css(".ledger")), tab.bounding_box(css(".ledger td", text: "$356.70")))
  expect tab.overflows_horizontally(css(".ledger")) and tab.texts(css(".ledger tbody td")).size == 9
  expect cell.x + cell.width <= window.x + window.width
}

test "on a phone, the same nights stay unfolded when a new one comes in above them" {
  tab = open_save(sample_save)
  tab.resize(390, 844)
  tab.click("Box office")
  tab.click("24. Grand Spa")
  tab.click("26. Milestone")
  tab.click("Skip to the takings")
  tab.click("On to the next town")
  expect tab.texts(css(".ledger tbody td"))[..3]
    == ["27. Kingsmarket", "$5,074.89", "26. Milestone"]
  expect tab.texts(css(".ledger [aria-expanded='true']")) == ["26. Milestone", "24. Grand Spa"]
}

test "over two tours, the ledger repeats each night's receipt" {
  tab = open_game(Circus(bruno_unwell))
  var receipts = List<Text>()
  for night in 0..7 {
    if night % 6 == 0 { set_out(tab) }
    tab.click("Skip to the takings")
    receipts.insert(0, tab.texts(css(".receipt .total dd"))[0])
    tab.press("escape")
    if night == 5 {
      // New lessons and a new price mustn't change the tour that's over.
      tab.click("Lessons")
      tab.click("Teach Mabel strength for $150")
      tab.click("The bill")
      tab.click(css(".pricing button"))
    }
  }

  tab.click("Box office")
  rows = rows_of(tab, ".ledger").map(row => (row[1], row[8]))
  expect rows.map(row => row.1) == receipts
  expect rows[..3].map(row => row.0) == ["Kipper Bay", "Fenchester", "Nether Mud"]
  expect tab.attribute(css(".night.tour-2"), "transform") == some("translate(298 150)")
}
