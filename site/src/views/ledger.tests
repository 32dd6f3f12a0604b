// golden/night_27.json is a real save, from the first version of the game. Don't write it again to
// make these pass: if they fail, a change has rewritten the ledgers of the games that people have.
import json
import test_tabs { css }
import ../driving { note, open_game, open_save, rows_of, sample_save, standing }
import ../rules/circus { Circus }
import ../rules/good_game
import ../rules/lessons { Lesson }
import ../rules/payoff { payoffs }
import ../rules/setups { all_fit, rest }
import ../rules/show { Show }
import ../rules/troupe { Performer, Troupe }

test "an old save's nights took what they took" {
  circus = json.decode<Circus>(sample_save)
  expect circus.nights().map(night => night.show.takings()) == [
    356_70, 560_00, 269_70, 388_62, 244_90, 700_90,
    824_00, 1_040_00, 425_72, 1_272_00, 214_76, 966_96,
    990_26, 612_54, 2_198_16, 836_00, 1_171_92, 1_978_20,
    2_832_00, 1_094_35, 1_360_00, 4_144_00, 438_06, 1_854_20,
    4_443_10, 2_339_30,
  ]
}

test "an old save's lessons share what it took beyond the first day's troupe" {
  circus = json.decode<Circus>(sample_save)
  expect circus.tours.sum(tour => tour.evenings.sum(it => Show(Troupe(), tour.bill, it).takings()))
    == 10_122_02
  credits = Map.of(payoffs(circus), payoff => (payoff.lesson, payoff.credit))
  expect credits.size == 10 and credits.values().sum(credit => credit.earned()) == 23_434_33
  expect credits.get(Lesson { who: :kofi, skill: :tumbling, star: 2 })?.acts_saved == some(18)
  expect credits.get(Lesson { who: :pip, skill: :strength, star: 1 })?.earned() == some(0)
}

test "an old save's lessons have each earned what they had before people kept their usual parts" {
  expect payoffs(json.decode<Circus>(sample_save))
      .map(it => (it.credit.drawn, it.credit.refunds_saved))
    == [
      (40_05, 1_643_96), (91_96, 2_563_21), (194_01, 3_237_80), (3_71, 169_36), (0, 0),
      (201_90, 6_160_48), (36_32, 1_412_70), (151_30, 5_857_52), (22_90, 959_04), (15_33, 672_78),
    ]
}

test "the same seed and the same moves still make the same game" {
  expect json.decode<Circus>(sample_save) == good_game.after_nights(26)
}

test "an old save opens where it was left, with its ledger" with test_tabs {
  tab = open_save(sample_save)
  expect standing(tab) == ["$14,506.35", "84", "$33,556.35"]
  expect tab.texts(css(".itinerary hgroup :is(h2, p)"))
    == ["Kingsmarket", "Night 3 of 6, tour 5: The Capital Road", "They love strength acts there."]
  expect tab.texts(css(".goal dd")) == ["$45,000"]
  expect note(tab).starts_with("Suki has a streaming cold.")

  tab.click("Box office")
  rows = rows_of(tab, ".ledger").map(row => row.join("|"))
  expect rows.size == 26
  expect rows[..4] == [
    "26|Milestone||||149|$15.70|$0.00|$2,339.30",
    "25|Tollgate||||283|$15.70|$0.00|$4,443.10",
    "24|Grand Spa|Odile||Crossing the Sky, The Floating Sleeper and The Ring of Steel|365|$16.00|$3,985.80|$1,854.20",
    "23|Mist|Mabel and Pip||Crossing the Sky, Club Passing, Human Pyramid and The Ring of Steel|98|$16.00|$1,129.94|$438.06",
  ]

  // The tours sold 660 tickets at $5, 746 at $8, 972 at $11, 1,199 at $16 and 432 at $15.70.
  expect tab.texts(css(".totals dd")) == ["$45,926.40", "$12,370.05", "$33,556.35"]
  expect tab.texts(css(".training-totals dd")) == ["$4,350", "$23,434.33"]

  // Grand Spa's $5,840 of sales are the most, so the chart's scale has to hold them.
  expect tab.texts(css("text.axis")) == ["$0", "$3,000", "$6,000"]
  expect tab.count(
    css(".night[data-tip='Grand Spa, without Odile: $1,854.20 taken, $3,985.80 refunded']")
  ) == 1

  // Each lesson's bar has a piece for each tour.
  for payoff in payoffs(json.decode<Circus>(sample_save)) {
    for i, earned in payoff.by_tour {
      expect tab.count(css(".earned.tour-{i + 1}[data-tip='Tour {i + 1}: {money(earned)}']")) >= 1
    }
  }
}

test "the ledger says who was on light duty, and has room for that on a laptop" with test_tabs {
  tab = open_game(Circus(all_fit))
  driving.set_out(tab)
  (light_duty, row) = each(
    ([Performer.kofi][..], "1|Little Wading||Kofi||86|$4.00|$0.00|$344.00"),
    ([Performer.mabel, :suki][..], "1|Little Wading||Mabel and Suki||88|$4.00|$0.00|$352.00"),
  )
  for who in light_duty { tab.click("Light duty for {who.label}") }
  tab.click("Skip to the takings")
  tab.press("escape")
  tab.click("Box office")
  tab.resize(1280, 800)
  expect tab.texts(css(".ledger tbody td")).join("|") == row
  expect not tab.overflows_horizontally(css(".ledger, .ledger td"))
}

// The game after some tours, in each of which one more person was off every night.
fn after_restful_tours(tours: Int) -> Circus {
  var circus = Circus(1)
  for _ in 0..tours {
    circus.set_out()
    for night in 0..6 {
      rest(edit circus, Performer.all[..night + 1])
      _ = circus.perform()
    }
  }

  circus
}

test "the ledger has room for Little Wading, and for everybody who was off" with test_tabs {
  tab = open_game(after_restful_tours(1))
  tab.click("Box office")
  expect not tab.overflows_horizontally(css(".ledger td", text: "Little Wading"))
  expect not tab.overflows_horizontally(css(".ledger td", showing: "Suki"))
}

test "nothing is cut off in the box office's tables, on any tour or screen" with test_tabs {
  set_time_limit(120s)
  games = List.filled_by(5, i => after_restful_tours(i + 1)) + [good_game.after_nights(30)]
  tab = open_game(games[each(0..games.size)])
  tab.click("Box office")
  for width in [1280, 800, 360] {
    tab.resize(width, 800)
    expect tab.count(css(".ledger tbody tr")) >= 6 and not tab.overflows_horizontally(css("td"))
  }
}

test "on a phone, each night's town and takings are in sight, and a tap unfolds the rest"
    with test_tabs {
  set_time_limit(120s)
  circus = good_game.after_nights(30)
  tab = open_game(circus)
  tab.resize(each(320, 360, 768), 740)
  tab.click("Box office")
  cells = css(".ledger tbody td")
  nights = circus.nights()
  rows = List.filled_by(30, i => "{i + 1}. {nights[i].town.name}|{money(nights[i].show.takings())}")
  expect tab.texts(cells).join("|") == rows.reversed().join("|")
  expect not tab.overflows_horizontally(css(".ledger, .ledger td"))
  tab.click("27. Kingsmarket")
  expect tab.texts(cells)[6..15].join("|")
    == "27. Kingsmarket|Suki|Human Cannonball and The Catapult|417|$15.70|$1,472.01|$5,074.89|26. Milestone|$2,339.30"
  tab.click("27. Kingsmarket")
  expect tab.texts(cells).size == 60
}

test "on a phone, an unfolded night has room for all who were off or on light duty" with test_tabs {
  var circus = after_restful_tours(1)
  circus.set_out()
  circus.set_duty(:kofi, :light)
  _ = circus.perform()
  tab = open_game(circus)
  tab.resize(360, 740)
  tab.click("Box office")
  tab.click("6. Fenchester")
  tab.click("7. Kipper Bay")
  expect tab.is_visible(css(".ledger td", text: "Kofi"))
    and tab.is_visible(css(".ledger td", showing: "Odile"))
  expect not tab.overflows_horizontally(css(".ledger, .ledger td"))
}

test "where the ledger scrolls sideways, the takings stay in sight" with test_tabs {
  tab = open_game(good_game.after_nights(1))
  tab.resize(each(769, 932), 400)
  tab.click("Box office")
  (window, cell) =
    (tab.bounding_box(css(".ledger")), tab.bounding_box(css(".ledger td", text: "$356.70")))
  expect tab.overflows_horizontally(css(".ledger")) and tab.texts(css(".ledger tbody td")).size == 9
  expect cell.x + cell.width <= window.x + window.width
}

test "on a phone, the same nights stay unfolded when a new one comes in above them" with test_tabs {
  tab = open_save(sample_save)
  tab.resize(390, 844)
  tab.click("Box office")
  tab.click("24. Grand Spa")
  tab.click("26. Milestone")
  tab.click("Skip to the takings")
  tab.click("On to the next town")
  expect tab.texts(css(".ledger tbody td"))[..3]
    == ["27. Kingsmarket", "$5,074.89", "26. Milestone"]
  expect tab.texts(css(".ledger [aria-expanded='true']")) == ["26. Milestone", "24. Grand Spa"]
}
