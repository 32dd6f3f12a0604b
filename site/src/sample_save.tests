// The sample save, golden/night_27.json, has to go on opening as it did. Don't write it again to
// make these pass: if they fail, a change has rewritten the ledgers of the games that people have.
import json
import test_tabs { css }
import ./driving {
  figures, note, offer, on_light_duty, open_save, rows_of, sample_save, saved, standing,
}
import ./rules/circus { Circus }
import ./rules/good_game
import ./rules/lessons { Lesson }
import ./rules/payoff { payoffs }
import ./rules/show { Show }
import ./rules/troupe { Troupe }
import ./words { money }

test "the sample save's nights took what they took" {
  circus = json.decode<Circus>(sample_save)
  expect circus.nights().map(night => night.show.takings()) == [
    356_70, 560_00, 269_70, 388_62, 244_90, 700_90,
    824_00, 1_040_00, 425_72, 1_272_00, 214_76, 966_96,
    990_26, 612_54, 2_198_16, 836_00, 1_171_92, 1_978_20,
    2_832_00, 1_094_35, 1_360_00, 4_144_00, 438_06, 1_854_20,
    4_443_10, 2_339_30,
  ]
}

test "the sample save's lessons share what it took beyond the first day's troupe" {
  circus = json.decode<Circus>(sample_save)
  expect circus.tours.sum(tour => tour.evenings.sum(it => Show(Troupe(), tour.bill, it).takings()))
    == 10_122_02
  credits = Map.of(payoffs(circus), payoff => (payoff.lesson, payoff.credit))
  expect credits.size == 10 and credits.values().sum(credit => credit.earned()) == 23_434_33
  expect credits.get(Lesson { who: :kofi, skill: :tumbling, star: 2 })?.acts_saved == some(18)
  expect credits.get(Lesson { who: :pip, skill: :strength, star: 1 })?.earned() == some(0)
}

test "the sample save's lessons earn what they did before people kept their usual parts" {
  expect payoffs(json.decode<Circus>(sample_save))
      .map(it => (it.credit.drawn, it.credit.refunds_saved))
    == [
      (40_05, 1_643_96), (91_96, 2_563_21), (194_01, 3_237_80), (3_71, 169_36), (0, 0),
      (201_90, 6_160_48), (36_32, 1_412_70), (151_30, 5_857_52), (22_90, 959_04), (15_33, 672_78),
    ]
}

test "the same seed and the same moves still make the same game" {
  expect json.decode<Circus>(sample_save) == good_game.after_nights(26)
}

test "the sample save opens where it was left, with its ledger" with test_tabs {
  tab = open_save(sample_save)
  expect standing(tab) == ["$14,506.35", "84", "$33,556.35"]
  expect tab.texts(css(".itinerary hgroup :is(h2, p)"))
    == ["Kingsmarket", "Night 3 of 6, tour 5: The Capital Road", "They love strength acts there."]
  expect tab.texts(css(".goal dd")) == ["$45,000"]
  expect note(tab).starts_with("Suki has a streaming cold.")

  tab.click("Box office")
  rows = rows_of(tab, ".ledger").map(row => row.join("|"))
  expect rows.size == 26
  expect rows[..4] == [
    "26|Milestone||||149|$15.70|$0.00|$2,339.30",
    "25|Tollgate||||283|$15.70|$0.00|$4,443.10",
    "24|Grand Spa|Odile||Crossing the Sky, The Floating Sleeper and The Ring of Steel|365|$16.00|$3,985.80|$1,854.20",
    "23|Mist|Mabel and Pip||Crossing the Sky, Club Passing, Human Pyramid and The Ring of Steel|98|$16.00|$1,129.94|$438.06",
  ]

  // The tours sold 660 tickets at $5, 746 at $8, 972 at $11, 1,199 at $16 and 432 at $15.70.
  expect tab.texts(css(".totals dd")) == ["$45,926.40", "$12,370.05", "$33,556.35"]
  expect tab.texts(css(".training-totals dd")) == ["$4,350", "$23,434.33"]

  // Grand Spa's $5,840 of sales are the most, so the chart's scale has to hold them.
  expect tab.texts(css("text.axis")) == ["$0", "$3,000", "$6,000"]
  expect tab.count(
    css(".night[data-tip='Grand Spa, without Odile: $1,854.20 taken, $3,985.80 refunded']")
  ) == 1

  // Each lesson's bar has a piece for each tour.
  for payoff in payoffs(json.decode<Circus>(sample_save)) {
    for i, earned in payoff.by_tour {
      expect tab.count(css(".earned.tour-{i + 1}[data-tip='Tour {i + 1}: {money(earned)}']")) >= 1
    }
  }
}

test "the sample save opens with nobody on light duty, and with its figures" with test_tabs {
  tab = open_save(sample_save)
  expect on_light_duty(tab) == [] and figures(tab) == ["$5,074.89", "$2,422"]
  expect tab.is_disabled("Light duty for Suki") and tab.count(css(".offer")) == 10
  expect offer(tab, "Night off for Bruno") == ["−$2,906.75 tonight", "+$621 tomorrow"]
  expect offer(tab, "Light duty for Bruno") == ["−$73.02 tonight", "+$297 tomorrow"]
  tab.click("Light duty for Bruno")
  tab.click("Skip to the takings")
  expect saved(tab).strains[1] == 19
}
