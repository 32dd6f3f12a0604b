import json
import ./good_game
import ./setups { after_opening_night }
import ./show { Show }
import ./troupe { Performer, Skill, Troupe }

test "an understudy's first night doesn't earn her fee" {
  [payoff] = payoffs(after_opening_night([(:mabel, :strength)])) else panic("there's one lesson")
  expect payoff.lesson.fee() == 150_00
  expect payoff.credit == Credit { drawn: 3 * (400 - 169), refunds_saved: 86 * 141, acts_saved: 3 }
  expect payoff.by_tour == [128_19] and payoff.verdict == :not_repaid
}

test "a skill that was never called on earns nothing, for either of its stars" {
  expect payoffs(after_opening_night([(:pip, :aerial), (:pip, :aerial)]))
    == [1, 2].map(star => Payoff {
      lesson: Lesson { who: :pip, skill: :aerial, star },
      credit: Credit {},
      by_tour: [0],
      verdict: :not_repaid,
    })
}

test "a lesson earns nothing on the tours before it" {
  var circus = after_opening_night([])
  for _ in 0..5 { _ = circus.perform() }
  circus.teach(:kofi, :juggling)
  circus.set_out()
  _ = circus.perform()
  [payoff] = payoffs(circus) else panic("there's one lesson")
  expect payoff.by_tour[0] == 0 and payoff.credit.refunds_saved == 0
  expect (payoff.credit.drawn > 0) == not circus.tours[1].evenings[0].absent.has(:kofi)
}

test "a lesson is repaid on the tour when its earnings reach its fee" {
  expect judge([100, 0, 50, 900], 150, true) == :repaid(3)
  expect judge([100, 0, 49, 900], 150, true) == :repaid(4)
  expect judge([100, 0, 49], 150, true) == :not_repaid
}

test "no training ever loses takings" (
  seed: u32,
  first: (Performer, Skill),
  second: (Performer, Skill),
) {
  var circus = Circus(seed)
  for (who, skill) in [first, second] {
    if circus.why_not_teach(who, skill) is none { circus.teach(who, skill) }
  }

  circus.set_out()
  for _ in 0..6 { _ = circus.perform() }
  for payoff in payoffs(circus) {
    expect payoff.credit.drawn >= 0 and payoff.credit.refunds_saved >= 0
  }
}

test "over a good game, each lesson's fee and earnings are what a plain count makes them" {
  circus = good_game.after_nights(30)
  rows = payoffs(circus)
  lessons = rows.map(payoff => payoff.lesson)
  expect lessons.map(it => "{it.who.name} {it.skill.name} {it.star}: {it.fee() / 100}") == [
    "mabel balance 2: 450", "mabel strength 1: 150", "bruno strength 3: 800", "pip balance 1: 150",
    "pip strength 1: 150", "odile balance 3: 800", "odile magic 2: 450", "kofi tumbling 2: 450",
    "suki tumbling 3: 800", "suki clowning 1: 150",
  ]

  var totals = List.filled(lessons.size, Credit {})
  for at, tour in circus.tours {
    var gain = 0
    for evening in tour.evenings {
      gain += Show(tour.troupe, tour.bill, evening).takings()
      gain -= Show(Troupe(), tour.bill, evening).takings()
      for i, credit in night_credits(lessons, tour.troupe, tour.bill, evening) {
        totals[i].drawn += credit.drawn
        totals[i].refunds_saved += credit.refunds_saved
        totals[i].acts_saved += credit.acts_saved
      }
    }

    expect rows.sum(payoff => payoff.by_tour[at]) == gain
  }

  expect rows.map(payoff => payoff.credit) == totals
}

test "a save is still judged if its first tour's stars were edited by hand" (edited: Troupe) {
  var circus = after_opening_night([])
  for _ in 0..5 { _ = circus.perform() }
  before = `"region":"fens","troupe":`
  text = json.encode(circus).replace(before + json.encode(Troupe()), before + json.encode(edited))
  loaded = json.decode<Circus>(text)
  expect loaded.tours[0].troupe == edited
  expect payoffs(loaded).all(payoff => payoff.by_tour[0] >= 0)
}
