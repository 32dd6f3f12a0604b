import ./good_game

// With this seed, Bruno is unwell on opening night.
const bruno_unwell = 36

fn after_opening_night(lessons: [(Performer, Skill)]) -> Circus {
  var circus = Circus(bruno_unwell)
  for (who, skill) in lessons { circus.teach(who, skill) }
  circus.set_out()
  _ = circus.perform()
  circus
}

test "an understudy is credited with the refunds that she saved" {
  // Mabel saves three acts, whose shares are $0.21, $0.37 and $0.83. But the tug of war and the
  // lift also bring on three two-star performers, who raise the crowd from 83 to 86.
  [payoff] = payoffs(after_opening_night([(:mabel, :strength)])) else panic("there's one course")
  expect (payoff.fees, payoff.acts_saved) == (150_00, 3)
  expect payoff.refunds_saved == 86 * 141 and payoff.drawn == 3 * (400 - 169)
  expect payoff.by_tour == [128_19] and payoff.verdict == :not_repaid
}

test "a skill that was never called on earns nothing" {
  [payoff] = payoffs(after_opening_night([(:pip, :aerial), (:pip, :aerial)]))
    else panic("there's one course")
  expect payoff == Payoff {
    who: :pip,
    skill: :aerial,
    level: 2,
    fees: 600_00,
    by_tour: [0],
    verdict: :not_repaid,
  }
}

test "a lesson earns nothing on the tours before it" {
  var circus = after_opening_night([])
  for _ in 0..5 { _ = circus.perform() }
  circus.teach(:kofi, :juggling)
  circus.set_out()
  _ = circus.perform()
  [payoff] = payoffs(circus) else panic("there's one course")
  expect payoff.by_tour[0] == 0 and payoff.refunds_saved == 0
  expect (payoff.drawn > 0) == not circus.tours[1].evenings[0].absent.has(:kofi)
}

test "training is repaid on the tour when its earnings reach its fees" {
  expect judge([100, 0, 50, 900], 150, 0) == :repaid(3)
  expect judge([100, 0, 50, 900], 150, 3) == :repaid(4)
}

test "no training ever loses takings" (
  seed: u32,
  first: (Performer, Skill),
  second: (Performer, Skill),
) {
  var circus = Circus(seed)
  for (who, skill) in [first, second] {
    if circus.why_not_teach(who, skill) is none { circus.teach(who, skill) }
  }

  circus.set_out()
  for _ in 0..6 { _ = circus.perform() }
  for payoff in payoffs(circus) { expect payoff.drawn >= 0 and payoff.refunds_saved >= 0 }
}

test "over a good game, each course's fees and earnings are what a plain count makes them" {
  circus = good_game.after_nights(30)
  courses = payoffs(circus)
  expect courses.map(it => "{it.who.name} {it.skill.name} {it.level}: {it.fees / 100}") == [
    "mabel balance 2: 450", "mabel strength 1: 150", "bruno strength 3: 800", "pip balance 1: 150",
    "pip strength 1: 150", "odile balance 3: 800", "odile magic 2: 450", "kofi tumbling 2: 450",
    "suki tumbling 3: 800", "suki clowning 1: 150",
  ]

  for course in courses {
    var drawn = 0, refunds_saved = 0, acts_saved = 0
    for tour in circus.tours {
      var untrained = copy tour.troupe
      untrained.set_level(course.who, course.skill, Troupe().level(course.who, course.skill))
      for evening in tour.evenings {
        given = Show(tour.troupe, tour.bill, evening)
        without = Show(untrained, tour.bill, evening)
        for slot, turn in without.turns {
          if turn.cast is not none {
            drawn += (given.crowd - without.crowd) * turn.share
          } else if given.turns[slot].cast is not none {
            refunds_saved += given.crowd * turn.share
            acts_saved += 1
          }
        }
      }
    }

    expect (course.drawn, course.refunds_saved, course.acts_saved)
      == (drawn, refunds_saved, acts_saved)
  }
}
