import ./acts { Act, roles_of }
import ./bill { Price, Slot }
import ./circus { Circus }
import ./good_game
import ./lessons { all_lessons }
import ./show { crowd_for }
import ./troupe { Performer, Skill }

// The opening night's crowd, and each lesson's refunds saved, bigger crowds and acts saved. In a
// swap, the second act replaces the first.
fn opening_night(
  taught: [(Performer, Skill)],
  off: [Performer],
  swap: (Act, Act)? = none,
  light_duty: [Performer] = [],
) -> (Int, List<(Int, Int, Int)>) {
  var circus = Circus(1)
  for (who, skill) in taught { circus.teach(who, skill) }
  if swap is some((dropped, added)) {
    circus.put_on_bill(circus.bill.acts.find(dropped) else panic("it's on the first bill"), added)
  }

  evening = circus.rehearsal(off, light_duty)
  lessons = all_lessons().filter(lesson => lesson.is_known_by(circus.troupe))
  credits = night_credits(lessons, circus.troupe, circus.bill, evening)
  crowd = Show(circus.troupe, circus.bill, evening).crowd
  (crowd, credits.map(it => (it.refunds_saved, it.drawn, it.acts_saved)))
}

test "an understudy is credited with the refunds that she saved" {
  // Mabel saves three acts, whose shares are $0.21, $0.37 and $0.83. But the tug of war and the
  // lift also bring on three two-star performers, who raise the crowd from 83 to 86.
  expect opening_night([(:mabel, :strength)], [:bruno]) == (86, [(121_26, 6_93, 3)])
}

test "of two understudies, only the one who went on is credited" {
  expect opening_night([(:mabel, :strength), (:odile, :strength)], [:bruno])
    == (86, [(121_26, 6_93, 3), (0, 0, 0)])
}

test "a star that no role needed shares only in the bigger crowds" {
  expect opening_night([(:mabel, :strength), (:mabel, :strength)], [:bruno])
    == (88, [(124_08, 2_88, 3), (0, 8_67, 0)])
}

test "two stars that a role needed share its act by their fees" {
  expect opening_night([(:pip, :magic), (:pip, :magic)], [], swap: (:rabbit, :sleeper))
    == (93, [(13_02, 86, 1), (39_06, 2_58, 1)])
}

test "two people who were both needed split the act" {
  (crowd, [mabel, kofi]) = opening_night(
    [(:mabel, :strength), (:kofi, :strength)],
    [:bruno],
    swap: (:barbell, :pyramid),
  ) else panic("there are two lessons")
  expect crowd == 90 and (mabel.0, mabel.2) == (123_30, 3) and (kofi.0, kofi.2) == (25_20, 1)
  expect mabel.0 + mabel.1 + kofi.0 + kofi.1 == 154_77
}

test "stars that were never called on earn nothing" {
  expect opening_night([(:mabel, :strength), (:pip, :aerial)], []).1 == [(0, 0, 0), (0, 0, 0)]
}

test "an understudy is credited for letting a colleague sit out" {
  expect opening_night([(:mabel, :strength)], [], light_duty: [:bruno]) == (86, [(121_26, 5_18, 3)])
}

test "light duty earns nothing for a lesson that had no part in it" {
  expect opening_night([(:mabel, :strength)], [], light_duty: [:kofi]) == (86, [(0, 0, 0)])
}

// The first day's troupe on the same night: each act's star power, or none if it's canceled, and
// the takings. Each act is taken from a whole show, in which those who sat it out are off.
fn plain_first_day(real: Show, troupe: Troupe, bill: Bill, evening: Evening) -> (List<Int?>, Int) {
  var powers = List<Int?>(), worth = real.worth, kept = 0
  for slot, turn in real.turns {
    var absent = copy evening.absent
    for who in evening.light_duty {
      if turn.role_of(who) is none { absent.push(who) }
    }

    first = Show(Troupe(), bill, Evening { ..evening, absent }).turns[slot]
    powers.push(first.cast.map(_ => first.star_power(Troupe())))
    worth += first.star_power(Troupe()) - turn.star_power(troupe)
    if first.cast is not none { kept += first.share }
  }

  (powers, crowd_for(bill.price, worth, evening.turnout, evening.fame) * kept)
}

// What a lesson is due before any rounding, and how many times its bigger crowds are rounded.
data Due { drawn: F64 = 0.0, refunds_saved: F64 = 0.0, acts_saved: Int = 0, roundings: Int = 0 }

// The rule as README.md words it, in fractions of a cent.
fn plain_dues(troupe: Troupe, bill: Bill, evening: Evening) -> Map<Lesson, Due> {
  real = Show(troupe, bill, evening)
  (first_powers, first_takings) = plain_first_day(real, troupe, bill, evening)
  var dues = Map<Lesson, Due>(), rest = real.takings() - first_takings
  for slot, turn in real.turns {
    if turn.cast is none or first_powers[slot] is not none { continue }
    rest -= real.crowd * turn.share
    for (lesson, fraction) in fee_fractions(turn, troupe, only_needed: true) {
      edit due = dues.get_or_insert(lesson, Due {})
      due.refunds_saved += F64(real.crowd * turn.share) * fraction
      due.acts_saved += 1
    }
  }

  all_extra = real.turns.sum(turn => turn.star_power(troupe)) - first_powers.sum(it => it else 0)
  for slot, turn in real.turns {
    extra = turn.star_power(troupe) - (first_powers[slot] else 0)
    if extra == 0 { continue }
    for (lesson, fraction) in fee_fractions(turn, troupe, only_needed: false) {
      edit due = dues.get_or_insert(lesson, Due {})
      due.drawn += F64(rest * extra) / F64(all_extra) * fraction
      due.roundings += 2
    }
  }

  dues
}

// The cast's bought stars, each with its fraction of all their fees.
fn fee_fractions(turn: Turn, troupe: Troupe, only_needed: Bool) -> List<(Lesson, F64)> {
  var bought = List<Lesson>()
  for i, who in turn.cast else [] {
    role = roles_of(turn.act)[i]
    last = if only_needed { role.level } else { troupe.level(who, role.skill) }
    for star in who.first_level(role.skill) + 1..=last {
      bought.push(Lesson { who, skill: role.skill, star })
    }
  }

  bought.map(lesson => (lesson, F64(lesson.fee()) / F64(bought.sum(it => it.fee()))))
}

fn check_against_plain_dues(troupe: Troupe, bill: Bill, evening: Evening) {
  dues = plain_dues(troupe, bill, evening)
  credits = night_credits(all_lessons(), troupe, bill, evening)
  real = Show(troupe, bill, evening)
  first_takings = plain_first_day(real, troupe, bill, evening).1
  expect credits.sum(credit => credit.earned()) == real.takings() - first_takings
  if evening.light_duty.is_empty() {
    expect first_takings == Show(Troupe(), bill, evening).takings()
  }

  for i, lesson in all_lessons() {
    (credit, due) = (credits[i], dues.get(lesson) else Due {})
    expect credit.acts_saved == due.acts_saved
    expect (F64(credit.refunds_saved) - due.refunds_saved).abs() <= F64(due.acts_saved)
    expect (F64(credit.drawn) - due.drawn).abs() <= F64(due.roundings)
  }
}

test "any night's credits are what a plain count makes them, within a cent for each split" (
  taught: List<Lesson>,
  changes: List<(Slot, Act)>,
  price: Price,
  evening: Evening,
) {
  var troupe = Troupe(), bill = Bill()
  for lesson in taught { troupe.set_level(lesson.who, lesson.skill, lesson.star) }
  for (slot, act) in changes { _ = bill.replace(slot, act) }
  bill.price = price
  check_against_plain_dues(troupe, bill, evening)
}

test "on every night of a good game, the credits are what a plain count makes them" {
  for tour in good_game.after_nights(30).tours {
    for evening in tour.evenings { check_against_plain_dues(tour.troupe, tour.bill, evening) }
  }
}

test "a grand night's credits match a plain count, with any one or two on light duty" {
  tour = good_game.after_nights(30).tours[each(3, 4)]
  for first in Performer.all {
    for second in Performer.all[Int(first)..] {
      light_duty = Performer.all.filter(who => who == first or who == second)
      check_against_plain_dues(tour.troupe, tour.bill, Evening { ..tour.evenings[1], light_duty })
    }
  }
}
