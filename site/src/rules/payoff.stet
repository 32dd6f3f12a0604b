// Which lessons paid off, going by their credits for every night so far. Amounts are in cents.
import ./circus { Circus, Tour }
import ./credit { Credit, add_up, earnings, lists_all_known, night_credits, night_gain }
import ./lessons { Lesson, all_lessons }

// A lesson hasn't toured until there's been a show since it was bought. Tours count from 1.
pub type Verdict = not_toured | not_repaid | repaid(tour: Int)

// What one lesson has earned, in all and on each tour.
pub data Payoff { lesson: Lesson, credit: Credit, by_tour: List<Int>, verdict: Verdict }

// The tour that's named is the first by whose end the lesson had earned its own fee.
spec fn is_judged(verdict: Verdict, by_tour: [Int], fee: Int) -> Bool {
  if verdict is :repaid(named) {
    1 <= named <= by_tour.size
      and by_tour[..named].sum() >= fee
      and every count in 1..named { by_tour[..count].sum() < fee }
  } else {
    every count in 1..=by_tour.size { by_tour[..count].sum() < fee }
  }
}

spec fn tour_gain(tour: Tour) -> Int {
  tour.evenings.sum(evening => night_gain(tour.troupe, tour.bill, evening))
}

spec fn earned_on(tour: Tour, lessons: [Lesson], i: Int) -> Int {
  require 0 <= i < lessons.size and lists_all_known(lessons, tour.troupe)

  tour.evenings.sum(evening => earnings(night_credits(lessons, tour.troupe, tour.bill, evening)[i]))
}

pub fn payoffs(circus: Circus) -> List<Payoff> {
  claim result.map(payoff => payoff.lesson) == lessons_bought(circus)
  claim every payoff in result {
    payoff.by_tour.size == circus.tours.size and earnings(payoff.credit) == payoff.by_tour.sum()
  }

  // A lesson's earnings on a tour are its credits for those nights, and never less than nothing.
  claim every i, payoff in result {
    every at, tour in circus.tours {
      payoff.by_tour[at] == earned_on(tour, lessons_bought(circus), i) and payoff.by_tour[at] >= 0
    }
  }

  // On every tour, the lessons share all that was gained, to the cent.
  claim every at, tour in circus.tours {
    result.sum(payoff => payoff.by_tour[at]) == tour_gain(tour)
  }

  claim every payoff in result {
    (payoff.verdict is :not_toured) == not has_toured(payoff.lesson, circus.tours)
  }

  claim every payoff in result {
    is_judged(payoff.verdict, payoff.by_tour, payoff.lesson.fee())
  }

  lessons = lessons_bought(circus)
  tours = circus.tours.map(tour => tour_credits(lessons, tour))
  totals = add_up(tours, lessons.size)
  List.filled_by(lessons.size, i => {
    by_tour = tours.map(credits => credits[i].earned())
    verdict = judge(by_tour, lessons[i].fee(), has_toured(lessons[i], circus.tours))
    Payoff { lesson: lessons[i], credit: totals[i], by_tour, verdict }
  })
}

// An earlier tour can only have a star that today's troupe lacks if the save was edited by hand.
fn lessons_bought(circus: Circus) -> List<Lesson> {
  claim every lesson: Lesson {
    result.has(lesson)
      == (lesson.is_known_by(circus.troupe)
        or any tour in circus.tours { lesson.is_known_by(tour.troupe) })
  }

  all_lessons().filter(
    lesson => lesson.is_known_by(circus.troupe)
      or circus.tours.any(tour => lesson.is_known_by(tour.troupe))
  )
}

fn tour_credits(lessons: [Lesson], tour: Tour) -> List<Credit> {
  proved require lists_all_known(lessons, tour.troupe)
  claim result.size == lessons.size and result.sum(credit => earnings(credit)) == tour_gain(tour)
  claim every i, credit in result {
    earnings(credit) == earned_on(tour, lessons, i) and earnings(credit) >= 0
  }

  claim every i, credit in result {
    earnings(credit) == 0 or (tour.evenings.size > 0 and lessons[i].is_known_by(tour.troupe))
  }

  nights = tour.evenings.map(evening => night_credits(lessons, tour.troupe, tour.bill, evening))
  add_up(nights, lessons.size)
}

fn has_toured(lesson: Lesson, tours: [Tour]) -> Bool {
  claim result == any tour in tours {
    tour.evenings.size > 0 and tour.troupe.level(lesson.who, lesson.skill) >= lesson.star
  }

  tours.any(tour => not tour.evenings.is_empty() and lesson.is_known_by(tour.troupe))
}

fn judge(by_tour: [Int], fee: Int, is_toured: Bool) -> Verdict {
  claim is_judged(result, by_tour, fee)
  claim result is :repaid(_) or (result is :not_toured) == not is_toured

  for count in 1..=by_tour.size {
    if by_tour[..count].sum() >= fee { return :repaid(count) }
  }

  if is_toured { :not_repaid } else { :not_toured }
}
