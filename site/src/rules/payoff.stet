// Which training paid off. Every night is staged again without it, with the same bill, price, fame
// and absences, and the training is credited with the difference. Amounts are in cents.
import ./circus { Circus, Tour }
import ./lessons { fee }
import ./show { Evening, Show }
import ./troupe { Level, Performer, Skill, Troupe }

// A course hasn't toured until there's been a show with all of its stars. Tours count from 1.
pub type Verdict = not_toured | not_repaid | repaid(tour: Int)

// All the lessons that one performer has had in one skill. What they earned is split in two ways:
// into `drawn` and `refunds_saved`, and by tour.
pub data Payoff {
  who: Performer,
  skill: Skill,
  level: Level,
  fees: Int,
  drawn: Int = 0,
  refunds_saved: Int = 0,
  acts_saved: Int = 0,
  by_tour: List<Int> = [],
  verdict: Verdict = :not_toured,
}

pub fn Payoff.earned(self) -> Int { @drawn + @refunds_saved }

// What a tour took, less what it would have taken if this performer had had no lessons in the
// skill.
spec fn difference_made(tour: Tour, who: Performer, skill: Skill) -> Int {
  untrained = tour.troupe.supposing(who, skill, who.first_level(skill))
  tour.evenings.sum(evening => night_difference(tour, untrained, evening))
}

// Only the claims use this. It isn't a spec function, since one of those can't build a Show.
fn night_difference(tour: Tour, untrained: Troupe, evening: Evening) -> Int {
  Show(tour.troupe, tour.bill, evening).takings() - Show(untrained, tour.bill, evening).takings()
}

spec fn is_credited(payoff: Payoff, tours: [Tour]) -> Bool {
  payoff.by_tour.size == tours.size
    and (every i, tour in tours {
      payoff.by_tour[i] == difference_made(tour, payoff.who, payoff.skill)
    })
    and payoff.drawn + payoff.refunds_saved == payoff.by_tour.sum()
}

// Whether, in the first `count` tours, it was taken on the road with all its stars, and earned its
// fees.
spec fn has_paid_off(payoff: Payoff, tours: [Tour], count: Int) -> Bool {
  payoff.by_tour[..count].sum() >= payoff.fees and any i in 0..count {
    tours[i].evenings.size > 0 and tours[i].troupe.level(payoff.who, payoff.skill) == payoff.level
  }
}

// The tour that's named is the first by whose end it had paid off.
spec fn is_judged(payoff: Payoff, tours: [Tour]) -> Bool {
  if payoff.verdict is :repaid(named) {
    1 <= named <= tours.size
      and has_paid_off(payoff, tours, named)
      and every count in 1..named { not has_paid_off(payoff, tours, count) }
  } else {
    every count in 1..=tours.size { not has_paid_off(payoff, tours, count) }
  }
}

pub fn payoffs(circus: Circus) -> List<Payoff> {
  claim every payoff in result { is_credited(payoff, circus.tours) }
  claim every payoff in result { is_judged(payoff, circus.tours) }

  shows = circus.tours.map(tour => tour.shows())
  Performer.all.flat_map(
    who => Skill.all
      .filter(skill => circus.troupe.level(who, skill) > who.first_level(skill))
      .map(skill => payoff_for(who, skill, circus, shows))
  )
}

fn payoff_for(who: Performer, skill: Skill, circus: Circus, shows: [List<Show>]) -> Payoff {
  proved require shows == circus.tours.map(tour => tour.shows())
  claim result.who == who and result.skill == skill and is_credited(result, circus.tours)
  claim is_judged(result, circus.tours)

  level = circus.troupe.level(who, skill)
  var payoff = Payoff { who, skill, level, fees: fees_up_to(level, who, skill) }
  for i, tour in circus.tours {
    // The tours so far have been credited.
    invariant payoff.who == who and payoff.skill == skill and is_credited(payoff, circus.tours[..i])

    payoff.add_tour(tour, shows[i])
  }

  debut = circus.tours.find_where(
    tour => not tour.evenings.is_empty() and tour.troupe.level(who, skill) == payoff.level
  )
  payoff.verdict = judge(payoff.by_tour, payoff.fees, debut)
  payoff
}

// `debut` is the index of the first tour that had all the stars. The earlier stars may have earned
// the fees before that, but the last one can't pay off before it's been used.
fn judge(by_tour: [Int], fees: Int, debut: Size?) -> Verdict {
  claim (result is :not_toured) == (debut is none)
  claim if debut is some(first) and result is :repaid(named) {
    first < named <= by_tour.size
      and by_tour[..named].sum() >= fees
      and every count in first + 1..named { by_tour[..count].sum() < fees }
  }

  claim if debut is some(first) and result is :not_repaid {
    every count in first + 1..=by_tour.size { by_tour[..count].sum() < fees }
  }

  first = debut else return :not_toured
  for count in first + 1..=by_tour.size {
    if by_tour[..count].sum() >= fees { return :repaid(count) }
  }

  :not_repaid
}

fn fees_up_to(level: Level, who: Performer, skill: Skill) -> Int {
  var fees = 0
  for had in who.first_level(skill)..level { fees += fee(who, skill, had + 1) }
  fees
}

fn Payoff.add_tour(edit self, tour: Tour, shows: [Show]) {
  proved require shows == tour.shows()
  claim @who == old @who and @skill == old @skill
  claim @by_tour.size == old @by_tour.size + 1 and @by_tour[..old @by_tour.size] == old @by_tour
  claim @by_tour[old @by_tour.size] == difference_made(tour, @who, @skill)
  claim @drawn + @refunds_saved
    == old @drawn + old @refunds_saved + difference_made(tour, @who, @skill)

  earned_before = @earned()
  untrained = tour.troupe.supposing(@who, @skill, @who.first_level(@skill))
  if untrained != tour.troupe {
    for night, evening in tour.evenings {
      invariant @drawn + @refunds_saved
        == earned_before + tour.evenings[..night].sum(it => night_difference(tour, untrained, it))

      @add_night(shows[night], Show(untrained, tour.bill, evening))
    }
  }

  @by_tour.push(@earned() - earned_before)
}

fn Payoff.add_night(edit self, given: Show, without: Show) {
  claim if given.price == without.price {
    @drawn + @refunds_saved == old @drawn + old @refunds_saved + given.takings() - without.takings()
  }

  @drawn += (given.crowd - without.crowd) * (without.price - without.refund_each())
  @refunds_saved += given.crowd * (without.refund_each() - given.refund_each())
  @acts_saved += without.canceled() - given.canceled()
}
