// Which training paid off. Every night is staged again without it, with the same bill, price, fame
// and absences, and the training is credited with the difference. Amounts are in cents.
import ./circus { Circus, Tour }
import ./lessons { fee }
import ./show { Show }
import ./troupe { Level, Performer, Skill }

// All the lessons that one performer has had in one skill. What they earned is split in two ways:
// into `drawn` and `refunds_saved`, and by tour.
pub data Payoff {
  who: Performer,
  skill: Skill,
  level: Level,
  fees: Int,
  drawn: Int = 0,
  refunds_saved: Int = 0,
  acts_saved: Int = 0,
  by_tour: List<Int> = [],
}

pub fn Payoff.earned(self) -> Int { @drawn + @refunds_saved }

// The number of the tour by whose end it had earned all its fees.
pub fn Payoff.repaid_on(self) -> Int? {
  for tours in 1..=@by_tour.size {
    if @by_tour[..tours].sum() >= @fees { return tours }
  }

  none
}

pub fn payoffs(circus: Circus) -> List<Payoff> {
  shows = circus.tours.map(tour => tour.shows())
  var found = List<Payoff>()
  for who in Performer.all {
    for skill in Skill.all {
      level = circus.troupe.level(who, skill)
      if level <= who.first_level(skill) { continue }
      var payoff = Payoff { who, skill, level, fees: fees_up_to(level, who, skill) }
      for i, tour in circus.tours { payoff.add_tour(tour, shows[i]) }
      found.push(payoff)
    }
  }

  found
}

fn fees_up_to(level: Level, who: Performer, skill: Skill) -> Int {
  var fees = 0
  for had in who.first_level(skill)..level { fees += fee(who, skill, had + 1) }
  fees
}

fn Payoff.add_tour(edit self, tour: Tour, shows: [Show]) {
  earned_before = @earned()
  untrained = tour.troupe.supposing(@who, @skill, @who.first_level(@skill))
  if untrained != tour.troupe {
    for night, evening in tour.evenings {
      @add_night(shows[night], Show(untrained, tour.bill, evening))
    }
  }

  @by_tour.push(@earned() - earned_before)
}

fn Payoff.add_night(edit self, given: Show, without: Show) {
  claim if given.price == without.price {
    @drawn + @refunds_saved == old @drawn + old @refunds_saved + given.takings() - without.takings()
  }

  @drawn += (given.crowd - without.crowd) * (without.price - without.refund_each())
  @refunds_saved += given.crowd * (without.refund_each() - given.refund_each())
  @acts_saved += without.canceled() - given.canceled()
}
