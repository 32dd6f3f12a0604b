// What tonight will take and tomorrow should, and what each choice of duty would do to those.
// Amounts are in cents.
import ./absences { Duty, certainty, chance_of, rested, strains_after, unwell_sets }
import ./bill { Bill }
import ./circus { Circus }
import ./route { towns_of }
import ./show { Evening, Show, Worth, crowd_for }
import ./troupe { Performer, Skill, Troupe }

// `tomorrow` is in whole dollars' worth of cents, and a tour's last night has none.
pub data Figures { tonight: Int, tomorrow: Int? }

// A choice that the player can make, and how much it would add to each figure.
pub data Offer { who: Performer, duty: Duty, change: Figures }

pub data Outlook { figures: Figures, offers: List<Offer> }

// Returns none unless the circus is on tour.
pub fn outlook_for(circus: Circus) -> Outlook? {
  mornings = mornings_for(circus.troupe, circus.bill, circus.region().taste)
  now = try figures(circus, mornings)
  var offers = List<Offer>()
  for who in Performer.all {
    for duty in Duty.all {
      chosen = with_duty(circus, who, duty) else continue
      then = figures(chosen, mornings) else continue
      offers.push(Offer { who, duty, change: then.less(now) })
    }
  }

  Outlook { figures: now, offers }
}

pub fn Outlook.change_for(self, who: Performer, duty: Duty) -> Figures? {
  (try @offers.first_where(offer => offer.who == who and offer.duty == duty)).change
}

// An offer comes from making the move itself, in a copy of the game.
fn with_duty(circus: Circus, who: Performer, duty: Duty) -> Circus? {
  var chosen = circus
  chosen.set_duty(who, duty) catch _ { return none }
  chosen
}

fn Figures.less(self, other: Figures) -> Figures {
  tomorrow = if (@tomorrow, other.tomorrow) is (some(this), some(that)) {
    some(this - that)
  } else {
    none
  }

  Figures { tonight: @tonight - other.tonight, tomorrow }
}

fn figures(circus: Circus, mornings: [Morning]) -> Figures? {
  evening = try circus.tonight()
  show = Show(circus.troupe, circus.bill, evening)
  tomorrow =
    next_evening(circus, evening, show).map(next => expected_takings(mornings, circus.bill, next))
  Figures { tonight: show.takings(), tomorrow }
}

// Tomorrow as tonight's show would leave it, before anybody has woken up unwell.
fn next_evening(circus: Circus, tonight: Evening, show: Show) -> Evening? {
  :touring(region, night) = circus.season() else return none
  town = try towns_of(region).get(night + 1)
  Evening {
    turnout: town.turnout,
    taste: tonight.taste,
    fame: show.fame_after(tonight.fame),
    absent: [],
    strains: strains_after(tonight, show),
  }
}

// A ticket's worth and refund on a day when just these people are off. Strain only chooses between
// casts with the same star power, so these hold whatever is done tonight, and are worked out once.
data Morning { unwell: List<Performer>, worth: Worth, refund_each: Int }

fn mornings_for(troupe: Troupe, bill: Bill, taste: Skill) -> List<Morning> {
  unwell_sets().map(unwell => {
    show =
      Show(troupe, bill, Evening { turnout: 0, taste, fame: 0, absent: unwell, strains: rested })
    Morning { unwell, worth: show.worth, refund_each: show.refund_each() }
  })
}

fn Morning.takings(self, bill: Bill, evening: Evening) -> Int {
  crowd_for(bill.price, @worth, evening.turnout, evening.fame) * (bill.price - @refund_each)
}

// To the nearest dollar. A full house's takings times a chance don't fit in an Int.
fn expected_takings(mornings: [Morning], bill: Bill, evening: Evening) -> Int {
  var total: i128 = 0
  for morning in mornings {
    total += i128(chance_of(morning.unwell, evening.strains)) * morning.takings(bill, evening)
  }

  Int((total + 50 * certainty) / (100 * certainty)) * 100
}
