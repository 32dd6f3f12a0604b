// What tonight will take and tomorrow should, and what each choice of duty would do to those.
// Amounts are in cents.
import ./bill { Bill }
import ./circus { Circus }
import ./duty { Duty }
import ./illness { certainty, chance_of, unwell_sets }
import ./lemmas/figures { strain_changes_no_ticket }
import ./lemmas/parts { parts_change_nothing_else }
import ./route { towns_of }
import ./show { Evening, Show, Worth, crowd_for }
import ./strain { rested }
import ./troupe { Performer, Skill, Troupe }

// `tomorrow` is rounded to a whole dollar, and a tour's last night has none.
pub data Figures { tonight: Int, tomorrow: Int? }

// `offers` has what each duty for each performer would add to the figures, unless it's refused.
pub type Outlook { pub readonly figures: Figures, offers: List<List<Figures?>> }

// Returns none unless the circus is on tour.
pub fn outlook_for(circus: Circus) -> Outlook? {
  claim (result is none) == (circus.season() is not :touring(_, _))
  claim if result is some(outlook) { figures_for(circus) == some(outlook.figures) }

  // Every choice that can be made has an offer, which is what the figures then change by.
  claim if result is some(outlook) {
    every who: Performer {
      every duty: Duty {
        if with_duty(circus, who, duty) is some(chosen) {
          outlook.change_for(who, duty) is some(change)
            and figures_for(chosen) is some(after)
            and is_changed_by(outlook.figures, change, after)
        } else {
          outlook.change_for(who, duty) is none
        }
      }
    }
  }

  mornings = mornings_for(circus.troupe, circus.bill, circus.region().taste)
  now = try figures(circus, mornings)
  offers = Performer.all.map(who => Duty.all.map(duty => offer(circus, mornings, now, who, duty)))
  Outlook { figures: now, offers }
}

// Only the claims use this.
fn figures_for(circus: Circus) -> Figures? {
  figures(circus, mornings_for(circus.troupe, circus.bill, circus.region().taste))
}

spec fn is_changed_by(before: Figures, change: Figures, after: Figures) -> Bool {
  after.tonight == before.tonight + change.tonight
    and (change.tomorrow is none) == (before.tomorrow is none)
    and (after.tomorrow is none) == (before.tomorrow is none)
    and (after.tomorrow else 0) == (before.tomorrow else 0) + (change.tomorrow else 0)
}

fn offer(
  circus: Circus,
  mornings: [Morning],
  now: Figures,
  who: Performer,
  duty: Duty,
) -> Figures? {
  chosen = try with_duty(circus, who, duty)
  (try figures(chosen, mornings)).less(now)
}

pub fn Outlook.change_for(self, who: Performer, duty: Duty) -> Figures? {
  @offers[Int(who)][Int(duty)]
}

// An offer comes from making the move itself, in a copy of the game.
fn with_duty(circus: Circus, who: Performer, duty: Duty) -> Circus? {
  var chosen = circus
  chosen.set_duty(who, duty) catch _ { return none }
  chosen
}

fn Figures.less(self, other: Figures) -> Figures {
  tomorrow = if (@tomorrow, other.tomorrow) is (some(this), some(that)) {
    some(this - that)
  } else {
    none
  }

  Figures { tonight: @tonight - other.tonight, tomorrow }
}

fn figures(circus: Circus, mornings: [Morning]) -> Figures? {
  evening = try circus.tonight()
  show = Show.as_picked(circus.troupe, circus.bill, evening)
  tomorrow =
    next_evening(circus, evening, show).map(next => expected_takings(mornings, circus.bill, next))
  Figures { tonight: show.takings(), tomorrow }
}

// Tomorrow as tonight's show would leave it, before anybody has woken up unwell.
fn next_evening(circus: Circus, tonight: Evening, show: Show) -> Evening? {
  :touring(region, night) = circus.season() else return none
  town = try towns_of(region).get(night + 1)
  Evening {
    turnout: town.turnout,
    taste: tonight.taste,
    fame: show.fame_after(tonight.fame),
    absent: [],
    strains: show.strains_after(tonight),
  }
}

// A ticket's worth and refund on a day when just these people are off. Strain only chooses between
// casts with the same star power, so these hold whatever is done tonight, and are worked out once.
data Morning { unwell: List<Performer>, worth: Worth, refund_each: Int }

fn mornings_for(troupe: Troupe, bill: Bill, taste: Skill) -> List<Morning> {
  unwell_sets().map(unwell => morning_for(unwell, troupe, bill, taste))
}

fn morning_for(unwell: [Performer], troupe: Troupe, bill: Bill, taste: Skill) -> Morning {
  show = Show.as_picked(troupe, bill, Evening {
    turnout: 0,
    taste,
    fame: 0,
    absent: unwell,
    strains: rested,
  })

  Morning { unwell, worth: show.worth, refund_each: show.refund_each() }
}

fn Morning.takings(self, bill: Bill, evening: Evening) -> Int {
  crowd_for(bill.price, @worth, evening.turnout, evening.fame) * (bill.price - @refund_each)
}

// To the nearest dollar. A full house's takings times a chance don't fit in an Int.
fn expected_takings(mornings: [Morning], bill: Bill, evening: Evening) -> Int {
  spec exact = mornings.sum(it => chance_of(it.unwell, evening.strains) * it.takings(bill, evening))
  claim result % 100 == 0
  claim if exact >= 0 {
    (result - 50) * certainty <= exact < (result + 50) * certainty
  }

  var total: i128 = 0
  for morning in mornings {
    total += i128(chance_of(morning.unwell, evening.strains)) * morning.takings(bill, evening)
  }

  Int((total + 50 * certainty) / (100 * certainty)) * 100
}

// Only the claims use this.
fn after_the_show(circus: Circus) -> Circus? {
  var after = circus
  _ = after.perform() catch _ { return none }
  after
}

// A night takes just what was shown for it. Tomorrow's figure is for the evening that then comes,
// in all but who's unwell, and there's such a figure just when the tour goes on.
pub proof fn a_night_goes_as_shown(circus: Circus, after: Circus, shown: Figures) {
  require figures_for(circus) == some(shown) and after_the_show(circus) == some(after)
  claim after.cash == circus.cash + shown.tonight
  claim (shown.tomorrow is none) == (after.season() is not :touring(_, _))

  spec mornings = mornings_for(after.troupe, after.bill, after.region().taste)
  claim if after.tonight() is some(next) {
    shown.tomorrow == some(expected_takings(mornings, after.bill, Evening { ..next, absent: [] }))
  }

  if circus.tonight() is some(evening) {
    parts_change_nothing_else(circus.troupe, circus.bill, evening)
  }
}

// What's worked out once for a set of people gives just what any show without them would take.
pub proof fn mornings_hold_for_any_strains(
  troupe: Troupe,
  bill: Bill,
  evening: Evening,
  morning: Morning,
) {
  require morning == morning_for(evening.absent, troupe, bill, evening.taste)
    and evening.light_duty.is_empty()
  claim morning.takings(bill, evening) == Show(troupe, bill, evening).takings()

  strain_changes_no_ticket(troupe, bill, evening, Evening {
    turnout: 0,
    taste: evening.taste,
    fame: 0,
    absent: evening.absent,
    strains: rested,
  })
}
