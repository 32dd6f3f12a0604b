// A whole game. Lessons, apparatus and the bill are settled in winter quarters, and then hold for a
// tour. Amounts are in cents.
import json { Json }
import ./acts { Act, Apparatus, roles_of }
import ./bill { Bill, Price, Slot, bill_size }
import ./casting { has_cast }
import ./cover { can_stage }
import ./duty { Absence, Duty, Roster, most_on_light_duty }
import ./illness { unwell }
import ./lessons { fee, lessons_per_winter }
import ./refusal { Refusal, refuse_if }
import ./route { Region, Town, nights_per_tour, towns_of }
import ./show { Evening, Fame, Show }
import ./strain { Strains, rested }
import ./troupe { Level, Performer, Skill, Troupe }

pub const first_cash = 700_00

// A tour as it has been played so far. Its shows are worked out again from this when they're
// needed.
pub data Tour { region: Region, troupe: Troupe, bill: Bill, evenings: List<Evening> }
  where evenings.size <= nights_per_tour

pub data Night {
  region: Region,
  town: Town,
  absent: List<Performer>,
  light_duty: List<Performer>,
  show: Show,
}

fn Tour.nights(self) -> List<Night> {
  List.filled_by(@evenings.size, i => Night {
    region: @region,
    town: towns_of(@region)[i],
    absent: @evenings[i].absent,
    light_duty: @evenings[i].light_duty,
    show: Show(@troupe, @bill, @evenings[i]),
  })
}

pub type Circus {
  seed: u32,
  pub readonly cash: Size,
  pub readonly fame: Fame,
  pub readonly troupe: Troupe,
  pub readonly owned: List<Apparatus>,
  pub readonly bill: Bill,
  pub readonly tours: List<Tour>,
  pub readonly strains: Strains,
  pub readonly absences: List<Absence>,
  pub readonly light_duty: List<Performer> = [],
  pupils: List<Performer>,  // There's one for each lesson that's been taken this winter.
}
  // Nothing is on the bill without its apparatus.
  // allow(slow-guard): there are twelve acts, and ten pieces of apparatus.
  claim every act in @bill.acts { @owned.has(act.apparatus) }
  // Until a tour is over, the bill and the price are the ones that were printed as it set out.
  claim if @tours.last() is some(tour) and tour.evenings.size < nights_per_tour {
    tour.bill == @bill and tour.troupe == @troupe
  }
  // Two at most are on light duty, and nobody who's on it is resting or unwell.
  claim @light_duty.size <= most_on_light_duty
  claim @light_duty.size < 2 or @light_duty[0] != @light_duty[1]
  // allow(slow-guard): the list that's searched has two people at most.
  claim every absence in @absences { not @light_duty.has(absence.who) }
  // A move that's refused changes nothing.
  claim every pub method {
    if fails { identical(self, old self) }
  }
  // Cash is only earned by a show, and only spent on lessons and apparatus.
  claim every pub method except [perform, teach, buy] { @cash == old @cash }
  // What's been bought is never lost.
  claim every pub method {
    (every apparatus in old @owned { @owned.has(apparatus) }) and every who: Performer {
      every skill: Skill { @troupe.level(who, skill) >= old @troupe.level(who, skill) }
    }
  }
  // So every tour has the first day's stars, which are what its lessons are judged against.
  claim every pub method {
    if old @has_kept_first_stars() { @has_kept_first_stars() }
  }
  // No move leaves an act on the bill that the full company couldn't give.
  claim every pub method {
    if can_give(old @bill, old @troupe) { can_give(@bill, @troupe) }
  }

  // Whoever is unwell stays off until the night is over, whatever move is made.
  claim every pub method except [perform] {
    if old @season() is :touring(_, _) {
      every absence in old @absences { absence.reason == :rest or @absences.has(absence) }
    }
  }
  // Only giving a show changes the ledger, and only setting out adds a tour to it.
  claim every pub method except [perform] { @nights() == old @nights() }
  claim every pub method except [set_out, perform] { @tours == old @tours }

pub Circus is Json

spec fn can_give(bill: Bill, troupe: Troupe) -> Bool {
  every act in bill.acts { has_cast(roles_of(act), troupe, []) }
}

spec fn Circus.has_kept_first_stars(self) -> Bool {
  @troupe.has_first_stars() and every tour in @tours { tour.troupe.has_first_stars() }
}

pub fn Circus.new(seed: u32) -> Circus {
  claim result.has_kept_first_stars()

  Circus {
    seed,
    cash: first_cash,
    fame: 0,
    troupe: Troupe(),
    owned: [:trunk],
    bill: Bill(),
    tours: [],
    strains: rested,
    absences: [],
    pupils: [],
  }
}

pub fn Circus.nights(self) -> List<Night> { nights_of(@tours) }

// Every night that has been played, in order. The ledger and the score are read from this.
pub fn nights_of(tours: [Tour]) -> List<Night> { tours.flat_map(tour => tour.nights()) }

// `night` counts from 0.
pub type Season = winter(Region) | touring(region: Region, night: Int) | retired

pub fn Circus.season(self) -> Season {
  if @tours.last() is some(tour) and tour.evenings.size < nights_per_tour {
    return :touring(tour.region, tour.evenings.size)
  }

  :winter(Region.all.get(@tours.size) else return :retired)
}

// Where the circus is touring, is about to, or toured last.
pub fn Circus.region(self) -> Region {
  match @season() {
    :winter(region) | :touring(region, _) => region
    :retired => :capital
  }
}

pub fn Circus.is_winter(self) -> Bool { @season() is :winter(_) }

pub fn Circus.lessons_left(self, who: Performer) -> Int {
  lessons_per_winter - @pupils.count(pupil => pupil == who)
}

pub fn Circus.why_not_teach(self, who: Performer, skill: Skill) -> Refusal? {
  level = Level.of(@troupe.level(who, skill) + 1) else return :mastered
  if not @is_winter() { return :not_in_winter }
  if @lessons_left(who) <= 0 { return :no_time }
  if @cash < fee(who, skill, level) { return :too_dear }
  none
}

pub fn Circus.teach(edit self, who: Performer, skill: Skill) {
  spec had = old @troupe.level(who, skill)
  claim succeeds
    == (old @is_winter()
      and had < 3
      and old @pupils.count_of(who) < 2
      and old @cash >= fee(who, skill, had + 1))
  claim if succeeds {
    @troupe.level(who, skill) == had + 1
      and @cash == old @cash - fee(who, skill, had + 1)
      and @pupils == old @pupils + [who]
  }

  claim every other: Performer {
    every art: Skill {
      (other == who and art == skill) or @troupe.level(other, art) == old @troupe.level(other, art)
    }
  }

  claim identical(self, Circus { ..old self, troupe: @troupe, cash: @cash, pupils: @pupils })

  refuse_if(@why_not_teach(who, skill))
  level = @troupe.level(who, skill) + 1
  @troupe.set_level(who, skill, level)
  @cash -= fee(who, skill, level)
  @pupils.push(who)
}

pub fn Circus.why_not_buy(self, apparatus: Apparatus) -> Refusal? {
  if @owned.has(apparatus) { return :already_have }
  if not @is_winter() { return :not_in_winter }
  if @cash < apparatus.price { return :too_dear }
  none
}

pub fn Circus.buy(edit self, apparatus: Apparatus) {
  claim succeeds
    == (old @is_winter() and not old @owned.has(apparatus) and old @cash >= apparatus.price)
  claim if succeeds {
    @owned == old @owned + [apparatus] and @cash == old @cash - apparatus.price
  }

  claim identical(self, Circus { ..old self, owned: @owned, cash: @cash })

  refuse_if(@why_not_buy(apparatus))
  @owned.push(apparatus)
  @cash -= apparatus.price
}

// The poster may only promise what the full company could give.
pub fn Circus.why_not_bill(self, act: Act) -> Refusal? {
  if @bill.acts.has(act) { return :already_have }
  if not @owned.has(act.apparatus) { return :no_apparatus }
  if not can_stage(act, @troupe, []) { return :no_cast }
  if not @is_winter() { return :not_in_winter }
  none
}

pub fn Circus.put_on_bill(edit self, slot: Slot, act: Act) {
  claim succeeds
    == (old @is_winter()
      and not old @bill.acts.has(act)
      and @owned.has(act.apparatus)
      and has_cast(roles_of(act), @troupe, []))
  claim if succeeds { @bill.acts[slot] == act }
  claim every other in 0..bill_size { other == slot or @bill.acts[other] == old @bill.acts[other] }
  claim @bill.price == old @bill.price and identical(self, Circus { ..old self, bill: @bill })

  refuse_if(@why_not_bill(act))
  _ = @bill.replace(slot, act)
}

pub fn Circus.move_act(edit self, from: Slot, to: Slot) {
  claim succeeds == old @is_winter()
  claim if succeeds { @bill.acts[to] == old @bill.acts[from] }
  claim every act in @bill.acts { old @bill.acts.has(act) }
  claim @bill.price == old @bill.price and identical(self, Circus { ..old self, bill: @bill })

  if not @is_winter() { fail Refusal.not_in_winter }
  @bill.move(from, to)
}

pub fn Circus.set_price(edit self, price: Price) {
  claim succeeds == old @is_winter()
  claim if succeeds { @bill.price == price }
  claim @bill.acts == old @bill.acts and identical(self, Circus { ..old self, bill: @bill })

  if not @is_winter() { fail Refusal.not_in_winter }
  @bill.price = price
}

pub fn Circus.set_out(edit self) {
  claim succeeds == old @is_winter()
  claim if succeeds { @pupils.is_empty() }
  claim identical(self, Circus {
    ..old self,
    tours: @tours,
    pupils: @pupils,
    absences: @absences,
    light_duty: @light_duty,
  })

  claim if succeeds {
    @tours
      == old @tours + [Tour { region: old @region(), troupe: @troupe, bill: @bill, evenings: [] }]
  }

  claim if succeeds { @has_woken_up() }

  :winter(region) = @season() else fail Refusal.not_in_winter
  @tours.push(Tour { region, troupe: @troupe, bill: @bill, evenings: [] })
  @pupils.clear()
  @wake_up()
}

// Who's off is decided by this morning's luck and by the strains, which were last night's risks.
// Light duty lasts for one night, so nobody is on it yet.
spec fn Circus.has_woken_up(self) -> Bool {
  @absences == unwell(@seed, @tours.sum(tour => tour.evenings.size), @strains)
    and @light_duty.is_empty()
}

fn Circus.wake_up(edit self) {
  claim @has_woken_up()
    and identical(self, Circus { ..old self, absences: @absences, light_duty: @light_duty })

  @light_duty = []
  @absences = unwell(@seed, @tours.sum(tour => tour.evenings.size), @strains)
}

// A save has the roster's two lists as fields of the circus, which is why it doesn't hold a Roster.
pub fn Circus.roster(self) -> Roster { Roster { absences: @absences, light_duty: @light_duty } }

pub fn Circus.absent(self) -> List<Performer> {
  claim every who: Performer {
    result.has(who) == @absences.any(absence => absence.who == who)
  }

  @roster().absent()
}

pub fn Circus.why_not_set_duty(self, who: Performer, duty: Duty) -> Refusal? {
  if @season() is not :touring(_, _) { return :not_on_tour }
  @roster().why_not_set_duty(who, duty)
}

// Changes somebody's duty for tonight.
pub fn Circus.set_duty(edit self, who: Performer, duty: Duty) {
  spec is_unwell = any absence in old @absences { absence.who == who and absence.reason != :rest }
  spec is_third = duty == :light and old @light_duty.size == 2 and not old @light_duty.has(who)
  claim succeeds == (old @season() is :touring(_, _) and not is_unwell and not is_third)
  claim if succeeds {
    @absent().has(who) == (duty == :rest) and @light_duty.has(who) == (duty == :light)
  }

  claim if succeeds and duty == :rest { @absences.has(Absence { who, reason: :rest }) }
  claim every other: Absence {
    if other.who != who { @absences.has(other) == old @absences.has(other) }
  }

  claim every other: Performer {
    if other != who { @light_duty.has(other) == old @light_duty.has(other) }
  }

  claim identical(self, Circus { ..old self, absences: @absences, light_duty: @light_duty })

  refuse_if(@why_not_set_duty(who, duty))
  var roster = @roster()
  roster.set_duty(who, duty)
  (@absences, @light_duty) = (roster.absences, roster.light_duty)
}

// An evening in a town, with the circus's fame and strains as they are now.
fn Circus.evening_in(self, town: Town, absent: [Performer], light_duty: [Performer]) -> Evening {
  Evening {
    turnout: town.turnout,
    taste: @region().taste,
    fame: @fame,
    absent,
    strains: @strains,
    light_duty,
  }
}

// The coming tour's opening night, as it would be with these people off, and those on light duty.
pub fn Circus.rehearsal(self, absent: [Performer], light_duty: [Performer] = []) -> Evening {
  @evening_in(towns_of(@region())[0], absent, light_duty)
}

pub fn Circus.town(self) -> Town? {
  :touring(region, night) = @season() else return none
  towns_of(region)[night]
}

pub fn Circus.tonight(self) -> Evening? {
  claim if result is some(evening) {
    every who: Performer {
      evening.absent.has(who) == @absences.any(absence => absence.who == who)
    }
  }

  claim if result is some(evening) {
    @season() is :touring(region, night)
      and evening.turnout == towns_of(region)[night].turnout
      and evening.taste == region.taste
      and evening.fame == @fame
      and evening.strains == @strains
      and evening.light_duty == @light_duty
  }

  @evening_in(try @town(), @absent(), @light_duty)
}

// Gives tonight's show, banks its takings, and moves on to the next morning.
pub fn Circus.perform(edit self) -> Show {
  claim succeeds == (old @season() is :touring(_, _))
  claim if succeeds {
    (old self).tonight() is some(evening) and result == Show(@troupe, @bill, evening)
  }

  claim if succeeds {
    @cash == old @cash + result.crowd * (@bill.price - result.refund_each())
  }

  claim if succeeds { @fame == result.fame_after(old @fame) }
  claim @troupe == old @troupe and @bill == old @bill and @owned == old @owned
  claim @seed == old @seed and @pupils == old @pupils

  // The night that's recorded is the one that was given, and the earlier ones stay as they were.
  claim if succeeds {
    (old self).tonight() is some(evening) and is_one_night_later(@tours, old @tours, evening)
  }

  // So the ledger, which stages it again from that record, gains just this show.
  claim if succeeds {
    (old self).town() is some(town)
      and @nights()
        == old @nights() + [
          Night {
            region: old @region(),
            town,
            absent: old @absent(),
            light_duty: old @light_duty,
            show: result,
          },
        ]
  }

  // Nobody goes on during their night off.
  claim if succeeds {
    every turn in result.turns {
      every absence in old @absences { not (turn.cast is some(cast) and cast.has(absence.who)) }
    }
  }

  // Strain builds up from night to night, and nothing of a tour's wear lasts through the winter.
  claim if succeeds and @season() is :touring(_, _) {
    (old self).tonight() is some(evening)
      and @strains == result.strains_after(evening)
      and @has_woken_up()
  }

  claim if succeeds and @season() is not :touring(_, _) {
    @strains == rested and @absences.is_empty() and @light_duty.is_empty()
  }

  evening = @tonight() else fail Refusal.not_on_tour
  show = Show(@troupe, @bill, evening)
  @cash += show.takings()
  @fame = show.fame_after(@fame)
  @strains = show.strains_after(evening)
  spec recorded = evening
  @tours[@tours.size - 1].evenings.push(evening)
  proof ledger_gains_the_night(@tours, old @tours, recorded)
  if @season() is :touring(_, _) { @wake_up() } else { @go_home() }
  show
}

fn Circus.go_home(edit self) {
  @strains = rested
  @absences = []
  @light_duty = []
}

// The last tour has one more evening, and nothing else is different.
spec fn is_one_night_later(after: [Tour], before: [Tour], evening: Evening) -> Bool {
  last = before.size - 1
  last >= 0
    and after.size == before.size
    and after[..last] == before[..last]
    and after[last].region == before[last].region
    and after[last].troupe == before[last].troupe
    and after[last].bill == before[last].bill
    and after[last].evenings == before[last].evenings + [evening]
}

proof fn ledger_gains_the_night(after: [Tour], before: [Tour], evening: Evening) {
  require is_one_night_later(after, before, evening)

  spec tour = before[before.size - 1]
  claim nights_of(after)
    == nights_of(before) + [
      Night {
        region: tour.region,
        town: towns_of(tour.region)[tour.evenings.size],
        absent: evening.absent,
        light_duty: evening.light_duty,
        show: Show(tour.troupe, tour.bill, evening),
      },
    ]

  spec last = before.size - 1
  prove after[last].nights() == tour.nights() + [after[last].nights()[tour.evenings.size]]
  prove nights_of(after[..last]) == nights_of(before[..last])
}
