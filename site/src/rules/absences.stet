// Who is off tonight or on light duty, and what that does for their strain.
import random
import ./casting { Strains }
import ./show { Evening, Show }
import ./troupe { Performer }

// Only `rest` is the player's choice.
pub table Reason | words: Str {
  rest           | "is resting"
  wrist          | "has a sore wrist"
  ankle          | "has turned an ankle"
  cold           | "has a streaming cold"
  back           | "has a stiff back"
  goat           | "was butted by the goat"
}

pub data Absence { who: Performer, reason: Reason }

// What the player can ask of somebody who isn't unwell.
pub type Duty = full | light | rest

pub const most_on_light_duty = 2

pub fn has_room_for(who: Performer, light_duty: [Performer]) -> Bool {
  light_duty.has(who) or light_duty.size < most_on_light_duty
}

const rested_strain = 4
const strain_per_role = 2
const most_unwell = 2
const ailments: List<Reason> = [:wrist, :wrist, :ankle, :cold, :back, :goat]

pub const rested: Strains = [rested_strain; 6]

// Every role adds strain. Light duty halves what there was, and a night off takes it all away.
pub fn strains_after(evening: Evening, show: Show) -> Strains {
  spec before = evening.strains
  claim every who: Performer {
    if evening.absent.has(who) {
      result[Int(who)] == 4
    } else if evening.light_duty.has(who) {
      result[Int(who)] == max(before[Int(who)] / 2, 4) + 2 * show.roles_played(who)
    } else {
      result[Int(who)] == min(before[Int(who)] + 2 * show.roles_played(who), 100)
    }
  }

  var strains = rested
  for who in Performer.all {
    if evening.absent.has(who) { continue }
    var strain = evening.strains[Int(who)]
    if evening.light_duty.has(who) { strain = max(strain / 2, rested_strain) }
    strains[Int(who)] = min(strain + strain_per_role * show.roles_played(who), 100)
  }

  strains
}

// The luck of each morning is fixed by the seed, so reloading the page cures nobody.
pub fn unwell(seed: u32, night: Int, strains: Strains) -> List<Absence> {
  claim result.size <= 2
  claim every absence in result { absence.reason != :rest and strains[Int(absence.who)] > 0 }

  var luck = random.stream(seed, night), absences = List<Absence>()
  for who in Performer.all {
    reason = ailments[luck.below(ailments.size)]
    if luck.below(100) < strains[Int(who)] { absences.push(Absence { who, reason }) }
  }

  luck.shuffle(edit absences)
  absences.truncate(most_unwell)
  absences
}

// The chance in a hundred that `unwell` picks this performer. It's less than their strain, since
// some are spared when too many are stricken at once.
pub fn risk(who: Performer, strains: Strains) -> Int {
  // `chances[n]` is the chance, out of `whole`, that just n of the others are stricken.
  var chances = [1, 0, 0, 0, 0, 0], whole = 1
  for other in Performer.all {
    if other == who { continue }
    strain = strains[Int(other)]
    for n in reverse 1..6 {
      chances[n] = chances[n] * (100 - strain) + chances[n - 1] * strain
    }

    chances[0] *= 100 - strain
    whole *= 100
  }

  var not_spared = 0
  for n, chance in chances { not_spared += chance * min(most_unwell, n + 1) / (n + 1) }
  (strains[Int(who)] * not_spared + whole / 2) / whole
}
