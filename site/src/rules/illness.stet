// Who wakes up unwell, and what the chances of that are.
import random
import ./duty { Absence, Reason }
import ./strain { Strains }
import ./troupe { Performer }

const most_unwell = 2
const ailments: List<Reason> = [:wrist, :wrist, :ankle, :cold, :back, :goat]

// The luck of each morning is fixed by the seed, so reloading the page cures nobody.
pub fn unwell(seed: u32, night: Int, strains: Strains) -> List<Absence> {
  claim result.size <= 2
  claim every absence in result { absence.reason != :rest and strains[Int(absence.who)] > 0 }

  var luck = random.stream(seed, night), absences = List<Absence>()
  for who in Performer.all {
    reason = ailments[luck.below(ailments.size)]
    if luck.below(100) < strains[Int(who)] { absences.push(Absence { who, reason }) }
  }

  luck.shuffle(edit absences)
  absences.truncate(most_unwell)
  absences
}

// `by_count[n]` is the chance, out of `whole`, that just n people are stricken.
data Stricken { by_count: [Int; 7], whole: Int }

fn stricken_apart_from(left_out: [Performer], strains: Strains) -> Stricken {
  var by_count = [1, 0, 0, 0, 0, 0, 0], whole = 1
  for other in Performer.all {
    if left_out.has(other) { continue }
    strain = strains[Int(other)]
    for n in reverse 1..7 {
      by_count[n] = by_count[n] * (100 - strain) + by_count[n - 1] * strain
    }

    by_count[0] *= 100 - strain
    whole *= 100
  }

  Stricken { by_count, whole }
}

// The chance in a hundred that `unwell` picks this performer. It's less than their strain, since
// some are spared when too many are stricken at once.
pub fn risk(who: Performer, strains: Strains) -> Int {
  others = stricken_apart_from([who], strains)
  var not_spared = 0
  for n, chance in others.by_count { not_spared += chance * min(most_unwell, n + 1) / (n + 1) }
  (strains[Int(who)] * not_spared + others.whole / 2) / others.whole
}

// Every set of people who could wake up unwell: nobody, any one, or any two.
pub fn unwell_sets() -> List<List<Performer>> {
  var sets: List<List<Performer>> = [[]]
  for at, who in Performer.all {
    sets.push([who])
    for other in Performer.all[..at] { sets.push([other, who]) }
  }

  sets
}

// Three to six people make 3, 6, 10 or 15 pairs, and each of those divides this.
const pair_parts = 30

// Each of the six is stricken by a chance in a hundred, so chances out of this are exact.
pub const certainty = pair_parts * 1_000_000_000_000

// The chance, out of `certainty`, that `unwell` picks just the people in one of those sets.
pub fn chance_of(people: [Performer], strains: Strains) -> Int {
  others = stricken_apart_from(people, strains)
  var chance = others.by_count[0] * pair_parts

  // If more are stricken too, a pair can still be the two who are picked from them all.
  if people.size == most_unwell {
    for n in 1..7 {
      chance += others.by_count[n] * pair_parts / ((n + 2) * (n + 1) / 2)
    }
  }

  for who in people { chance *= strains[Int(who)] }
  chance
}
