test "strain is the chance of waking up unwell" {
  mornings = List.filled_by(2000, night => unwell(7, night, [0, 30, 0, 0, 0, 0]))
  expect mornings.all(absences => absences.all(it => it.who == :bruno and it.reason != :rest))
  expect 550 < mornings.count(absences => absences.size == 1) < 650
}

test "no more than two are ever unwell at once" (seed: u32) {
  absences = unwell(seed, 0, [100; 6])
  expect absences.size == 2 and absences[0].who != absences[1].who
}

test "when too many are at risk, nobody is spared more often than the rest" {
  mornings = List.filled_by(1200, night => unwell(7, night, [100; 6]))
  for who in Performer.all {
    expect 350 < mornings.count(absences => absences.any(it => it.who == who)) < 450
  }
}

test "a risk is what all 64 ways that the morning could go add up to" (
  who: Performer,
  strains: Strains,
) {
  var percent = 0.0
  for stricken in 0..64 {
    people = Performer.all.filter(it => (stricken >> Int(it)) & 1 == 1)
    if not people.has(who) { continue }
    var chance = min(2.0 / F64(people.size), 1.0)
    for it in Performer.all {
      strain = F64(strains[Int(it)]) / 100.0
      chance *= if people.has(it) { strain } else { 1.0 - strain }
    }

    percent += chance * 100.0
  }

  expect (F64(risk(who, strains)) - percent).abs() < 0.500_001
}

expect risk(:pip, [100; 6]) == 33 and risk(:pip, [0, 0, 100, 0, 100, 0]) == 100

test "the chances of the 22 sets make a certainty, and add up to each one's risk" (
  strains: Strains,
) {
  sets = unwell_sets()
  expect sets.size == 22 and sets.sum(people => chance_of(people, strains)) == certainty
  for who in Performer.all {
    chance = sets.filter(people => people.has(who)).sum(people => chance_of(people, strains))
    expect (chance * 100 - risk(who, strains) * certainty).abs() <= certainty / 2
  }
}

test "each set wakes up unwell as often as its chance says" {
  // Chance moves a count of this many mornings by 70 or less, two times in three.
  strains: Strains = each([4, 50, 4, 52, 52, 48], [12, 30, 100, 0, 70, 18])
  mornings = List.filled_by(20_000, night => unwell(7, night, strains).map(it => it.who))
  for people in unwell_sets() {
    count = mornings.count(it => it.size == people.size and it.all(who => people.has(who)))
    expect (count - chance_of(people, strains) * 20_000 / certainty).abs() < 180
  }
}

expect chance_of([], [0; 6]) == certainty and chance_of([:pip, :suki], [100; 6]) == certainty / 15
