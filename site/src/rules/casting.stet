// How the stage manager casts an act. A cast is a list with a performer for each role, in order.
import ./strain { Strains }
import ./troupe { Level, Performer, Skill, Troupe }

// A part in an act, for somebody who has at least `level` stars in `skill`.
pub data Role { title: Text, skill: Skill, level: Level } where level >= 1

// What it means for a cast to be complete, in the words of the rules.
pub spec fn is_cast(cast: [Performer], roles: [Role], troupe: Troupe, absent: [Performer]) -> Bool {
  cast.size == roles.size
    and (every i in 0..cast.size { troupe.level(cast[i], roles[i].skill) >= roles[i].level })
    and (every i in 0..cast.size { not absent.has(cast[i]) })
    and every later in 0..cast.size {
      every earlier in 0..later { cast[earlier] != cast[later] }
    }
}

pub spec fn has_cast(roles: [Role], troupe: Troupe, absent: [Performer]) -> Bool {
  any cast: List<Performer> { is_cast(cast, roles, troupe, absent) }
}

pub fn Role.candidates(self, troupe: Troupe, absent: [Performer]) -> List<Performer> {
  claim every who: Performer {
    result.has(who) == (troupe.level(who, @skill) >= @level and not absent.has(who))
  }

  Performer.all.filter(who => troupe.level(who, @skill) >= @level and not absent.has(who))
}

// Giving each role to the first person who fits can use up the only one who fits a later role, so
// this lists every cast. Six people can't make more than 720.
pub fn all_casts(roles: [Role], troupe: Troupe, absent: [Performer]) -> List<List<Performer>> {
  claim every cast in result { is_cast(cast, roles, troupe, absent) }
  claim every cast: List<Performer> {
    if is_cast(cast, roles, troupe, absent) { result.has(cast) }
  }

  var casts: List<List<Performer>> = [[]]
  for at, role in roles {
    // `casts` has all the casts of the roles so far, and nothing else.
    invariant every cast in casts { is_cast(cast, roles[..at], troupe, absent) }

    // It's this half that lets an act be canceled when the list is empty.
    invariant every cast: List<Performer> {
      if is_cast(cast, roles[..at], troupe, absent) { casts.has(cast) }
    }

    longer = casts.flat_map(others => completions(others, role, troupe, absent))

    // Any cast is a cast of the earlier roles, with one more performer on the end.
    prove every cast: List<Performer> {
      if is_cast(cast, roles[..at + 1], troupe, absent) { longer.has(cast) }
    } by {
      spec others = cast[..cast.size - 1]
      prove casts.has(others)
      prove completions(others, role, troupe, absent).has(cast)
    }

    casts = longer
  }

  casts
}

// Lists each way to add somebody in one more role to a cast.
fn completions(
  others: [Performer],
  role: Role,
  troupe: Troupe,
  absent: [Performer],
) -> List<List<Performer>> {
  role.candidates(troupe, absent).filter(who => not others.has(who)).map(who => others + [who])
}

// What a performer adds to the worth of a ticket in each role, in cents. The third star adds the
// most, which is why specialists draw crowds.
pub table flair(level: Level) -> Int {
  0 or 1 => 0
  2      => 8
  else   => 25
}

pub fn star_power(cast: [Performer], roles: [Role], troupe: Troupe) -> Int {
  require cast.size == roles.size
  claim never panics
  claim 0 <= result <= 25 * roles.size
  claim result == range_list(0, cast.size).sum(i => flair(troupe.level(cast[i], roles[i].skill)))

  var total = 0
  for i, who in cast { total += flair(troupe.level(who, roles[i].skill)) }
  total
}

// How many of a cast are in a group, such as those on light duty.
pub fn count_in(cast: [Performer], group: [Performer]) -> Int { cast.count(who => group.has(who)) }

// Returns the cast with the fewest people on light duty, then the most star power, and then the
// least tired.
pub fn best_cast(
  roles: [Role],
  troupe: Troupe,
  absent: [Performer],
  strains: Strains,
  light_duty: [Performer] = [],
) -> List<Performer>? {
  claim if result is some(cast) { is_cast(cast, roles, troupe, absent) }
  claim if result is none {
    every cast: List<Performer> { not is_cast(cast, roles, troupe, absent) }
  }

  // No act uses more people on light duty than it has to.
  claim if result is some(chosen) {
    every cast: List<Performer> {
      if is_cast(cast, roles, troupe, absent) {
        cast.count(who => light_duty.has(who)) >= chosen.count(who => light_duty.has(who))
      }
    }
  }

  claim if result is some(chosen) {
    every cast: List<Performer> {
      if is_cast(cast, roles, troupe, absent)
          and count_in(cast, light_duty) == count_in(chosen, light_duty) {
        star_power(cast, roles, troupe) < star_power(chosen, roles, troupe)
          or (star_power(cast, roles, troupe) == star_power(chosen, roles, troupe)
            and cast.sum(who => strains[Int(who)]) >= chosen.sum(who => strains[Int(who)]))
      }
    }
  }

  all_casts(roles, troupe, absent).min_by(
    cast => (
      count_in(cast, light_duty),
      -star_power(cast, roles, troupe),
      cast.sum(who => strains[Int(who)]),
    )
  )
}

// More stars in its roles never take away from a cast's star power.
pub proof fn stars_add_power(cast: [Performer], roles: [Role], troupe: Troupe, better: Troupe) {
  require cast.size == roles.size
  require every i, who in cast {
    better.level(who, roles[i].skill) >= troupe.level(who, roles[i].skill)
  }

  claim star_power(cast, roles, better) >= star_power(cast, roles, troupe)
}

// If all of a group who are in one cast are in another too, the first has no more of them.
pub proof fn has_no_more_in(cast: [Performer], other: [Performer], group: [Performer]) {
  require every later in 0..cast.size {
    every earlier in 0..later { cast[earlier] != cast[later] }
  }

  require every who in cast { not group.has(who) or other.has(who) }
  claim count_in(cast, group) <= count_in(other, group)

  // Both are counted a performer at a time.
  count_by_performer(cast, group)
  count_by_performer(other, group)
  prove every who: Performer { cast.count_of(who) <= 1 }
  prove every who: Performer {
    times_counted(who, cast, group) <= times_counted(who, other, group)
  }
}

spec fn times_counted(who: Performer, cast: [Performer], group: [Performer]) -> Int {
  if group.has(who) { cast.count_of(who) } else { 0 }
}

proof fn count_by_performer(cast: [Performer], group: [Performer]) {
  claim count_in(cast, group) == Performer.all.sum(who => times_counted(who, cast, group))

  if cast.size > 0 { count_by_performer(cast[..cast.size - 1], group) }
}
