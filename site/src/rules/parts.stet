// Which of the people who go on in an act plays which part. `usual` is the act's cast with
// everybody there and on full duty.
import ./casting { Role, all_casts, count_in, has_no_more_in, is_cast, star_power }
import ./troupe { Performer, Troupe }

pub spec fn has_same_people(cast: [Performer], other: [Performer]) -> Bool {
  every who: Performer { cast.has(who) == other.has(who) }
}

// The same people couldn't have more star power, or as much with more of them in their usual parts.
pub spec fn has_best_parts(
  cast: [Performer],
  roles: [Role],
  troupe: Troupe,
  usual: [Performer],
) -> Bool {
  cast.size == roles.size and usual.size == roles.size and every other: List<Performer> {
    if is_cast(other, roles, troupe, []) and has_same_people(other, cast) {
      star_power(other, roles, troupe) < star_power(cast, roles, troupe)
        or (star_power(other, roles, troupe) == star_power(cast, roles, troupe)
          and kept_count(other, usual) <= kept_count(cast, usual))
    }
  }
}

// Gives the people who were `picked` the parts with the most star power, and then those that move
// the fewest of the usual cast.
pub fn give_parts(
  picked: [Performer],
  roles: [Role],
  troupe: Troupe,
  usual: [Performer],
) -> List<Performer> {
  proved require is_cast(picked, roles, troupe, []) and usual.size == roles.size
  claim never panics
  claim is_cast(result, roles, troupe, []) and has_same_people(result, picked)
  claim has_best_parts(result, roles, troupe, usual)

  offstage = Performer.all.filter(who => not picked.has(who))
  casts = all_casts(roles, troupe, offstage)
  best = casts.min_by(cast => (-star_power(cast, roles, troupe), -kept_count(cast, usual)))
    else panic("the people who were picked are a cast")
  prove every who in picked { best.has(who) } by { nobody_is_left_out(who, best, picked) }
  best
}

// If a cast is drawn from as many people as it has parts, they all go on.
proof fn nobody_is_left_out(who: Performer, cast: [Performer], picked: [Performer]) {
  require every later in 0..cast.size {
    every earlier in 0..later { cast[earlier] != cast[later] }
  }

  require cast.size == picked.size and picked.has(who) and every it in cast { picked.has(it) }
  claim cast.has(who)

  // Otherwise the others would be too few.
  spec others = Performer.all.filter(it => it != who)
  has_no_more_in(cast, picked, others)
  prove count_in(picked, others) < picked.size
}

// Two casts of the same people have just as many of any group, since neither can have more.
pub proof fn same_people_count_alike(
  cast: [Performer],
  other: [Performer],
  roles: [Role],
  troupe: Troupe,
  group: [Performer],
) {
  require is_cast(cast, roles, troupe, []) and is_cast(other, roles, troupe, [])
  require has_same_people(cast, other)
  claim count_in(cast, group) == count_in(other, group)

  has_no_more_in(cast, other, group)
  has_no_more_in(other, cast, group)
}

// A cast that puts one more person in their usual part, and takes nobody out of theirs, keeps more.
pub proof fn one_more_kept(cast: [Performer], other: [Performer], usual: [Performer], part: Int) {
  require cast.size == usual.size and other.size == usual.size and 0 <= part < usual.size
  require cast[part] != usual[part] and other[part] == usual[part]
  require every i in 0..usual.size { cast[i] != usual[i] or other[i] == usual[i] }
  claim kept_count(other, usual) > kept_count(cast, usual)

  prove every n in 0..=usual.size {
    range_list(0, n).count(i => other[i] == usual[i])
      >= range_list(0, n).count(i => cast[i] == usual[i]) + if n > part { 1 } else { 0 }
  }
}

// How many of a cast are in their usual parts.
fn kept_count(cast: [Performer], usual: [Performer]) -> Int {
  require cast.size == usual.size
  claim never panics
  claim result == range_list(0, cast.size).count(i => cast[i] == usual[i])

  var count = 0
  for i, who in cast {
    if who == usual[i] { count += 1 }
  }

  count
}
