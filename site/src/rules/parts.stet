// Which of the people who go on in an act plays which part. `usual` is the act's cast with
// everybody there and on full duty.
import ./casting { Role, all_casts, is_cast, star_power }
import ./troupe { Performer, Troupe }

// Gives the people who were `picked` the parts with the most star power, and then those that move
// the fewest of the usual cast.
pub fn give_parts(
  picked: [Performer],
  roles: [Role],
  troupe: Troupe,
  usual: [Performer],
) -> List<Performer> {
  proved require is_cast(picked, roles, troupe, []) and usual.size == roles.size

  offstage = Performer.all.filter(who => not picked.has(who))
  all_casts(roles, troupe, offstage)
      .min_by(cast => (-star_power(cast, roles, troupe), moved_count(cast, usual)))
    else panic("the people who were picked are a cast")
}

// How many of the usual cast go on in somebody else's part.
fn moved_count(cast: [Performer], usual: [Performer]) -> Int {
  require cast.size == usual.size

  var count = 0
  for i, who in cast {
    if usual.has(who) and usual[i] != who { count += 1 }
  }

  count
}
