// Where the bill is thin: whom it can't do without, and why an act has no cast.
import ./acts { Act, roles_of }
import ./bill { Bill }
import ./casting { Role, best_cast, has_cast }
import ./strain { rested }
import ./troupe { Performer, Troupe }

pub fn can_stage(act: Act, troupe: Troupe, absent: [Performer]) -> Bool {
  claim result == has_cast(roles_of(act), troupe, absent)

  best_cast(roles_of(act), troupe, absent, rested) is not none
}

// The performers whose night off would cancel the act, even with everybody else there.
pub fn indispensable(act: Act, troupe: Troupe) -> List<Performer> {
  claim every who: Performer {
    result.has(who) == not has_cast(roles_of(act), troupe, [who])
  }

  Performer.all.filter(who => not can_stage(act, troupe, [who]))
}

// How many acts can go on with this performer and not without, given who else is absent.
pub fn acts_lost_without(
  who: Performer,
  bill: Bill,
  troupe: Troupe,
  absent: [Performer] = [],
) -> Int {
  others = absent.filter(other => other != who)
  all_off = others + [who]
  bill.acts.count(act => can_stage(act, troupe, others) and not can_stage(act, troupe, all_off))
}

// Some roles, and all the people who could fill any of them, of whom there are too few.
pub data Shortage { roles: List<Role>, people: List<Performer> }

// Finds the fewest roles that can't all be filled. By Hall's marriage theorem there are such roles
// exactly when there's no cast.
pub fn shortage(roles: [Role], troupe: Troupe, absent: [Performer]) -> Shortage? {
  subsets(roles)
    .map(chosen => Shortage { roles: chosen, people: fit_for_any(chosen, troupe, absent) })
    .filter(it => it.people.size < it.roles.size)
    .min_by(it => it.roles.size)
}

fn subsets(roles: [Role]) -> List<List<Role>> {
  var found: List<List<Role>> = [[]]
  for role in roles { found += found.map(subset => subset + [role]) }
  found
}

fn fit_for_any(roles: [Role], troupe: Troupe, absent: [Performer]) -> List<Performer> {
  Performer.all.filter(who => roles.any(role => role.candidates(troupe, absent).has(who)))
}
