// What a lesson would do for the circus, worked out by casting the acts again as if it were taken.
import ./acts { Act, roles_of }
import ./bill { Bill }
import ./casting { best_cast, star_power }
import ./cover { can_stage, indispensable }
import ./strain { rested }
import ./troupe { Level, Performer, Skill, Troupe }

// `covered` counts the billed acts that could then do without somebody who's now vital to them.
// `worth` is what it adds to a ticket when everybody is fit, and `opened` are the acts that it
// first makes it possible to cast.
pub data Prospect { covered: Int, worth: Int, opened: List<Act> }

pub fn prospect(
  troupe: Troupe,
  bill: Bill,
  who: Performer,
  skill: Skill,
  level: Level,
) -> Prospect {
  taught = troupe.supposing(who, skill, level)
  affected = Act.all.filter(act => roles_of(act).any(role => role.skill == skill))
  billed = affected.filter(act => bill.acts.has(act))

  Prospect {
    covered: billed.count(act => indispensable(act, taught).size < indispensable(act, troupe).size),
    worth: billed.sum(act => best_star_power(act, taught) - best_star_power(act, troupe)),
    opened: affected.filter(act => can_stage(act, taught, []) and not can_stage(act, troupe, [])),
  }
}

fn best_star_power(act: Act, troupe: Troupe) -> Int {
  roles = roles_of(act)
  cast = best_cast(roles, troupe, [], rested) else return 0
  star_power(cast, roles, troupe)
}
