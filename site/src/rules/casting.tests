const fresh: Strains = [0; 6]

fn role(skill: Skill, level: Level) -> Role { Role { title: "Part", skill, level } }

test "the specialist gets the role, and the understudy steps in" {
  roles = [role(:juggling, 1)]
  expect best_cast(roles, Troupe(), [], fresh) == some([:kofi])
  expect best_cast(roles, Troupe(), [:kofi], fresh) == some([:pip])
  expect best_cast(roles, Troupe(), [:kofi, :pip], fresh) is none
}

test "the best juggler is passed over when only he can tumble" {
  roles = [role(:juggling, 1), role(:tumbling, 1)]
  expect best_cast(roles, Troupe(), [], fresh) == some([:kofi, :suki])
  expect best_cast(roles, Troupe(), [:suki], fresh) == some([:pip, :kofi])
}

test "somebody with both skills still can't fill both roles" {
  roles = [role(:juggling, 1), role(:tumbling, 1)]
  expect best_cast(roles, Troupe(), [:suki, :pip], fresh) is none
}

test "one star isn't enough for a role that needs two" {
  expect best_cast([role(:juggling, 2)], Troupe(), [:kofi], fresh) is none
}

test "of two equals, the less tired goes on" {
  troupe = Troupe().supposing(:pip, :juggling, 2)
  roles = [role(:juggling, 1)]
  expect best_cast(roles, troupe, [], [0, 0, 5, 0, 4, 0]) == some([:kofi])
  expect best_cast(roles, troupe, [], [0, 0, 4, 0, 5, 0]) == some([:pip])
}

test "no cast of three has more star power than the one that's chosen" (
  troupe: Troupe,
  roles: [Role; 3],
  absent: Performer,
) {
  var best: Int? = none
  for a in Performer.all {
    for b in Performer.all {
      for c in Performer.all {
        if a == b or b == c or a == c or [a, b, c].has(absent) { continue }
        levels = List.filled_by(3, i => troupe.level([a, b, c][i], roles[i].skill))
        if levels[0] < roles[0].level or levels[1] < roles[1].level { continue }
        if levels[2] < roles[2].level { continue }
        best = max(best else 0, levels.sum(level => flair(level)))
      }
    }
  }

  chosen = best_cast(roles, troupe, [absent], fresh)
  expect chosen.map(cast => star_power(cast, roles, troupe)) == best
}

test "a specialist on light duty goes on only if nobody else can" {
  roles = [role(:juggling, 1)]
  expect best_cast(roles, Troupe(), [], fresh, light_duty: [:kofi]) == some([:pip])
  expect best_cast(roles, Troupe(), [:pip], fresh, light_duty: [:kofi]) == some([:kofi])
  expect best_cast(roles, Troupe(), [], fresh, light_duty: [:pip, :kofi]) == some([:kofi])
}

test "casts are ranked by light duty, star power, strain, and then the company's order" (
  troupe: Troupe,
  roles: [Role; 2],
  absent: Performer,
  light_duty: [Performer; 2],
  strains: Strains,
) {
  var ranked = List<((Int, Int, Int), List<Performer>)>()
  for a in Performer.all {
    for b in Performer.all {
      (first, second) = (troupe.level(a, roles[0].skill), troupe.level(b, roles[1].skill))
      if a == b or [a, b].has(absent) or first < roles[0].level or second < roles[1].level {
        continue
      }

      on_light_duty = [a, b].filter(who => light_duty.has(who)).size
      ranked.push(
        ((on_light_duty, -flair(first) - flair(second), strains[Int(a)] + strains[Int(b)]), [a, b])
      )
    }
  }

  ranked.sort_by(it => it.0)
  expect best_cast(roles, troupe, [absent], strains, light_duty) == ranked.first().map(it => it.1)
}
