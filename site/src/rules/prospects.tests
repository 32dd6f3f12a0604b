import ./good_game
import ./show { Evening, Show }

test "a second strongman covers three acts, and makes a pyramid possible" {
  expect prospect(Troupe(), Bill(), :mabel, :strength, 1)
    == Prospect { covered: 3, worth: 0, opened: [:pyramid] }
}

test "a third star draws a crowd, but covers nobody" {
  // Kofi juggles in three acts, and goes from 8 cents to 25 in each.
  expect prospect(Troupe(), Bill(), :kofi, :juggling, 3)
    == Prospect { covered: 0, worth: 51, opened: [] }
}

fn full_show(troupe: Troupe, bill: Bill, absent: List<Performer> = []) -> Show {
  Show(troupe, bill, Evening { turnout: 100, taste: :magic, fame: 0, absent, strains: rested })
}

// Whether there's somebody whose night off cancels the act before the lesson, and not after it.
fn is_covered(slot: Int, bill: Bill, before: Troupe, after: Troupe) -> Bool {
  Performer.all.any(
    who => full_show(before, bill, absent: [who]).turns[slot].is_canceled()
      and not full_show(after, bill, absent: [who]).turns[slot].is_canceled()
  )
}

test "in the middle of a good game, every lesson does what it says that it will" {
  circus = good_game.after_nights(12)
  (troupe, bill) = (circus.troupe, circus.bill)
  for who in Performer.all {
    for skill in Skill.all {
      level = Level.of(troupe.level(who, skill) + 1) else continue
      taught = troupe.supposing(who, skill, level)
      expect prospect(troupe, bill, who, skill, level) == Prospect {
        covered: List
          .filled_by(12, slot => slot)
          .count(slot => is_covered(slot, bill, troupe, taught)),
        worth: full_show(taught, bill).worth - full_show(troupe, bill).worth,
        opened: Act.all.filter(
          act => can_stage(act, taught, []) and not can_stage(act, troupe, [])
        ),
      }
    }
  }
}

test "a third star can be all that an act is waiting for" {
  expect prospect(Troupe(), Bill(), :pip, :clowning, 3).opened == [:chase]
}
