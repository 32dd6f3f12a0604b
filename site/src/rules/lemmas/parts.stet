// Giving out the parts changes no figure, and moves nobody for nothing.
import ../acts { roles_of }
import ../bill { Bill, Slot, bill_size }
import ../casting { is_cast, star_power }
import ../parts { has_best_parts, has_same_people, one_more_kept }
import ../show { Evening, Show, Turn }
import ../troupe { Performer, Troupe }
import ./cancellations { refunds_follow_the_acts }
import ./figures { star_power_adds_up }

// Giving out the parts changes neither who goes on nor any of the night's figures.
pub proof fn parts_change_nothing_else(troupe: Troupe, bill: Bill, evening: Evening) {
  spec before = Show.as_picked(troupe, bill, evening)
  spec after = Show(troupe, bill, evening)
  claim every slot in 0..bill_size {
    every who: Performer { after.turns[slot].has(who) == before.turns[slot].has(who) }
  }

  claim after.worth == before.worth and after.crowd == before.crowd
  claim after.refund_each() == before.refund_each() and after.takings() == before.takings()
  claim after.fame_after(evening.fame) == before.fame_after(evening.fame)
  claim after.strains_after(evening) == before.strains_after(evening)

  prove every slot in 0..bill_size {
    after.turns[slot].star_power(troupe) == before.turns[slot].star_power(troupe)
  }

  star_power_adds_up(before.turns, after.turns, troupe)
  refunds_follow_the_acts(before, after)
  refunds_follow_the_acts(after, before)
  counts_agree(before.turns, after.turns, turn => turn.is_canceled())
  prove after.canceled() == before.canceled()
  prove after.crowd == before.crowd
  prove every who: Performer { after.roles_played(who) == before.roles_played(who) } by {
    counts_agree(before.turns, after.turns, turn => turn.has(who))
  }
}

proof fn counts_agree(before: [Turn], after: [Turn], counts: fn(Turn) -> Bool) {
  require before.size == after.size
  require every i in 0..before.size { counts(after[i]) == counts(before[i]) }
  claim after.count(counts) == before.count(counts)

  if before.size > 0 {
    counts_agree(before[..before.size - 1], after[..after.size - 1], counts)
  }
}

// Nobody is moved for nothing. If the same people could put somebody back in the part that they
// have in the usual show, that would cost star power, or move a colleague who has kept their own.
pub proof fn nobody_is_moved_for_nothing(
  troupe: Troupe,
  bill: Bill,
  evening: Evening,
  slot: Slot,
  cast: [Performer],
  usual: [Performer],
  other: [Performer],
  part: Int,
) {
  spec roles = roles_of(bill.acts[slot])

  require Show(troupe, bill, evening).turns[slot].cast is some(given) and given == cast
  require Show(troupe, bill, evening.usual()).turns[slot].cast is some(regulars)
    and regulars == usual
  require is_cast(other, roles, troupe, []) and has_same_people(other, cast)
  require 0 <= part < roles.size and cast[part] != usual[part] and other[part] == usual[part]

  claim star_power(other, roles, troupe) < star_power(cast, roles, troupe)
    or any i in 0..roles.size { cast[i] == usual[i] and other[i] != usual[i] }

  prove has_best_parts(cast, roles, troupe, usual)
  if every i in 0..roles.size { cast[i] != usual[i] or other[i] == usual[i] } {
    one_more_kept(cast, other, usual, part)
  }
}
