// Why outlook.stet can work out each of tomorrow's shows once, whatever the strains will be.
import ../acts { roles_of }
import ../bill { Bill, bill_size }
import ../show { Evening, Show, Turn }
import ../troupe { Troupe }
import ./cancellations { refunded, refunds_follow_the_acts }

// Strain only chooses between casts that are worth the same, with or without their parts given out.
pub proof fn strain_changes_no_ticket(
  troupe: Troupe,
  bill: Bill,
  evening: Evening,
  other: Evening,
) {
  require other.absent == evening.absent
    and other.light_duty == evening.light_duty
    and other.taste == evening.taste

  spec before = Show(troupe, bill, evening)
  spec after = Show.as_picked(troupe, bill, other)
  claim after.worth == before.worth and after.refund_each() == before.refund_each()

  prove every slot in 0..bill_size {
    after.turns[slot].has_best_cast(troupe, other)
      and before.turns[slot].has_best_cast(troupe, evening)
  }

  prove every slot in 0..bill_size { refunded(after.turns[slot]) == refunded(before.turns[slot]) }
  refunds_follow_the_acts(before, after)
  refunds_follow_the_acts(after, before)

  // Neither show has more star power than the other, in any act or in all of them.
  prove every slot in 0..bill_size {
    after.turns[slot].star_power(troupe) == before.turns[slot].star_power(troupe)
  }

  star_power_adds_up(before.turns, after.turns, troupe)
}

pub proof fn star_power_adds_up(before: [Turn], after: [Turn], troupe: Troupe) {
  require before.size == after.size
  require every turn in before {
    if turn.cast is some(cast) { cast.size == roles_of(turn.act).size }
  }

  require every turn in after {
    if turn.cast is some(cast) { cast.size == roles_of(turn.act).size }
  }

  require every i in 0..before.size { after[i].star_power(troupe) == before[i].star_power(troupe) }
  claim after.sum(turn => turn.star_power(troupe)) == before.sum(turn => turn.star_power(troupe))

  if before.size > 0 {
    star_power_adds_up(before[..before.size - 1], after[..after.size - 1], troupe)
  }
}
