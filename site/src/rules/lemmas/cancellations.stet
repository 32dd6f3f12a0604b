// What can cancel an act, and so add to a refund.
import ../acts { roles_of }
import ../bill { Bill, bill_size }
import ../casting { is_cast }
import ../show { Evening, Show, Turn }
import ../troupe { Performer, Skill, Troupe }

// More stars, or fewer people off, never cancel an act or add to a refund.
pub proof fn more_hands_never_cancel(
  troupe: Troupe,
  better: Troupe,
  bill: Bill,
  evening: Evening,
  fuller: Evening,
) {
  require every who: Performer {
    every skill: Skill { better.level(who, skill) >= troupe.level(who, skill) }
  }

  require every who in fuller.absent { evening.absent.has(who) }

  spec before = Show(troupe, bill, evening)
  spec after = Show(better, bill, fuller)
  claim every slot in 0..bill_size {
    if after.turns[slot].cast is none { before.turns[slot].cast is none }
  }

  claim after.refund_each() <= before.refund_each()

  // Any cast that went on before could go on now.
  prove every slot in 0..bill_size {
    if before.turns[slot].cast is some(cast) {
      is_cast(cast, roles_of(bill.acts[slot]), better, fuller.absent)
        and after.turns[slot].cast is not none
    }
  }

  refunds_follow_the_acts(before, after)
}

// Light duty never cancels an act or changes a refund.
pub proof fn light_duty_cancels_nothing(
  troupe: Troupe,
  bill: Bill,
  evening: Evening,
  other: Evening,
) {
  require other == Evening { ..evening, light_duty: other.light_duty }

  spec before = Show(troupe, bill, evening)
  spec after = Show(troupe, bill, other)
  claim every slot in 0..bill_size {
    (after.turns[slot].cast is none) == (before.turns[slot].cast is none)
  }

  claim after.refund_each() == before.refund_each()

  more_hands_never_cancel(troupe, troupe, bill, evening, other)
  more_hands_never_cancel(troupe, troupe, bill, other, evening)
}

// What one ticket gets back for this act.
pub spec fn refunded(turn: Turn) -> Int {
  if turn.cast is none { turn.share } else { 0 }
}

pub proof fn refunds_follow_the_acts(before: Show, after: Show) {
  require every slot in 0..bill_size { refunded(after.turns[slot]) <= refunded(before.turns[slot]) }
  claim after.refund_each() <= before.refund_each()
}
