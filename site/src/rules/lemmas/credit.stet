// How a show compares with its restaging by a troupe with fewer stars, which is how credit.stet
// judges the lessons.
import ../acts { roles_of }
import ../bill { Bill, Price, bill_size }
import ../casting { has_no_more_in, is_cast, stars_add_power }
import ../route { Turnout }
import ../show { Evening, Fame, Show, Turn, Worth, crowd_for }
import ../troupe { Performer, Skill, Troupe }

// With nobody on light duty, the other troupe just gives its own show.
pub proof fn restaging_without_light_duty(
  given: Show,
  troupe: Troupe,
  other: Troupe,
  bill: Bill,
  evening: Evening,
) {
  require given == Show(troupe, bill, evening) and evening.light_duty.is_empty()

  spec restaged = given.restaged(other, bill, evening)
  spec own = Show(other, bill, evening)
  claim restaged == own

  prove every turn in given.turns { evening.sparing(turn) == evening }
  prove every slot in 0..bill_size { restaged.turns[slot] == own.turns[slot] }
  prove restaged.turns == own.turns
}

// A show that's restaged with fewer stars has no act that the real one canceled, no act with more
// star power, and no bigger a crowd. Only star power makes a difference to the crowd.
pub proof fn more_stars_draw_more(
  before: Show,
  after: Show,
  troupe: Troupe,
  better: Troupe,
  bill: Bill,
  evening: Evening,
) {
  require every who: Performer {
    every skill: Skill { better.level(who, skill) >= troupe.level(who, skill) }
  }

  require after == Show(better, bill, evening) and before == after.restaged(troupe, bill, evening)
  claim every slot in 0..bill_size {
    if after.turns[slot].cast is none { before.turns[slot].cast is none }
  }

  claim every slot in 0..bill_size {
    after.turns[slot].star_power(better) >= before.turns[slot].star_power(troupe)
  }

  claim after.crowd >= before.crowd
  claim after.crowd == before.crowd or any slot in 0..bill_size {
    after.turns[slot].star_power(better) > before.turns[slot].star_power(troupe)
  }

  prove every slot in 0..bill_size {
    after.turns[slot].star_power(better) >= before.turns[slot].star_power(troupe)
      and (after.turns[slot].cast is not none or before.turns[slot].cast is none)
  } by {
    best_cast_is_no_weaker(before.turns[slot], after.turns[slot], troupe, better, evening)
  }

  prove after.worth >= before.worth

  if every slot in 0..bill_size {
    after.turns[slot].star_power(better) == before.turns[slot].star_power(troupe)
  } {
    prove after.turns.sum(turn => turn.star_power(better))
      == before.turns.sum(turn => turn.star_power(troupe))
  }

  worth_draws_crowds(bill.price, before.worth, after.worth, evening.turnout, evening.fame)
}

proof fn best_cast_is_no_weaker(
  before: Turn,
  after: Turn,
  troupe: Troupe,
  better: Troupe,
  evening: Evening,
) {
  require every who: Performer {
    every skill: Skill { better.level(who, skill) >= troupe.level(who, skill) }
  }

  require before.act == after.act
    and before.has_best_cast(troupe, evening.sparing(after))
    and after.has_best_cast(better, evening)
  claim after.star_power(better) >= before.star_power(troupe)
  claim if after.cast is none { before.cast is none }

  if before.cast is some(cast) {
    prove is_cast(cast, roles_of(after.act), better, evening.absent)
    stars_add_power(cast, roles_of(after.act), troupe, better)

    // So it was passed over for star power, and not for who's on light duty.
    if after.cast is some(chosen) { has_no_more_in(cast, chosen, evening.light_duty) }
  }
}

proof fn worth_draws_crowds(price: Price, less: Worth, more: Worth, turnout: Turnout, fame: Fame) {
  require less <= more
  claim crowd_for(price, less, turnout, fame) <= crowd_for(price, more, turnout, fame)

  spec people = turnout * (100 + fame)
  spec crowd = crowd_for(price, less, turnout, fame)
  if crowd > 0 {
    // There's demand for this crowd at the lesser worth, and the demand only grows from there.
    prove crowd * 100 * less <= people * (2 * less - price)
    prove crowd * 100 <= 2 * people
    prove crowd * 100 * more <= people * (2 * more - price)
  }
}
