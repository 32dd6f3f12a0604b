// How one night's gain is shared among the lessons. The gain is what the night took, less what the
// untrained troupe would have taken with the same bill, price, fame, absences and light duty, and
// with the same people sitting each act out. Amounts are in cents, and a list of credits has one
// for each of the `lessons`, in their order.
import ./acts { roles_of }
import ./bill { Bill, bill_size }
import ./casting { has_cast, is_cast, stars_add_power }
import ./cents { apportion }
import ./lemmas/cancellations { refunded }
import ./lemmas/credit { more_stars_draw_more }
import ./lessons { Lesson }
import ./show { Evening, Show, Turn }
import ./troupe { Troupe }

// What a lesson has earned. `drawn` is the part that came from bigger crowds.
pub data Credit { drawn: Int = 0, refunds_saved: Int = 0, acts_saved: Int = 0 }

pub fn Credit.earned(self) -> Int { @drawn + @refunds_saved }

// The same for the claims, in which a sum can't overflow.
pub spec fn earnings(credit: Credit) -> Int { credit.drawn + credit.refunds_saved }

// One act's part of the night's gain.
data ActGain { turn: Turn, is_saved: Bool, refunds_saved: Int, drawn: Int }

// Only the claims use this. It isn't a spec function, since one of those can't build a Show.
pub fn night_gain(troupe: Troupe, bill: Bill, evening: Evening) -> Int {
  given = Show(troupe, bill, evening)
  given.takings() - given.restaged(troupe.untrained(), bill, evening).takings()
}

pub spec fn lists_all_known(lessons: [Lesson], troupe: Troupe) -> Bool {
  every lesson: Lesson {
    if lesson.is_known_by(troupe) { lessons.has(lesson) }
  }
}

// Whether the pupil had this star, and was cast in its skill.
spec fn was_performed(lesson: Lesson, turn: Turn, troupe: Troupe) -> Bool {
  troupe.level(lesson.who, lesson.skill) >= lesson.star
    and turn.cast is some(cast)
    and any i, who in cast {
      who == lesson.who and roles_of(turn.act)[i].skill == lesson.skill
    }
}

// Whatever an act has gained, there's a lesson to give it to.
spec fn can_be_shared(gain: ActGain, troupe: Troupe) -> Bool {
  (if gain.turn.cast is some(cast) { is_cast(cast, roles_of(gain.turn.act), troupe, []) })
    and gain.drawn >= 0
    and gain.refunds_saved >= 0
    and (gain.drawn == 0 or any lesson: Lesson { is_used(lesson, gain.turn, troupe) })
    and (gain.refunds_saved == 0 or any lesson: Lesson { is_needed(lesson, gain.turn) })
}

pub fn night_credits(
  lessons: [Lesson],
  troupe: Troupe,
  bill: Bill,
  evening: Evening,
) -> List<Credit> {
  proved require lists_all_known(lessons, troupe)
  claim result.size == lessons.size
  claim result.sum(it => earnings(it)) == night_gain(troupe, bill, evening)
  claim every credit in result { earnings(credit) >= 0 }

  // No lesson earns anything for work that it didn't do.
  claim every i, credit in result {
    earnings(credit) == 0
      or any turn in Show(troupe, bill, evening).turns { was_performed(lessons[i], turn, troupe) }
  }

  gains = act_gains(troupe, bill, evening)
  by_act = gains.map(gain => act_credits(lessons, troupe, gain))
  prove every slot, credits in by_act {
    credits.sum(it => earnings(it)) == gains[slot].drawn + gains[slot].refunds_saved
  }

  prove by_act.sum(credits => credits.sum(it => earnings(it)))
    == gains.sum(gain => gain.drawn + gain.refunds_saved)
  add_up(by_act, lessons.size)
}

fn act_gains(troupe: Troupe, bill: Bill, evening: Evening) -> List<ActGain> {
  spec show = Show(troupe, bill, evening)
  claim result.size == bill_size and every slot, gain in result { gain.turn == show.turns[slot] }
  claim every gain in result {
    gain.is_saved
        == (gain.turn.cast is not none
          and not has_cast(
            roles_of(gain.turn.act),
            troupe.untrained(),
            evening.sparing(gain.turn).absent,
          ))
      and gain.refunds_saved == if gain.is_saved { show.crowd * gain.turn.share } else { 0 }
  }

  claim result.sum(gain => gain.drawn + gain.refunds_saved) == night_gain(troupe, bill, evening)
  claim every gain in result { can_be_shared(gain, troupe) }

  untrained = troupe.untrained()
  given = Show(troupe, bill, evening)
  without = given.restaged(untrained, bill, evening)
  extra_power = List.filled_by(
    bill_size,
    slot => given.turns[slot].star_power(troupe) - without.turns[slot].star_power(untrained),
  )

  proof more_stars_draw_more(without, given, untrained, troupe, bill, evening)

  // Apart from the acts that were saved, the gain is what the extra people paid for the others.
  drawn =
    apportion((given.crowd - without.crowd) * (bill.price - without.refund_each()), extra_power)
  gains = List.filled_by(bill_size, slot => {
    turn = given.turns[slot]
    is_saved = not turn.is_canceled() and without.turns[slot].is_canceled()
    refunds_saved = if is_saved { given.crowd * turn.share } else { 0 }
    ActGain { turn, is_saved, refunds_saved, drawn: drawn[slot] }
  })

  prove gains.sum(gain => gain.drawn) == drawn.sum()
  proof gains_add_up(gains, given, without)
  prove every slot, gain in gains { can_be_shared(gain, troupe) } by {
    gains_come_from_lessons(given.turns[slot], without.turns[slot], troupe, evening)
  }

  gains
}

proof fn gains_add_up(gains: [ActGain], given: Show, without: Show) {
  require gains.size == bill_size and given.price == without.price
  require every slot, gain in gains {
    gain.refunds_saved
      == given.crowd * (refunded(without.turns[slot]) - refunded(given.turns[slot]))
  }

  require gains.sum(gain => gain.drawn)
    == (given.crowd - without.crowd) * (given.price - without.refund_each())
  claim gains.sum(gain => gain.drawn + gain.refunds_saved) == given.takings() - without.takings()

  prove given.refund_each() == given.turns.sum(turn => refunded(turn))
  prove without.refund_each() == without.turns.sum(turn => refunded(turn))
  prove every n in 0..=bill_size {
    gains[..n].sum(gain => gain.refunds_saved)
      == given.crowd * (
        without.turns[..n].sum(turn => refunded(turn))
          - given.turns[..n].sum(turn => refunded(turn))
      )
  }

  prove gains.sum(gain => gain.refunds_saved)
    == given.crowd * (without.refund_each() - given.refund_each())
}

// A cast that uses no lesson is one that the untrained troupe could have sent on.
proof fn gains_come_from_lessons(turn: Turn, without: Turn, troupe: Troupe, evening: Evening) {
  spec untrained = troupe.untrained()

  require turn.act == without.act
    and turn.has_best_cast(troupe, evening)
    and without.has_best_cast(untrained, evening.sparing(turn))

  claim if turn.star_power(troupe) > without.star_power(untrained) {
    any lesson: Lesson { is_used(lesson, turn, troupe) }
  }

  claim if turn.cast is not none and without.cast is none {
    any lesson: Lesson { is_needed(lesson, turn) }
  }

  if turn.cast is some(cast) {
    spec roles = roles_of(turn.act)

    // Either a role needs or uses a star beyond the first day's, which is the lesson to credit,
    prove every i, who in cast {
      if roles[i].level > who.first_level(roles[i].skill) {
        is_needed(Lesson { who, skill: roles[i].skill, star: roles[i].level }, turn)
      }
    }

    prove every i, who in cast {
      if troupe.level(who, roles[i].skill) > who.first_level(roles[i].skill) {
        is_used(
          Lesson { who, skill: roles[i].skill, star: troupe.level(who, roles[i].skill) },
          turn,
          troupe,
        )
      }
    }

    // or else the untrained troupe has the same cast, and with the same star power.
    if every i, who in cast { roles[i].level <= who.first_level(roles[i].skill) } {
      prove is_cast(cast, roles, untrained, evening.sparing(turn).absent)
    }

    if every i, who in cast {
      troupe.level(who, roles[i].skill) <= who.first_level(roles[i].skill)
    } {
      stars_add_power(cast, roles, troupe, untrained)
    }
  }
}

fn act_credits(lessons: [Lesson], troupe: Troupe, gain: ActGain) -> List<Credit> {
  proved require lists_all_known(lessons, troupe) and can_be_shared(gain, troupe)
  claim result.size == lessons.size
  claim result.sum(it => earnings(it)) == gain.drawn + gain.refunds_saved
  claim every credit in result { earnings(credit) >= 0 }
  claim every i, credit in result {
    earnings(credit) == 0 or was_performed(lessons[i], gain.turn, troupe)
  }

  used_fees = lessons.map(it => if is_used(it, gain.turn, troupe) { it.fee() } else { 0 })
  needed_fees = lessons.map(it => if is_needed(it, gain.turn) { it.fee() } else { 0 })
  drawn = apportion(gain.drawn, used_fees)
  refunds_saved = apportion(gain.refunds_saved, needed_fees)
  List.filled_by(lessons.size, i => Credit {
    drawn: drawn[i],
    refunds_saved: refunds_saved[i],
    acts_saved: if gain.is_saved and needed_fees[i] > 0 { 1 } else { 0 },
  })
}

// Whether the pupil had this star, and went on in its skill.
fn is_used(lesson: Lesson, turn: Turn, troupe: Troupe) -> Bool {
  lesson.is_known_by(troupe)
    and turn.role_of(lesson.who) is some(role)
    and role.skill == lesson.skill
}

// Whether the pupil went on in a role that asks for this star.
fn is_needed(lesson: Lesson, turn: Turn) -> Bool {
  turn.role_of(lesson.who) is some(role)
    and role.skill == lesson.skill
    and role.level >= lesson.star
}

// Adds up each lesson's credits over several acts, nights or tours.
pub fn add_up(lists: [List<Credit>], lesson_count: Size) -> List<Credit> {
  proved require every credits in lists { credits.size == lesson_count }
  claim result.size == lesson_count
  claim every i, credit in result {
    earnings(credit) == lists.sum(credits => earnings(credits[i]))
  }

  claim result.sum(it => earnings(it)) == lists.sum(credits => credits.sum(it => earnings(it)))

  var totals = List.filled(lesson_count, Credit {})
  for credits in lists { totals = add_each(totals, credits) }

  totals
}

fn add_each(these: [Credit], those: [Credit]) -> List<Credit> {
  proved require these.size == those.size
  claim result.size == these.size
  claim every i, credit in result { earnings(credit) == earnings(these[i]) + earnings(those[i]) }
  claim result.sum(it => earnings(it))
    == these.sum(it => earnings(it)) + those.sum(it => earnings(it))

  List.filled_by(these.size, i => Credit {
    drawn: these[i].drawn + those[i].drawn,
    refunds_saved: these[i].refunds_saved + those[i].refunds_saved,
    acts_saved: these[i].acts_saved + those[i].acts_saved,
  })
}
