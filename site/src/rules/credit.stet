// How one night's gain is shared among the lessons. The gain is what the night took, less what the
// untrained troupe would have taken with the same bill, price, fame and absences. Amounts are in
// cents, and a list of credits has one for each of the `lessons`, in their order.
import ./bill { Bill, bill_size }
import ./cents { apportion }
import ./lessons { Lesson }
import ./show { Evening, Show, Turn }
import ./troupe { Troupe }

// What a lesson has earned. `drawn` is the part that came from bigger crowds.
pub data Credit { drawn: Int = 0, refunds_saved: Int = 0, acts_saved: Int = 0 }

pub fn Credit.earned(self) -> Int { @drawn + @refunds_saved }

// One act's part of the night's gain.
data ActGain { turn: Turn, is_saved: Bool, refunds_saved: Int, drawn: Int }

pub fn night_credits(
  lessons: [Lesson],
  troupe: Troupe,
  bill: Bill,
  evening: Evening,
) -> List<Credit> {
  by_act = act_gains(troupe, bill, evening).map(gain => act_credits(lessons, troupe, gain))
  add_up(by_act, lessons.size)
}

fn act_gains(troupe: Troupe, bill: Bill, evening: Evening) -> List<ActGain> {
  untrained = troupe.untrained()
  given = Show(troupe, bill, evening)
  without = Show(untrained, bill, evening)
  extra_power = List.filled_by(
    bill_size,
    slot => given.turns[slot].star_power(troupe) - without.turns[slot].star_power(untrained),
  )

  // Apart from the acts that were saved, the gain is what the extra people paid for the others.
  drawn =
    apportion((given.crowd - without.crowd) * (bill.price - without.refund_each()), extra_power)
  List.filled_by(bill_size, slot => {
    turn = given.turns[slot]
    is_saved = not turn.is_canceled() and without.turns[slot].is_canceled()
    refunds_saved = if is_saved { given.crowd * turn.share } else { 0 }
    ActGain { turn, is_saved, refunds_saved, drawn: drawn[slot] }
  })
}

fn act_credits(lessons: [Lesson], troupe: Troupe, gain: ActGain) -> List<Credit> {
  used_fees = lessons.map(it => if is_used(it, gain.turn, troupe) { it.fee() } else { 0 })
  needed_fees = lessons.map(it => if is_needed(it, gain.turn) { it.fee() } else { 0 })
  drawn = apportion(gain.drawn, used_fees)
  refunds_saved = apportion(gain.refunds_saved, needed_fees)
  List.filled_by(lessons.size, i => Credit {
    drawn: drawn[i],
    refunds_saved: refunds_saved[i],
    acts_saved: if gain.is_saved and needed_fees[i] > 0 { 1 } else { 0 },
  })
}

// Whether the pupil had this star, and went on in its skill.
fn is_used(lesson: Lesson, turn: Turn, troupe: Troupe) -> Bool {
  lesson.is_known_by(troupe)
    and turn.role_of(lesson.who) is some(role)
    and role.skill == lesson.skill
}

// Whether the pupil went on in a role that asks for this star.
fn is_needed(lesson: Lesson, turn: Turn) -> Bool {
  turn.role_of(lesson.who) is some(role)
    and role.skill == lesson.skill
    and role.level >= lesson.star
}

// Adds up each lesson's credits over several acts, nights or tours.
pub fn add_up(lists: [List<Credit>], lesson_count: Size) -> List<Credit> {
  List.filled_by(lesson_count, i => Credit {
    drawn: lists.sum(credits => credits[i].drawn),
    refunds_saved: lists.sum(credits => credits[i].refunds_saved),
    acts_saved: lists.sum(credits => credits[i].acts_saved),
  })
}
