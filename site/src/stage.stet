// What's in the ring. On tour that's tonight's show. In winter it's a rehearsal, in which anybody
// can be given the night off or put on light duty, to see how the stage manager would cope.
import ./game
import ./rules/bill { Slot }
import ./rules/circus { Circus }
import ./rules/duty { Duty, Roster }
import ./rules/refusal { Refusal }
import ./rules/route { Town }
import ./rules/show { Show }
import ./rules/troupe { Performer }
import ./starting_over

const time_per_act = 1.6s

pub data Receipt { town: Town, show: Show, fame_gained: Int, is_last_night: Bool }

var rehearsed = Roster {}
var chosen_slot: Slot? = none

// The circus as it was when the curtain went up. The night is only saved when the curtain falls.
var at_curtain_up: Circus? = none

pub var receipt: Receipt? = none

pub live evening =
  game.circus.tonight() else game.circus.rehearsal(@rehearsed.absent(), @rehearsed.light_duty)

pub live is_performing = @at_curtain_up == some(game.circus)
pub live absent = @evening.absent
pub live light_duty = @evening.light_duty
pub live show = Show(game.circus.troupe, game.circus.bill, @evening)

// The same show with everybody on full duty, which tells who is standing in for whom.
pub live usual_show = Show(game.circus.troupe, game.circus.bill, @evening.usual())

pub live canceled = @show.canceled()
pub live recast = @show.recast(@usual_show)

// The act that's in the ring. Until one is chosen, it's the first that differs from the usual show.
pub live spotlight: Int = @chosen_slot else @show.first_change(@usual_show) else 0

pub fn spotlight_on(slot: Slot) { @chosen_slot = slot }

pub fn why_not_set_duty(who: Performer, duty: Duty) -> Refusal? {
  if not game.is_winter { return game.circus.why_not_set_duty(who, duty) }
  @rehearsed.why_not_set_duty(who, duty)
}

pub fn set_duty(who: Performer, duty: Duty) {
  @chosen_slot = none
  if game.is_winter { @rehearsed.set_duty(who, duty) } else { game.set_duty(who, duty) }
}

pub fn clear() {
  @rehearsed = Roster {}
  @chosen_slot = none
  @at_curtain_up = none
}

pub fn raise_curtain() {
  @at_curtain_up = game.circus
  @chosen_slot = 0
}

// The show waits while the player is asked about starting over, so that the answer is about the
// same circus as the question.
task run_the_show {
  run while @is_performing and not starting_over.ask.running
  restart on @spotlight

  await sleep(time_per_act)
  if Slot.of(@spotlight + 1) is some(next) { @chosen_slot = next } else { finish_night() }
}

pub fn finish_night() {
  before = copy game.circus
  town = before.town() else return
  clear()
  given = game.perform() else return
  @receipt = Receipt {
    town,
    show: given,
    fame_gained: game.circus.fame - before.fame,
    is_last_night: game.circus.town() is none,
  }
}

pub fn put_receipt_away() { @receipt = none }
