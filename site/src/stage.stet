// What's in the ring. In winter that's a rehearsal, in which anybody can be stood down to see how
// the stage manager would cope.
import ./game
import ./rules/bill { Slot }
import ./rules/show { Evening, Show }
import ./rules/troupe { Performer }

var stood_down: List<Performer> = []
var chosen_slot: Slot? = none

live evening = game.circus.rehearsal(@stood_down)

pub live absent = @evening.absent
pub live show = Show(game.circus.troupe, game.circus.bill, @evening)

// The same show with nobody off, which tells who is standing in for whom.
pub live usual_show = Show(game.circus.troupe, game.circus.bill, Evening { ..@evening, absent: [] })

pub live canceled = @show.canceled()
pub live recast = @show.recast(@usual_show)

// The act that's in the ring. Until one is chosen, it's the first that a night off has changed.
pub live spotlight: Int = @chosen_slot else @show.first_change(@usual_show) else 0

pub fn spotlight_on(slot: Slot) { @chosen_slot = slot }

pub fn set_off(who: Performer, is_off: Bool) {
  @chosen_slot = none
  @stood_down.retain(other => other != who)
  if is_off { @stood_down.push(who) }
}
