// Who is off tonight, and who is on light duty.
import ./refusal { Refusal, refuse_if }
import ./troupe { Performer }

// Only `rest` is the player's choice.
pub table Reason | words: Str {
  rest           | "is resting"
  wrist          | "has a sore wrist"
  ankle          | "has turned an ankle"
  cold           | "has a streaming cold"
  back           | "has a stiff back"
  goat           | "was butted by the goat"
}

pub data Absence { who: Performer, reason: Reason }

// What the player can ask of somebody who isn't unwell.
pub type Duty = full | light | rest

pub const most_on_light_duty = 2

// Everybody's duty for one night, on tour or in rehearsal. Whoever isn't listed is on full duty.
pub data Roster { absences: List<Absence> = [], light_duty: List<Performer> = [] }

pub fn Roster.absent(self) -> List<Performer> { @absences.map(absence => absence.who) }

pub fn Roster.is_unwell(self, who: Performer) -> Bool {
  @absences.any(it => it.who == who and it.reason != :rest)
}

pub fn Roster.why_not_set_duty(self, who: Performer, duty: Duty) -> Refusal? {
  has_room = @light_duty.has(who) or @light_duty.size < most_on_light_duty
  if @is_unwell(who) { return :unwell }
  if duty == :light and not has_room { return :light_duty_full }
  none
}

// Gives somebody the night off, or puts them on light or full duty. Each of those ends the others.
pub fn Roster.set_duty(edit self, who: Performer, duty: Duty) {
  refuse_if(@why_not_set_duty(who, duty))
  @absences.retain(it => it.who != who)
  @light_duty.retain(other => other != who)
  match duty {
    :full => {}
    :light => @light_duty.push(who)
    :rest => @absences.push(Absence { who, reason: :rest })
  }
}
