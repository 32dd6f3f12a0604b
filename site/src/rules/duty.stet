// Who is off tonight, and who is on light duty.
import ./troupe { Performer }

// Only `rest` is the player's choice.
pub table Reason | words: Str {
  rest           | "is resting"
  wrist          | "has a sore wrist"
  ankle          | "has turned an ankle"
  cold           | "has a streaming cold"
  back           | "has a stiff back"
  goat           | "was butted by the goat"
}

pub data Absence { who: Performer, reason: Reason }

// What the player can ask of somebody who isn't unwell.
pub type Duty = full | light | rest

pub const most_on_light_duty = 2

pub fn has_room_for(who: Performer, light_duty: [Performer]) -> Bool {
  light_duty.has(who) or light_duty.size < most_on_light_duty
}
