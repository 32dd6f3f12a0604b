// What lessons cost, in cents.
import ./troupe { Level, Performer, Skill }

// There's only time for so many, so each performer has to choose between depth and breadth.
pub const lessons_per_winter = 2

table full_fee(level: Level) -> Size {
  0    => 0
  1    => 150_00
  2    => 450_00
  else => 1_200_00
}

// The fee for the lesson that earns a level. It's a third less in a performer's gift.
pub fn fee(who: Performer, skill: Skill, level: Level) -> Size {
  if skill == who.gift { full_fee(level) * 2 / 3 } else { full_fee(level) }
}

expect [1, 2, 3].map(level => fee(:mabel, :magic, level)) == [150_00, 450_00, 1_200_00]
expect fee(:mabel, :aerial, 3) == 800_00 and fee(:mabel, :balance, 2) == 450_00
