// Lessons, and what they cost in cents.
import ./troupe { Level, Performer, Skill, Troupe, top_level }

// There's only time for so many, so each performer has to choose between depth and breadth.
pub const lessons_per_winter = 2

table full_fee(level: Level) -> Size {
  0    => 0
  1    => 150_00
  2    => 450_00
  else => 1_200_00
}

// The fee for the lesson that earns a level. It's a third less in a performer's gift.
pub fn fee(who: Performer, skill: Skill, level: Level) -> Size {
  if skill == who.gift { full_fee(level) * 2 / 3 } else { full_fee(level) }
}

expect [1, 2, 3].map(level => fee(:mabel, :magic, level)) == [150_00, 450_00, 1_200_00]
expect fee(:mabel, :aerial, 3) == 800_00 and fee(:mabel, :balance, 2) == 450_00

// One star that can be bought.
pub data Lesson { who: Performer, skill: Skill, star: Level } where star > who.first_level(skill)

pub fn Lesson.fee(self) -> Size {
  claim result > 0

  fee(@who, @skill, @star)
}

pub fn Lesson.is_known_by(self, troupe: Troupe) -> Bool { troupe.level(@who, @skill) >= @star }

pub fn all_lessons() -> List<Lesson> {
  claim every lesson: Lesson { result.has(lesson) }

  var lessons = List<Lesson>()
  for who in Performer.all {
    for skill in Skill.all {
      for star in who.first_level(skill) + 1..=top_level {
        lessons.push(Lesson { who, skill, star })
      }
    }
  }

  lessons
}

// Each of the six arrives with 3 of their 21 stars.
expect all_lessons().size == 6 * 18 and not all_lessons().any(it => it.is_known_by(Troupe()))
