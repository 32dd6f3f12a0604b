// The six performers, and what each of them can do.
import json { Json }

pub table Skill | label: Str {
  juggling      | "Juggling"
  tumbling      | "Tumbling"
  balance       | "Balance"
  aerial        | "Aerial"
  strength      | "Strength"
  clowning      | "Clowning"
  magic         | "Magic"
}

// Everybody arrives with two stars in their gift, and one in their sideline.
pub table Performer | label: Str | gift: Skill | sideline: Skill {
  mabel             | "Mabel"    | :aerial     | :balance
  bruno             | "Bruno"    | :strength   | :clowning
  pip               | "Pip"      | :clowning   | :juggling
  odile             | "Odile"    | :balance    | :magic
  kofi              | "Kofi"     | :juggling   | :tumbling
  suki              | "Suki"     | :tumbling   | :aerial
}

pub const top_level = 3

// How many stars somebody has in a skill. With none, they can't perform it.
pub type Level = Int where 0 <= it <= top_level

pub fn Performer.first_level(self, skill: Skill) -> Level {
  if skill == @gift { 2 } else if skill == @sideline { 1 } else { 0 }
}

pub type Troupe { levels: [[Level; 7]; 6] }
pub Troupe is Json

pub fn Troupe.new() -> Troupe {
  claim every who: Performer {
    every skill: Skill { result.level(who, skill) == who.first_level(skill) }
  }

  var troupe = Troupe { levels: [[0; 7]; 6] }
  for who in Performer.all {
    for skill in Skill.all { troupe.set_level(who, skill, who.first_level(skill)) }
  }

  troupe
}

pub fn Troupe.level(self, who: Performer, skill: Skill) -> Level { @levels[Int(who)][Int(skill)] }

pub fn Troupe.set_level(edit self, who: Performer, skill: Skill, level: Level) {
  claim @level(who, skill) == level
  claim every other: Performer {
    every art: Skill {
      (other == who and art == skill) or @level(other, art) == old @level(other, art)
    }
  }

  @levels[Int(who)][Int(skill)] = level
}

// Returns the troupe as it would be if one performer had this level in one skill.
pub fn Troupe.supposing(self, who: Performer, skill: Skill, level: Level) -> Troupe {
  claim every other: Performer {
    every art: Skill {
      result.level(other, art)
        == if other == who and art == skill { level } else { @level(other, art) }
    }
  }

  var troupe = self
  troupe.set_level(who, skill, level)
  troupe
}

// Returns the troupe without its lessons, which is the first day's. Only a save that's been edited
// by hand can lack one of the first day's stars, and then this lacks it too.
pub fn Troupe.untrained(self) -> Troupe {
  claim every who: Performer {
    every skill: Skill {
      result.level(who, skill) == min(@level(who, skill), who.first_level(skill))
    }
  }

  var troupe = self
  for who in Performer.all {
    for skill in Skill.all {
      troupe.set_level(who, skill, min(@level(who, skill), who.first_level(skill)))
    }
  }

  troupe
}

pub spec fn Troupe.has_first_stars(self) -> Bool {
  every who: Performer {
    every skill: Skill { @level(who, skill) >= who.first_level(skill) }
  }
}

pub proof fn untrained_is_the_first_days(troupe: Troupe) {
  require troupe.has_first_stars()
  claim troupe.untrained() == Troupe()
}
