// Seeds and short ways to set a game up, for the rules' tests and the page's.
import ./circus { Circus }
import ./troupe { Performer, Skill }

// With the first of these seeds everybody is fit on opening night, and with the second Bruno isn't.
pub const all_fit = 1
pub const bruno_unwell = 36

// Gives the night off to those of these people who aren't off already.
pub fn rest(edit circus: Circus, people: [Performer]) {
  for who in people {
    if not circus.absent().has(who) { circus.set_duty(who, :rest) }
  }
}

// The game after these lessons, and an opening night on which Bruno was unwell.
pub fn after_opening_night(lessons: [(Performer, Skill)]) -> Circus {
  var circus = Circus(bruno_unwell)
  for (who, skill) in lessons { circus.teach(who, skill) }
  circus.set_out()
  _ = circus.perform()
  circus
}
