// A game that's played well, for tests that need full houses, grand acts and large sums.
import ./circus { Circus }
import ./setups { bruno_unwell }
import ./troupe { Performer, Skill }

pub fn prepare(edit circus: Circus) {
  match circus.region() {
    :fens => {
      circus.teach(:mabel, :strength)
      circus.teach(:suki, :clowning)
      circus.buy(:clubs)
      circus.put_on_bill(1, :passing)
      circus.put_on_bill(4, :pyramid)
      circus.set_price(5_00)
    }
    :coast => {
      circus.teach(:kofi, :tumbling)
      circus.teach(:pip, :balance)
      circus.buy(:teeterboard)
      circus.put_on_bill(2, :teeterboard)
      circus.move_act(2, 11)
      circus.set_price(8_00)
    }
    :hills => {
      circus.teach(:odile, :balance)
      circus.teach(:mabel, :balance)
      circus.teach(:odile, :magic)
      circus.buy(:wire)
      circus.put_on_bill(0, :wire)
      circus.put_on_bill(4, :sleeper)
      circus.set_price(11_00)
    }
    :lakes => {
      circus.teach(:bruno, :strength)
      circus.buy(:ring)
      circus.put_on_bill(5, :ring)
      circus.move_act(5, 11)
      circus.set_price(16_00)
    }
    :capital => {
      circus.teach(:suki, :tumbling)
      circus.teach(:pip, :strength)
      circus.buy(:cannon)
      circus.put_on_bill(5, :cannon)
      circus.set_price(15_70)
    }
  }
}

// The game when this many nights have been played. Unless it's over, the circus is on tour.
pub fn after_nights(nights: Int) -> Circus {
  var circus = Circus(bruno_unwell)
  for night in 0..=nights {
    if circus.is_winter() {
      prepare(edit circus)
      circus.set_out()
    }

    if night < nights { _ = circus.perform() }
  }

  circus
}

// A whole game in which each winter's cash goes on as many lessons as there's time for.
pub fn with_most_lessons() -> Circus {
  var circus = Circus(bruno_unwell)
  while circus.is_winter() {
    for level in 0..3 {
      for skill in Skill.all {
        for who in Performer.all {
          if circus.troupe.level(who, skill) == level and circus.why_not_teach(who, skill) is none {
            circus.teach(who, skill)
          }
        }
      }
    }

    circus.set_out()
    for _ in 0..6 { _ = circus.perform() }
  }

  circus
}
