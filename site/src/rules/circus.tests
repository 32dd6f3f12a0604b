import ./setups { all_fit }

test "a lesson costs its fee, and a third less in a performer's gift" {
  var circus = Circus(1)
  circus.teach(:kofi, :strength)
  circus.teach(:kofi, :strength)
  expect circus.troupe.level(:kofi, :strength) == 2 and circus.cash == 100_00
  expect circus.teach(:mabel, :magic) fails Refusal.too_dear
  expect fee(:mabel, :aerial, 3) == 800_00 and fee(:suki, :aerial, 3) == 1_200_00
}

test "there's no fourth star, and a lesson can take the last cent" {
  var circus = Circus(1)
  circus.cash = 799_99
  expect circus.teach(:kofi, :juggling) fails Refusal.too_dear
  circus.cash = 800_00
  circus.teach(:kofi, :juggling)
  expect circus.cash == 0
  expect circus.teach(:kofi, :juggling) fails Refusal.mastered
}

test "there's time for two lessons each in a winter" {
  var circus = Circus(1)
  circus.teach(:pip, :magic)
  circus.teach(:pip, :aerial)
  expect circus.teach(:pip, :balance) fails Refusal.no_time
  circus.set_out()
  for _ in 0..6 { _ = circus.perform() }
  expect circus.season() == :winter(:coast) and circus.lessons_left(:pip) == 2
}

test "an act can't be billed without its apparatus, or without a cast" {
  var circus = Circus(1)
  expect circus.put_on_bill(1, :passing) fails Refusal.no_apparatus
  expect circus.put_on_bill(1, :pyramid) fails Refusal.no_cast
  circus.buy(:clubs)
  expect circus.buy(:clubs) fails Refusal.already_have
  circus.put_on_bill(1, :passing)
  expect circus.bill.acts[1] == :passing and circus.cash == 500_00
}

test "what's advertised can't change during a tour" {
  var circus = Circus(1)
  circus.buy(:clubs)
  circus.set_out()
  expect circus.set_price(9_00) fails Refusal.not_in_winter
  expect circus.move_act(0, 1) fails Refusal.not_in_winter
  expect circus.put_on_bill(1, :passing) fails Refusal.not_in_winter
  expect circus.teach(:pip, :magic) fails Refusal.not_in_winter
  expect circus.buy(:unicycles) fails Refusal.not_in_winter
  expect circus.set_out() fails Refusal.not_in_winter
}

test "somebody who's resting can be called back, but not somebody who's unwell" {
  var circus = Circus(1)
  circus.set_out()
  circus.absences = [Absence { who: :bruno, reason: :wrist }]
  circus.set_duty(:pip, :rest)
  circus.set_duty(:pip, :rest)
  expect circus.absent() == [:bruno, :pip]
  circus.set_duty(:pip, :full)
  expect circus.set_duty(:bruno, :full) fails Refusal.unwell
  expect circus.absent() == [:bruno]
}

test "two at most are on light duty, and nobody is on it while resting or unwell" {
  var circus = Circus(1)
  expect circus.set_duty(:pip, :light) fails Refusal.not_on_tour
  circus.set_out()
  circus.absences = [Absence { who: :bruno, reason: :wrist }]
  expect circus.set_duty(:bruno, :light) fails Refusal.unwell
  for who in [Performer.mabel, :suki, :suki] { circus.set_duty(who, :light) }
  circus.set_duty(:pip, :rest)
  expect circus.set_duty(:pip, :light) fails Refusal.light_duty_full
  expect circus.absent() == [:bruno, :pip] and circus.light_duty == [:mabel, :suki]
  circus.set_duty(:suki, :rest)
  circus.set_duty(:pip, :light)
  expect circus.absent() == [:bruno, :suki] and circus.light_duty == [:mabel, :pip]
  circus.set_duty(:mabel, :full)
  expect circus.absent() == [:bruno, :suki] and circus.light_duty == [:pip]
}

test "light duty lasts one night, and goes in the ledger" {
  var circus = Circus(all_fit)
  circus.set_out()
  circus.set_duty(:kofi, :light)
  expect circus.perform().takings() == 344_00
  expect circus.strains == [6, 14, 16, 12, 6, 10] and circus.light_duty == []
  expect circus.nights()[0].light_duty == [:kofi]
}

test "a save isn't read if it has an act twice, a fourth star, or a new price in mid-tour" {
  var circus = Circus(1)
  circus.set_out()
  text = json.encode(circus)
  expect json.try_decode<Circus>(text) == circus
  (from, to) = each(
    ("cascade", "barbell"),
    ("[0,0,1,2,", "[0,0,1,4,"),
    (`"price":400},"tours"`, `"price":500},"tours"`),
  )
  expect text.contains(from) and json.try_decode<Circus>(text.replace(from, to)) is none
}

test "a save isn't read if it has three on light duty, one twice, or one who's also off" {
  var circus = Circus(1)
  circus.set_out()
  circus.set_duty(:bruno, :rest)
  circus.set_duty(:kofi, :light)
  text = json.encode(circus)
  expect json.try_decode<Circus>(text.replace(`["kofi"]`, `["kofi","pip"]`)) is not none
  edited = each(`["kofi","pip","suki"]`, `["kofi","kofi"]`, `["bruno"]`)
  expect json.try_decode<Circus>(text.replace(`["kofi"]`, edited)) is none
}

test "last night's risks decide who wakes up unwell" (seed: u32) {
  var circus = Circus(seed)
  circus.set_out()

  // With their colleagues off, Bruno and Kofi each still have an act to themselves.
  circus.absences = []
  circus.strains = [0, 98, 0, 0, 98, 0]
  for who in [Performer.mabel, :pip, :odile, :suki] { circus.set_duty(who, :rest) }
  _ = circus.perform()
  expect circus.strains == [4, 100, 4, 4, 100, 4]

  // A rested colleague may be unlucky too, and take one of the two places.
  expect circus.absences.size == 2
}

test "a winter rests everybody" (seed: u32) {
  var circus = Circus(seed)
  circus.set_out()
  for _ in 0..5 { _ = circus.perform() }
  expect circus.strains != [4; 6]
  _ = circus.perform()
  expect circus.strains == [4; 6] and circus.absent() == []
}

test "each of the five regions has a winter, and then six nights" {
  var circus = Circus(1)
  for region in [Region.fens, :coast, :hills, :lakes, :capital] {
    expect circus.season() == :winter(region) and circus.is_winter() and circus.town() is none
    circus.set_out()
    for night in 0..6 {
      expect circus.season() == :touring(region, night) and not circus.is_winter()
      expect circus.region() == region and circus.town() == some(towns_of(region)[night])
      _ = circus.perform()
    }
  }

  expect not circus.is_winter() and circus.town() is none and circus.region() == :capital
}

test "the circus retires after five tours" {
  var circus = Circus(1)
  for _ in 0..5 {
    circus.set_out()
    for _ in 0..6 { _ = circus.perform() }
  }

  expect circus.season() == :retired
  expect circus.perform() fails Refusal.not_on_tour
  expect circus.set_out() fails Refusal.not_in_winter
}

type Move =
  | teach(Performer, Skill)
  | buy(Apparatus)
  | bill(Slot, Act)
  | move(Slot, Slot)
  | price(Price)
  | duty(Performer, Duty)
  | set_out
  | perform
  | finish_tour

fn make(edit circus: Circus, move: Move) {
  match move {
    :teach(who, skill) => circus.teach(who, skill)
    :buy(apparatus) => circus.buy(apparatus)
    :bill(slot, act) => circus.put_on_bill(slot, act)
    :move(from, to) => circus.move_act(from, to)
    :price(price) => circus.set_price(price)
    :duty(who, duty) => circus.set_duty(who, duty)
    :set_out => circus.set_out()
    :perform => _ = circus.perform()
    :finish_tour => while circus.tonight() is not none { _ = circus.perform() }
  }
}

fn spent(circus: Circus) -> Int {
  var total = circus.owned.sum(apparatus => apparatus.price)
  for who in Performer.all {
    for skill in Skill.all {
      for level in who.first_level(skill)..circus.troupe.level(who, skill) {
        total += fee(who, skill, level + 1)
      }
    }
  }

  total
}

test "whatever is done, the recorded shows account for every cent" (seed: u32, moves: List<Move>) {
  var circus = Circus(seed)
  for move in moves {
    before = circus
    make(edit circus, move) catch _ { expect circus == before }
  }

  takings = circus.nights().sum(night => night.show.takings())
  expect circus.cash == first_cash + takings - spent(circus)
  expect json.try_decode<Circus>(json.encode(circus)) == circus
}
