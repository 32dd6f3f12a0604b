import ./bill { Slot }
import ./good_game

// At $3.90, each of the first bill's shares is the act's billing.
fn first_show(absent: List<Performer>, taste: Skill = :magic) -> Show {
  var bill = Bill()
  bill.price = 3_90
  Show(Troupe(), bill, Evening { turnout: 100, taste, fame: 0, absent, strains: [0; 6] })
}

fn canceled_acts(show: Show) -> List<Act> {
  show.turns.filter(turn => turn.is_canceled()).map(turn => turn.act)
}

test "a full company gives every act, and refunds nothing" {
  show = first_show([])

  // The poster has 390, the taste for magic adds 12, and 17 roles have two-star performers.
  expect show.worth == 390 + 12 + 17 * 8
  expect show.crowd == 127
  expect (show.canceled(), show.refunds(), show.takings()) == (0, 0, 495_30)
}

test "without the only strongman, four acts are refunded" {
  show = first_show([:bruno])
  expect canceled_acts(show) == [:barbell, :pies, :tug, :lift]
  expect show.refund_each() == 20 + 28 + 36 + 80
  expect show.crowd == 119
  expect (show.sales(), show.refunds(), show.takings()) == (464_10, 195_16, 268_94)
}

test "an understudy saves an act, but draws fewer people" {
  show = first_show([:mabel])
  expect show.canceled() == 0 and show.turns[6].cast == some([:suki])
  expect show.worth == first_show([]).worth - 8
}

test "with everybody off, the whole ticket is refunded" {
  show = first_show(Performer.all)
  expect show.canceled() == 12 and show.refund_each() == 3_90 and show.takings() == 0
}

test "a region pays more for the acts that it likes" {
  // The cartwheels and the hoop are led by tumblers, and only the rabbit by a magician.
  expect first_show([], taste: :tumbling).worth - first_show([]).worth == (42 + 36 - 24) / 2
}

test "the crowd follows the price and fame, up to the size of the tent" {
  expect crowd_for(5_00, 5_00, 100, 0) == 100
  expect crowd_for(2_50, 5_00, 100, 0) == 150
  expect crowd_for(10_00, 5_00, 100, 0) == 0
  expect crowd_for(50_00, 5_00, 100, 0) == 0
  expect crowd_for(5_00, 5_00, 100, 40) == 140
  expect crowd_for(1_00, 20_00, 270, 100) == seats
}

test "crowds make fame, and canceled acts lose it" {
  expect first_show([]).fame_after(10) == 14
  expect first_show([:bruno]).fame_after(10) == 9
  expect first_show([:bruno]).fame_after(0) == 0
  expect first_show([]).fame_after(99) == 100
}

// The worth of a ticket, worked out without the helpers that a Show uses.
fn plain_worth(troupe: Troupe, show: Show, taste: Skill) -> Int {
  var worth = 0, previous: Skill? = none
  for slot, turn in show.turns {
    roles = roles_of(turn.act)
    var appeal = turn.act.draw
    if slot == 0 { appeal += appeal / 2 }
    if slot == 11 { appeal *= 2 }
    if previous == some(roles[0].skill) { appeal /= 2 }
    if taste == roles[0].skill { appeal += appeal / 2 }
    worth += appeal
    previous = roles[0].skill
    for i, who in turn.cast else [] { worth += [0, 0, 8, 25][troupe.level(who, roles[i].skill)] }
  }

  worth
}

test "any bill's worth, crowd and fame are what a plain count makes them" (
  troupe: Troupe,
  changes: List<(Slot, Act)>,
  price: Price,
  evening: Evening,
) {
  var bill = Bill()
  bill.price = price
  for (slot, act) in changes { _ = bill.replace(slot, act) }
  show = Show(troupe, bill, evening)
  worth = plain_worth(troupe, show, evening.taste)
  expect show.worth == worth

  // One more ticket is sold for as long as there's a seat, and the demand for a whole person.
  demand = evening.turnout * (100 + evening.fame) * (2 * worth - price)
  var crowd = 0
  while crowd < 600 and (crowd + 1) * 100 * worth <= demand { crowd += 1 }
  expect show.crowd == crowd

  canceled = show.turns.count(turn => turn.cast is none)
  expect show.fame_after(evening.fame) == max(0, min(100, evening.fame + crowd / 30 - canceled))
}

test "light duty recasts what it can, and cancels nothing" {
  evening = Evening { turnout: 70, taste: :juggling, fame: 0, absent: [], strains: [4; 6] }
  usual = Show(Troupe(), Bill(), evening)
  show = Show(Troupe(), Bill(), Evening { ..evening, light_duty: [:kofi] })
  expect show.turns.filter(turn => turn.has(:kofi)).map(turn => turn.act) == [:cartwheels]
  expect show.turns.filter(turn => not usual.turns.has(turn)).map(turn => turn.act)
    == [:cascade, :hats, :plates]
  expect (show.canceled(), show.crowd, show.takings()) == (0, 86, 344_00)
}

// Every order of these people. If they're in the company's order, so are the orders.
fn orders_of(people: [Performer]) -> List<List<Performer>> {
  if people.is_empty() { return [[]] }
  people.flat_map(lead => orders_of(people.filter(who => who != lead)).map(rest => [lead] + rest))
}

// Who plays which part, as README.md words it.
fn plain_parts(act: Act, troupe: Troupe, evening: Evening) -> List<Performer>? {
  roles = roles_of(act)
  picked = try best_cast(roles, troupe, evening.absent, evening.strains, evening.light_duty)
  usual = best_cast(roles, troupe, [], evening.strains) else panic("more people can cast it too")
  var best = List<Performer>(), best_score = (-1, 0)
  for order in orders_of(Performer.all.filter(who => picked.has(who))) {
    levels = List.filled_by(roles.size, i => troupe.level(order[i], roles[i].skill))
    if List.filled_by(roles.size, i => levels[i] < roles[i].level).has(true) { continue }
    kept = usual.count(who => order.find(who) == usual.find(who))
    score = (levels.sum(level => [0, 0, 8, 25][level]), kept)
    if score > best_score { (best, best_score) = (order, score) }
  }

  best
}

fn check_parts(troupe: Troupe, bill: Bill, evening: Evening) {
  (show, picked) = (Show(troupe, bill, evening), Show.as_picked(troupe, bill, evening))
  for turn in show.turns { expect turn.cast == plain_parts(turn.act, troupe, evening) }
  expect (show.worth, show.crowd, show.refunds()) == (picked.worth, picked.crowd, picked.refunds())
  expect show.strains_after(evening) == picked.strains_after(evening)
}

test "any show's parts are what a plain search makes them, and change none of its figures" (
  troupe: Troupe,
  changes: List<(Slot, Act)>,
  evening: Evening,
) {
  var bill = Bill()
  for (slot, act) in changes { _ = bill.replace(slot, act) }
  check_parts(troupe, bill, evening)
}

test "a well-trained troupe's parts match a plain search, with anybody off or on light duty" {
  tour = each(good_game.after_nights(30), good_game.with_most_lessons()).tours[4]
  for off in Performer.all {
    for on_light_duty in Performer.all {
      absent = if off == on_light_duty { List<Performer>() } else { [off] }
      check_parts(tour.troupe, tour.bill, Evening { ..tour.evenings[3], absent, light_duty: [] })
      check_parts(tour.troupe, tour.bill, Evening {
        ..tour.evenings[3],
        absent,
        light_duty: [on_light_duty],
      })
    }
  }
}

test "the usual cast is that night's, so it follows the strains" {
  // Odile clowns as well as Bruno, so the less tired of them is Pip's usual partner in the pies.
  troupe = Troupe().supposing(:odile, :clowning, 1)
  evening = Evening { turnout: 70, taste: :magic, fame: 0, absent: [:bruno], strains: [4; 6] }
  tired_bruno = Evening { ..evening, strains: [4, 6, 4, 4, 4, 4] }
  expect Show(troupe, Bill(), evening).turns[3].cast == some([:odile, :pip])
  expect Show(troupe, Bill(), tired_bruno).turns[3].cast == some([:pip, :odile])
}
