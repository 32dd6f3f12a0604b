import ./good_game
import ./setups { all_fit, bruno_unwell }

fn shown(circus: Circus) -> Outlook { outlook_for(circus) else panic("it's on tour") }

fn cents_and_dollars(tonight: Int, tomorrow: Int) -> Figures {
  Figures { tonight, tomorrow: tomorrow * 100 }
}

fn opening_night(light_duty: [Performer], seed: u32 = all_fit) -> Circus {
  var circus = Circus(seed)
  circus.set_out()
  for who in light_duty { circus.set_duty(who, :light) }
  circus
}

test "opening night's figures and offers are the same, whatever the game's luck" (seed: u32) {
  circus = opening_night([], seed)
  if not circus.absent().is_empty() { return }
  found = shown(circus)
  expect found.figures == cents_and_dollars(356_00, 406)
  expect found.change_for(:kofi, :light) == some(cents_and_dollars(-12_00, -3))
  expect found.change_for(:bruno, :rest) == some(cents_and_dollars(-164_27, 13))
  expect found.change_for(:bruno, :light) == some(cents_and_dollars(0, 0))
}

test "the figures follow who's on light duty, and a third has no offer" {
  expect shown(opening_night([:kofi])).figures == cents_and_dollars(344_00, 403)
  found = shown(opening_night([:mabel, :suki]))
  expect found.figures.tonight == 352_00 and found.change_for(:pip, :light) is none
}

test "an understudy makes light duty pay" {
  var circus = Circus(all_fit)
  circus.teach(:mabel, :strength)
  circus.set_out()
  circus.set_duty(:bruno, :light)
  expect shown(circus).figures == cents_and_dollars(344_00, 430)
}

test "there are no figures in winter or at the end, and none for tomorrow on a last night" {
  expect outlook_for(Circus(1)) is none and outlook_for(good_game.after_nights(30)) is none
  found = shown(good_game.after_nights(each(5, 29)))
  expect found.figures.tomorrow is none and found.change_for(:kofi, :light) is not none
  expect found.offers.all(row => row.all(change => (change else found.figures).tomorrow is none))
}

// Tomorrow's takings in fractions of a cent, from the game as it really is the next morning. It
// goes through all 64 ways that people could be stricken, and each pair that could then be picked.
fn plain_expectation(morning: Circus) -> F64 {
  evening = morning.tonight() else panic("it's on tour")
  var takings = Map<List<Performer>, Int>(), expected = 0.0
  for bits in 0..64 {
    stricken = Performer.all.filter(it => (bits >> Int(it)) & 1 == 1)
    var chance = 1.0, picks = List<List<Performer>>()
    for who in Performer.all {
      strain = F64(morning.strains[Int(who)]) / 100.0
      chance *= if stricken.has(who) { strain } else { 1.0 - strain }
    }

    if stricken.size < 2 { picks.push(stricken) }
    for at, second in stricken {
      for first in stricken[..at] { picks.push([first, second]) }
    }

    for absent in picks {
      if not takings.has(absent) {
        takings[absent] =
          Show(morning.troupe, morning.bill, Evening { ..evening, absent }).takings()
      }

      expected += chance / F64(picks.size) * F64(takings[absent])
    }
  }

  expected
}

// Gives tonight's show, and holds the figures that were shown to it.
fn perform_as_shown(edit circus: Circus) {
  (before, cash) = (shown(circus).figures, circus.cash)
  _ = circus.perform()
  expect circus.cash == cash + before.tonight
  expect (before.tomorrow is none) == (circus.tonight() is none)
  if before.tomorrow is some(tomorrow) {
    expect tomorrow % 100 == 0 and (F64(tomorrow) - plain_expectation(circus)).abs() < 50.000_1
  }
}

test "each choice does what it offered, and the night takes what was shown" (
  choices: [(Performer, Duty); 4],
) {
  set_time_limit(120s)
  var circus = good_game.after_nights(each(0, 22, 26, 29))
  for (who, duty) in choices {
    before = shown(circus)
    offered = before.change_for(who, duty)
    expect (offered is none) == (circus.why_not_set_duty(who, duty) is not none)
    change = offered else continue
    circus.set_duty(who, duty)
    after = shown(circus).figures
    expect after.tonight == before.figures.tonight + change.tonight
    expect (after.tomorrow else 0) == (before.figures.tomorrow else 0) + (change.tomorrow else 0)
  }

  perform_as_shown(edit circus)
}

test "every night of a good game takes what was shown, and has the right figure for tomorrow" {
  var circus = Circus(bruno_unwell)
  while circus.is_winter() {
    good_game.prepare(edit circus)
    circus.set_out()
    for _ in 0..6 { perform_as_shown(edit circus) }
  }
}

test "the largest takings at the greatest certainty don't overflow" {
  var bill = Bill()
  bill.price = 50_00
  evening = Evening {
    turnout: 500,
    taste: :magic,
    fame: 100,
    absent: [],
    strains: [each(0, 100); 6],
  }

  mornings = unwell_sets().map(unwell => Morning { unwell, worth: 200_00, refund_each: 0 })
  expect expected_takings(mornings, bill, evening) == 600 * 50_00
}
