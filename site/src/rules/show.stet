// One night's performance: who goes on, who comes to watch, and what they get back.
import ./absences { strains_after }
import ./acts { Act, roles_of }
import ./bill { Bill, Price, Slot, bill_size }
import ./casting {
  Role, Strains, best_cast, fewer_on_light_duty, has_cast, is_cast, light_count, star_power,
  stars_add_power,
}
import ./parts { give_parts, has_best_parts, has_same_people, one_more_kept }
import ./route { Turnout }
import ./troupe { Performer, Skill, Troupe }

pub const seats = 600
pub const top_fame = 100

pub type Crowd = Int where 0 <= it <= seats

// Fame is the percentage by which word of mouth swells a town's turnout.
pub type Fame = Int where 0 <= it <= top_fame

// The price that a town thinks fair for a ticket. It's proved that no show is worth more than this.
pub type Worth = Int where 1 <= it <= 200_00

// All that decides a night's show, apart from the troupe and the bill.
pub data Evening {
  turnout: Turnout,
  taste: Skill,
  fame: Fame,
  absent: List<Performer>,
  strains: Strains,
  light_duty: List<Performer> = [],
}

// The same evening with everybody there and on full duty, whose casts are the usual ones.
pub fn Evening.usual(self) -> Evening { Evening { ..self, absent: [], light_duty: [] } }

// Who goes on in an act. Their parts may yet be changed.
fn Evening.pick_for(self, act: Act, troupe: Troupe) -> List<Performer>? {
  best_cast(roles_of(act), troupe, @absent, @strains, @light_duty)
}

fn Evening.cast_for(self, act: Act, troupe: Troupe) -> List<Performer>? {
  claim never panics
  spec turn = Turn { act, share: 0, cast: result }
  claim turn.has_picked_people(troupe, self)
  claim turn.has_best_cast(troupe, self)
  claim turn.has_best_parts(troupe, self)

  picked = try @pick_for(act, troupe)

  // With everybody there and on full duty, that's the usual cast.
  if @absent.is_empty() and @light_duty.is_empty() { return picked }
  usual = @usual().pick_for(act, troupe) else panic("the people who were picked are a cast")
  cast = give_parts(picked, roles_of(act), troupe, usual)
  proof fewer_on_light_duty(cast, picked, @light_duty)
  proof fewer_on_light_duty(picked, cast, @light_duty)
  cast
}

// The same evening for one act, without anybody on light duty whom this turn did without.
pub fn Evening.sparing(self, turn: Turn) -> Evening {
  claim every who: Performer {
    result.absent.has(who)
      == (@absent.has(who)
        or (@light_duty.has(who) and not (turn.cast is some(cast) and cast.has(who))))
  }

  claim result == Evening { ..self, absent: result.absent }

  Evening { ..self, absent: @absent + @light_duty.filter(who => not turn.has(who)) }
}

// An act as it's given on one night. It has no cast if it's canceled.
pub data Turn { act: Act, share: Size, cast: List<Performer>? }

pub fn Turn.is_canceled(self) -> Bool { @cast is none }

fn Turn.has(self, who: Performer) -> Bool { @cast is some(cast) and cast.has(who) }

pub fn Turn.role_of(self, who: Performer) -> Role? {
  at = try (try @cast).find(who)
  roles_of(@act)[at]
}

pub type Show {
  pub readonly turns: List<Turn>,
  pub readonly price: Price,
  pub readonly worth: Worth,
  pub readonly crowd: Crowd,
}
  claim @turns.size == bill_size
  claim @turns.sum(turn => turn.share) == @price

pub fn Show.new(troupe: Troupe, bill: Bill, evening: Evening) -> Show {
  claim terminates
  claim never panics
  claim result.price == bill.price
  claim every slot in 0..bill_size {
    result.turns[slot].act == bill.acts[slot] and result.turns[slot].share == bill.shares()[slot]
  }

  // Nobody fills two roles in an act, lacks the skill, or works on their night off.
  claim every turn in result.turns {
    if turn.cast is some(cast) { is_cast(cast, roles_of(turn.act), troupe, evening.absent) }
  }

  // An act is canceled only if no complete cast can be made.
  claim every turn in result.turns {
    if turn.cast is none {
      every cast: List<Performer> {
        not is_cast(cast, roles_of(turn.act), troupe, evening.absent)
      }
    }
  }

  // Of the casts that can be made, the stage manager picks the best, and gives its people their
  // parts.
  claim every turn in result.turns { turn.cast == evening.cast_for(turn.act, troupe) }
  claim every turn in result.turns { turn.has_picked_people(troupe, evening) }
  claim every turn in result.turns { turn.has_best_cast(troupe, evening) }
  claim every turn in result.turns { turn.has_best_parts(troupe, evening) }

  // The troupe only changes the crowd through its star power.
  claim result.worth
    == poster_appeal(bill, evening.taste) + result.turns.sum(turn => turn.star_power(troupe))
  claim result.crowd == crowd_for(bill.price, result.worth, evening.turnout, evening.fame)

  var turns = List<Turn>()
  for slot, share in bill.shares() {
    act = bill.acts[slot]
    turns.push(Turn { act, share, cast: evening.cast_for(act, troupe) })
  }

  show_of(turns, troupe, bill, evening)
}

// The show with its people picked, but before they're given their parts. That changes none of its
// figures, so this is a quicker way to work those out.
pub fn Show.as_picked(troupe: Troupe, bill: Bill, evening: Evening) -> Show {
  claim terminates
  claim never panics
  claim result.price == bill.price
  claim every slot in 0..bill_size {
    result.turns[slot].act == bill.acts[slot] and result.turns[slot].share == bill.shares()[slot]
  }

  claim every turn in result.turns {
    turn.cast
      == best_cast(roles_of(turn.act), troupe, evening.absent, evening.strains, evening.light_duty)
  }

  claim every turn in result.turns { turn.has_best_cast(troupe, evening) }
  claim result.worth
    == poster_appeal(bill, evening.taste) + result.turns.sum(turn => turn.star_power(troupe))
  claim result.crowd == crowd_for(bill.price, result.worth, evening.turnout, evening.fame)

  var turns = List<Turn>()
  for slot, share in bill.shares() {
    act = bill.acts[slot]
    turns.push(Turn { act, share, cast: evening.pick_for(act, troupe) })
  }

  show_of(turns, troupe, bill, evening)
}

// This show as another troupe would have given it. In each act, they too have to do without
// anybody on light duty who sat it out.
pub fn Show.restaged(self, troupe: Troupe, bill: Bill, evening: Evening) -> Show {
  proved require @price == bill.price
  claim result.price == bill.price
  claim every slot, turn in @turns {
    result.turns[slot].act == turn.act
      and result.turns[slot].share == turn.share
      and result.turns[slot].cast == evening.sparing(turn).cast_for(turn.act, troupe)
  }

  claim every slot, turn in @turns {
    result.turns[slot].has_best_cast(troupe, evening.sparing(turn))
  }

  claim result.worth
    == poster_appeal(bill, evening.taste) + result.turns.sum(turn => turn.star_power(troupe))
  claim result.crowd == crowd_for(bill.price, result.worth, evening.turnout, evening.fame)

  turns =
    @turns.map(turn => Turn { ..turn, cast: evening.sparing(turn).cast_for(turn.act, troupe) })
  show_of(turns, troupe, bill, evening)
}

fn show_of(take turns: List<Turn>, troupe: Troupe, bill: Bill, evening: Evening) -> Show {
  proved require turns.size == bill_size and turns.sum(turn => turn.share) == bill.price
  proved require every turn in turns {
    if turn.cast is some(cast) { cast.size == roles_of(turn.act).size }
  }

  claim never panics

  stars = turns.sum(turn => turn.star_power(troupe))
  worth = poster_appeal(bill, evening.taste) + stars
  Show {
    turns,
    price: bill.price,
    worth,
    crowd: crowd_for(bill.price, worth, evening.turnout, evening.fame),
  }
}

pub fn Turn.star_power(self, troupe: Troupe) -> Int {
  require if @cast is some(cast) { cast.size == roles_of(@act).size }
  claim never panics
  claim 0 <= result <= 100

  cast = @cast else return 0
  star_power(cast, roles_of(@act), troupe)
}

// People come for what's on the poster, so an act counts here even if it's then canceled. One
// that's to the region's taste counts half as much again.
fn poster_appeal(bill: Bill, taste: Skill) -> Int {
  claim bill_size <= result <= bill_size * 1500

  var appeal = 0
  for slot, act in bill.acts {
    billing = bill.billing(slot)
    appeal += if act.lead_skill() == taste { billing * 3 / 2 } else { billing }
  }

  appeal
}

// At a fair price the usual number come. Twice as many would come for nothing, and nobody for
// double.
pub fn crowd_for(price: Price, worth: Worth, turnout: Turnout, fame: Fame) -> Crowd {
  claim never panics

  (turnout * (100 + fame) * (2 * worth - price) / (100 * worth)).clamp(0, seats)
}

pub fn Show.canceled(self) -> Int { @turns.count(turn => turn.is_canceled()) }

// How many acts go on with another cast than they have in the usual show.
pub fn Show.recast(self, usual: Show) -> Int {
  var count = 0
  for slot, turn in @turns {
    if not turn.is_canceled() and turn != usual.turns[slot] { count += 1 }
  }

  count
}

pub fn Show.first_change(self, usual: Show) -> Int? {
  for slot, turn in @turns {
    if turn != usual.turns[slot] { return slot }
  }

  none
}

// What the holder of one ticket gets back.
pub fn Show.refund_each(self) -> Int {
  claim result == @turns.filter(turn => turn.cast is none).sum(turn => turn.share)

  // Nobody is paid to come, or pays for an act that they didn't see.
  claim 0 <= result <= @price
  claim @price - result == @turns.filter(turn => turn.cast is not none).sum(turn => turn.share)

  var refund = 0
  for turn in @turns {
    if turn.is_canceled() { refund += turn.share }
  }

  refund
}

pub fn Show.sales(self) -> Int { @crowd * @price }

pub fn Show.refunds(self) -> Int {
  claim result == @crowd * @turns.filter(turn => turn.cast is none).sum(turn => turn.share)

  @crowd * @refund_each()
}

// What's paid back for one canceled act: its `share` of each ticket, which comes to `total`.
pub data Refund { key act: Act, share: Size, total: Int }

// The receipt's lines, in running order.
pub fn Show.refunds_by_act(self) -> List<Refund> {
  spec canceled = @turns.filter(turn => turn.cast is none)
  claim result.size == canceled.size
  claim every i, refund in result {
    refund.act == canceled[i].act
      and refund.share == canceled[i].share
      and refund.total == @crowd * refund.share
  }

  claim @sales() - result.sum(refund => refund.total) == @takings()

  var refunds = List<Refund>()
  for at, turn in @turns {
    invariant refunds.sum(refund => refund.total)
      == @crowd * @turns[..at].filter(it => it.cast is none).sum(it => it.share)

    if turn.is_canceled() {
      refunds.push(Refund { act: turn.act, share: turn.share, total: @crowd * turn.share })
    }
  }

  refunds
}

// What the circus keeps.
pub fn Show.takings(self) -> Int {
  claim result >= 0
  claim result == @crowd * @turns.filter(turn => turn.cast is not none).sum(turn => turn.share)

  @sales() - @refunds()
}

// Every 30 people who come add a point of fame, and every canceled act takes one away.
pub fn Show.fame_after(self, before: Fame) -> Fame {
  (before + @crowd / 30 - @canceled()).clamp(0, top_fame)
}

pub fn Show.roles_played(self, who: Performer) -> Int { @turns.count(turn => turn.has(who)) }

// More stars, or fewer people off, never cancel an act or add to a refund.
pub proof fn more_hands_never_cancel(
  troupe: Troupe,
  better: Troupe,
  bill: Bill,
  evening: Evening,
  fuller: Evening,
) {
  require every who: Performer {
    every skill: Skill { better.level(who, skill) >= troupe.level(who, skill) }
  }

  require every who in fuller.absent { evening.absent.has(who) }

  spec before = Show(troupe, bill, evening)
  spec after = Show(better, bill, fuller)
  claim every slot in 0..bill_size {
    if after.turns[slot].cast is none { before.turns[slot].cast is none }
  }

  claim after.refund_each() <= before.refund_each()

  // Any cast that went on before could go on now.
  prove every slot in 0..bill_size {
    if before.turns[slot].cast is some(cast) {
      is_cast(cast, roles_of(bill.acts[slot]), better, fuller.absent)
        and after.turns[slot].cast is not none
    }
  }

  refunds_follow_the_acts(before, after)
}

// Giving out the parts changes neither who goes on nor any of the night's figures.
pub proof fn parts_change_nothing_else(troupe: Troupe, bill: Bill, evening: Evening) {
  spec before = Show.as_picked(troupe, bill, evening)
  spec after = Show(troupe, bill, evening)
  claim every slot in 0..bill_size {
    every who: Performer { after.turns[slot].has(who) == before.turns[slot].has(who) }
  }

  claim after.worth == before.worth and after.crowd == before.crowd
  claim after.refund_each() == before.refund_each() and after.takings() == before.takings()
  claim after.fame_after(evening.fame) == before.fame_after(evening.fame)
  claim strains_after(evening, after) == strains_after(evening, before)

  prove every slot in 0..bill_size {
    after.turns[slot].star_power(troupe) == before.turns[slot].star_power(troupe)
  }

  star_power_adds_up(before.turns, after.turns, troupe)
  refunds_follow_the_acts(before, after)
  refunds_follow_the_acts(after, before)
  counts_agree(before.turns, after.turns, turn => turn.is_canceled())
  prove after.canceled() == before.canceled()
  prove after.crowd == before.crowd
  prove every who: Performer { after.roles_played(who) == before.roles_played(who) } by {
    counts_agree(before.turns, after.turns, turn => turn.has(who))
  }
}

proof fn counts_agree(before: [Turn], after: [Turn], counts: fn(Turn) -> Bool) {
  require before.size == after.size
  require every i in 0..before.size { counts(after[i]) == counts(before[i]) }
  claim after.count(counts) == before.count(counts)

  if before.size > 0 {
    counts_agree(before[..before.size - 1], after[..after.size - 1], counts)
  }
}

// Nobody is moved for nothing. If the same people could put somebody back in the part that they
// have in the usual show, that would cost star power, or move a colleague who has kept their own.
pub proof fn nobody_is_moved_for_nothing(
  troupe: Troupe,
  bill: Bill,
  evening: Evening,
  slot: Slot,
  cast: [Performer],
  usual: [Performer],
  other: [Performer],
  part: Int,
) {
  spec roles = roles_of(bill.acts[slot])

  require Show(troupe, bill, evening).turns[slot].cast is some(given) and given == cast
  require Show(troupe, bill, evening.usual()).turns[slot].cast is some(regulars)
    and regulars == usual
  require is_cast(other, roles, troupe, []) and has_same_people(other, cast)
  require 0 <= part < roles.size and cast[part] != usual[part] and other[part] == usual[part]

  claim star_power(other, roles, troupe) < star_power(cast, roles, troupe)
    or any i in 0..roles.size { cast[i] == usual[i] and other[i] != usual[i] }

  prove has_best_parts(cast, roles, troupe, usual)
  if every i in 0..roles.size { cast[i] != usual[i] or other[i] == usual[i] } {
    one_more_kept(cast, other, usual, part)
  }
}

// Light duty never cancels an act or changes a refund.
pub proof fn light_duty_cancels_nothing(
  troupe: Troupe,
  bill: Bill,
  evening: Evening,
  other: Evening,
) {
  require other == Evening { ..evening, light_duty: other.light_duty }

  spec before = Show(troupe, bill, evening)
  spec after = Show(troupe, bill, other)
  claim every slot in 0..bill_size {
    (after.turns[slot].cast is none) == (before.turns[slot].cast is none)
  }

  claim after.refund_each() == before.refund_each()

  more_hands_never_cancel(troupe, troupe, bill, evening, other)
  more_hands_never_cancel(troupe, troupe, bill, other, evening)
}

// Strain only chooses between casts that are worth the same, with or without their parts given out.
pub proof fn strain_changes_no_ticket(
  troupe: Troupe,
  bill: Bill,
  evening: Evening,
  other: Evening,
) {
  require other.absent == evening.absent
    and other.light_duty == evening.light_duty
    and other.taste == evening.taste

  spec before = Show(troupe, bill, evening)
  spec after = Show.as_picked(troupe, bill, other)
  claim after.worth == before.worth and after.refund_each() == before.refund_each()

  prove every slot in 0..bill_size {
    after.turns[slot].has_best_cast(troupe, other)
      and before.turns[slot].has_best_cast(troupe, evening)
  }

  prove every slot in 0..bill_size { refunded(after.turns[slot]) == refunded(before.turns[slot]) }
  refunds_follow_the_acts(before, after)
  refunds_follow_the_acts(after, before)

  // Neither show has more star power than the other, in any act or in all of them.
  prove every slot in 0..bill_size {
    after.turns[slot].star_power(troupe) == before.turns[slot].star_power(troupe)
  }

  star_power_adds_up(before.turns, after.turns, troupe)
}

proof fn star_power_adds_up(before: [Turn], after: [Turn], troupe: Troupe) {
  require before.size == after.size
  require every turn in before {
    if turn.cast is some(cast) { cast.size == roles_of(turn.act).size }
  }

  require every turn in after {
    if turn.cast is some(cast) { cast.size == roles_of(turn.act).size }
  }

  require every i in 0..before.size { after[i].star_power(troupe) == before[i].star_power(troupe) }
  claim after.sum(turn => turn.star_power(troupe)) == before.sum(turn => turn.star_power(troupe))

  if before.size > 0 {
    star_power_adds_up(before[..before.size - 1], after[..after.size - 1], troupe)
  }
}

// What one ticket gets back for this act.
pub spec fn refunded(turn: Turn) -> Int {
  if turn.cast is none { turn.share } else { 0 }
}

proof fn refunds_follow_the_acts(before: Show, after: Show) {
  require every slot in 0..bill_size { refunded(after.turns[slot]) <= refunded(before.turns[slot]) }
  claim after.refund_each() <= before.refund_each()
}

// With nobody on light duty, the other troupe just gives its own show.
pub proof fn restaging_without_light_duty(
  given: Show,
  troupe: Troupe,
  other: Troupe,
  bill: Bill,
  evening: Evening,
) {
  require given == Show(troupe, bill, evening) and evening.light_duty.is_empty()

  spec restaged = given.restaged(other, bill, evening)
  spec own = Show(other, bill, evening)
  claim restaged == own

  prove every turn in given.turns { evening.sparing(turn) == evening }
  prove every slot in 0..bill_size { restaged.turns[slot] == own.turns[slot] }
  prove restaged.turns == own.turns
}

// A show that's restaged with fewer stars has no act that the real one canceled, no act with more
// star power, and no bigger a crowd. Only star power makes a difference to the crowd.
pub proof fn more_stars_draw_more(
  before: Show,
  after: Show,
  troupe: Troupe,
  better: Troupe,
  bill: Bill,
  evening: Evening,
) {
  require every who: Performer {
    every skill: Skill { better.level(who, skill) >= troupe.level(who, skill) }
  }

  require after == Show(better, bill, evening) and before == after.restaged(troupe, bill, evening)
  claim every slot in 0..bill_size {
    if after.turns[slot].cast is none { before.turns[slot].cast is none }
  }

  claim every slot in 0..bill_size {
    after.turns[slot].star_power(better) >= before.turns[slot].star_power(troupe)
  }

  claim after.crowd >= before.crowd
  claim after.crowd == before.crowd or any slot in 0..bill_size {
    after.turns[slot].star_power(better) > before.turns[slot].star_power(troupe)
  }

  prove every slot in 0..bill_size {
    after.turns[slot].star_power(better) >= before.turns[slot].star_power(troupe)
      and (after.turns[slot].cast is not none or before.turns[slot].cast is none)
  } by {
    best_cast_is_no_weaker(before.turns[slot], after.turns[slot], troupe, better, evening)
  }

  prove after.worth >= before.worth

  if every slot in 0..bill_size {
    after.turns[slot].star_power(better) == before.turns[slot].star_power(troupe)
  } {
    prove after.turns.sum(turn => turn.star_power(better))
      == before.turns.sum(turn => turn.star_power(troupe))
  }

  worth_draws_crowds(bill.price, before.worth, after.worth, evening.turnout, evening.fame)
}

pub spec fn Turn.has_best_cast(self, troupe: Troupe, evening: Evening) -> Bool {
  roles = roles_of(@act)
  chosen = @cast else return not has_cast(roles, troupe, evening.absent)
  is_cast(chosen, roles, troupe, evening.absent) and every cast: List<Performer> {
    if is_cast(cast, roles, troupe, evening.absent) {
      light_count(cast, evening.light_duty) > light_count(chosen, evening.light_duty)
        or (light_count(cast, evening.light_duty) == light_count(chosen, evening.light_duty)
          and star_power(cast, roles, troupe) <= star_power(chosen, roles, troupe))
    }
  }
}

spec fn Turn.has_picked_people(self, troupe: Troupe, evening: Evening) -> Bool {
  picked = best_cast(roles_of(@act), troupe, evening.absent, evening.strains, evening.light_duty)
  cast = @cast else return picked is none
  picked is some(people) and has_same_people(cast, people)
}

spec fn Turn.has_best_parts(self, troupe: Troupe, evening: Evening) -> Bool {
  cast = @cast else return true
  best_cast(roles_of(@act), troupe, [], evening.strains) is some(usual)
    and has_best_parts(cast, roles_of(@act), troupe, usual)
}

proof fn best_cast_is_no_weaker(
  before: Turn,
  after: Turn,
  troupe: Troupe,
  better: Troupe,
  evening: Evening,
) {
  require every who: Performer {
    every skill: Skill { better.level(who, skill) >= troupe.level(who, skill) }
  }

  require before.act == after.act
    and before.has_best_cast(troupe, evening.sparing(after))
    and after.has_best_cast(better, evening)
  claim after.star_power(better) >= before.star_power(troupe)
  claim if after.cast is none { before.cast is none }

  if before.cast is some(cast) {
    prove is_cast(cast, roles_of(after.act), better, evening.absent)
    stars_add_power(cast, roles_of(after.act), troupe, better)

    // So it was passed over for star power, and not for who's on light duty.
    if after.cast is some(chosen) { fewer_on_light_duty(cast, chosen, evening.light_duty) }
  }
}

proof fn worth_draws_crowds(price: Price, less: Worth, more: Worth, turnout: Turnout, fame: Fame) {
  require less <= more
  claim crowd_for(price, less, turnout, fame) <= crowd_for(price, more, turnout, fame)

  spec people = turnout * (100 + fame)
  spec crowd = crowd_for(price, less, turnout, fame)
  if crowd > 0 {
    // There's demand for this crowd at the lesser worth, and the demand only grows from there.
    prove crowd * 100 * less <= people * (2 * less - price)
    prove crowd * 100 <= 2 * people
    prove crowd * 100 * more <= people * (2 * more - price)
  }
}
