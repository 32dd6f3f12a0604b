// One night's performance: who goes on, who comes to watch, and what they get back. `Show.new`
// stages it, and what follows is in the order of the night: the casts, the crowd, the refunds and
// what's left for tomorrow. Last come the other stagings that the figures and the box office use.
// The proofs that compare one show with another are in lemmas/.
import ./acts { Act, roles_of }
import ./bill { Bill, Price, bill_size }
import ./casting { Role, best_cast, count_in, has_cast, is_cast, star_power }
import ./duty { Duty }
import ./parts { give_parts, has_best_parts, has_same_people, same_people_count_alike }
import ./route { Turnout }
import ./strain { Strains, rested, strain_after }
import ./troupe { Performer, Skill, Troupe }

pub const seats = 600
pub const top_fame = 100

pub type Crowd = Int where 0 <= it <= seats

// Fame is the percentage by which word of mouth swells a town's turnout.
pub type Fame = Int where 0 <= it <= top_fame

// The price that a town thinks fair for a ticket. It's proved that no show is worth more than this.
pub type Worth = Int where 1 <= it <= 200_00

// All that decides a night's show, apart from the troupe and the bill.
pub data Evening {
  turnout: Turnout,
  taste: Skill,
  fame: Fame,
  absent: List<Performer>,
  strains: Strains,
  light_duty: List<Performer> = [],
}

// Somebody who's unwell rests too.
pub fn Evening.duty_of(self, who: Performer) -> Duty {
  if @absent.has(who) { :rest } else if @light_duty.has(who) { :light } else { :full }
}

// An act as it's given on one night. It has no cast if it's canceled.
pub data Turn { act: Act, share: Size, cast: List<Performer>? }

pub fn Turn.is_canceled(self) -> Bool { @cast is none }

pub fn Turn.has(self, who: Performer) -> Bool { @cast is some(cast) and cast.has(who) }

pub fn Turn.role_of(self, who: Performer) -> Role? {
  at = try (try @cast).find(who)
  roles_of(@act)[at]
}

pub type Show {
  pub readonly turns: List<Turn>,
  pub readonly price: Price,
  pub readonly worth: Worth,
  pub readonly crowd: Crowd,
}
  claim @turns.size == bill_size
  claim @turns.sum(turn => turn.share) == @price

pub fn Show.new(troupe: Troupe, bill: Bill, evening: Evening) -> Show {
  claim terminates
  claim never panics
  claim result.price == bill.price
  claim every slot in 0..bill_size {
    result.turns[slot].act == bill.acts[slot] and result.turns[slot].share == bill.shares()[slot]
  }

  // Nobody fills two roles in an act, lacks the skill, or works on their night off.
  claim every turn in result.turns {
    if turn.cast is some(cast) { is_cast(cast, roles_of(turn.act), troupe, evening.absent) }
  }

  // An act is canceled only if no complete cast can be made.
  claim every turn in result.turns {
    if turn.cast is none {
      every cast: List<Performer> {
        not is_cast(cast, roles_of(turn.act), troupe, evening.absent)
      }
    }
  }

  // Of the casts that can be made, the stage manager picks the best, and gives its people their
  // parts.
  claim every turn in result.turns { turn.cast == evening.cast_for(turn.act, troupe) }
  claim every turn in result.turns { turn.has_picked_people(troupe, evening) }
  claim every turn in result.turns { turn.has_best_cast(troupe, evening) }
  claim every turn in result.turns { turn.has_best_parts(troupe, evening) }

  // The troupe only changes the crowd through its star power.
  claim result.worth
    == poster_appeal(bill, evening.taste) + result.turns.sum(turn => turn.star_power(troupe))
  claim result.crowd == crowd_for(bill.price, result.worth, evening.turnout, evening.fame)

  var turns = List<Turn>()
  for slot, share in bill.shares() {
    act = bill.acts[slot]
    turns.push(Turn { act, share, cast: evening.cast_for(act, troupe) })
  }

  show_of(turns, troupe, bill, evening)
}

// The people who go on are the ones that `best_cast` picks, in whatever parts.
spec fn Turn.has_picked_people(self, troupe: Troupe, evening: Evening) -> Bool {
  picked = best_cast(roles_of(@act), troupe, evening.absent, evening.strains, evening.light_duty)
  cast = @cast else return picked is none
  picked is some(people) and has_same_people(cast, people)
}

// No other cast has fewer people on light duty, or as few and more star power. The act is canceled
// only if there's no cast at all.
pub spec fn Turn.has_best_cast(self, troupe: Troupe, evening: Evening) -> Bool {
  roles = roles_of(@act)
  chosen = @cast else return not has_cast(roles, troupe, evening.absent)
  is_cast(chosen, roles, troupe, evening.absent) and every cast: List<Performer> {
    if is_cast(cast, roles, troupe, evening.absent) {
      count_in(cast, evening.light_duty) > count_in(chosen, evening.light_duty)
        or (count_in(cast, evening.light_duty) == count_in(chosen, evening.light_duty)
          and star_power(cast, roles, troupe) <= star_power(chosen, roles, troupe))
    }
  }
}

// The parts are given for the most star power, and then to keep the most people in their own.
spec fn Turn.has_best_parts(self, troupe: Troupe, evening: Evening) -> Bool {
  cast = @cast else return true
  best_cast(roles_of(@act), troupe, [], evening.strains) is some(usual)
    and has_best_parts(cast, roles_of(@act), troupe, usual)
}

// The same evening with everybody there and on full duty, whose casts are the usual ones.
pub fn Evening.usual(self) -> Evening { Evening { ..self, absent: [], light_duty: [] } }

// Who goes on in an act. Their parts may yet be changed.
fn Evening.pick_for(self, act: Act, troupe: Troupe) -> List<Performer>? {
  best_cast(roles_of(act), troupe, @absent, @strains, @light_duty)
}

fn Evening.cast_for(self, act: Act, troupe: Troupe) -> List<Performer>? {
  claim never panics
  spec turn = Turn { act, share: 0, cast: result }
  claim turn.has_picked_people(troupe, self)
  claim turn.has_best_cast(troupe, self)
  claim turn.has_best_parts(troupe, self)

  picked = try @pick_for(act, troupe)

  // With everybody there and on full duty, that's the usual cast.
  if @absent.is_empty() and @light_duty.is_empty() { return picked }
  usual = @usual().pick_for(act, troupe) else panic("the people who were picked are a cast")
  cast = give_parts(picked, roles_of(act), troupe, usual)

  // The parts change nobody who goes on, so this cast has as few on light duty as the picked one.
  proof same_people_count_alike(cast, picked, roles_of(act), troupe, @light_duty)
  cast
}

fn show_of(take turns: List<Turn>, troupe: Troupe, bill: Bill, evening: Evening) -> Show {
  proved require turns.size == bill_size and turns.sum(turn => turn.share) == bill.price
  proved require every turn in turns {
    if turn.cast is some(cast) { cast.size == roles_of(turn.act).size }
  }

  claim never panics

  stars = turns.sum(turn => turn.star_power(troupe))
  worth = poster_appeal(bill, evening.taste) + stars
  Show {
    turns,
    price: bill.price,
    worth,
    crowd: crowd_for(bill.price, worth, evening.turnout, evening.fame),
  }
}

pub fn Turn.star_power(self, troupe: Troupe) -> Int {
  require if @cast is some(cast) { cast.size == roles_of(@act).size }
  claim never panics
  claim 0 <= result <= 100

  cast = @cast else return 0
  star_power(cast, roles_of(@act), troupe)
}

// People come for what's on the poster, so an act counts here even if it's then canceled. One
// that's to the region's taste counts half as much again.
fn poster_appeal(bill: Bill, taste: Skill) -> Int {
  claim bill_size <= result <= bill_size * 1500

  var appeal = 0
  for slot, act in bill.acts {
    billing = bill.billing(slot)
    appeal += if act.lead_skill() == taste { billing * 3 / 2 } else { billing }
  }

  appeal
}

// At a fair price the usual number come. Twice as many would come for nothing, and nobody for
// double.
pub fn crowd_for(price: Price, worth: Worth, turnout: Turnout, fame: Fame) -> Crowd {
  claim never panics

  (turnout * (100 + fame) * (2 * worth - price) / (100 * worth)).clamp(0, seats)
}

pub fn Show.canceled(self) -> Int { @turns.count(turn => turn.is_canceled()) }

// What the holder of one ticket gets back.
pub fn Show.refund_each(self) -> Int {
  claim result == @turns.filter(turn => turn.cast is none).sum(turn => turn.share)

  // Nobody is paid to come, or pays for an act that they didn't see.
  claim 0 <= result <= @price
  claim @price - result == @turns.filter(turn => turn.cast is not none).sum(turn => turn.share)

  var refund = 0
  for turn in @turns {
    if turn.is_canceled() { refund += turn.share }
  }

  refund
}

pub fn Show.sales(self) -> Int { @crowd * @price }

pub fn Show.refunds(self) -> Int {
  claim result == @crowd * @turns.filter(turn => turn.cast is none).sum(turn => turn.share)

  @crowd * @refund_each()
}

// What's paid back for one canceled act: its `share` of each ticket, which comes to `total`.
pub data Refund { key act: Act, share: Size, total: Int }

// The receipt's lines, in running order.
pub fn Show.refunds_by_act(self) -> List<Refund> {
  spec canceled = @turns.filter(turn => turn.cast is none)
  claim result.size == canceled.size
  claim every i, refund in result {
    refund.act == canceled[i].act
      and refund.share == canceled[i].share
      and refund.total == @crowd * refund.share
  }

  claim @sales() - result.sum(refund => refund.total) == @takings()

  var refunds = List<Refund>()
  for at, turn in @turns {
    invariant refunds.sum(refund => refund.total)
      == @crowd * @turns[..at].filter(it => it.cast is none).sum(it => it.share)

    if turn.is_canceled() {
      refunds.push(Refund { act: turn.act, share: turn.share, total: @crowd * turn.share })
    }
  }

  refunds
}

// What the circus keeps.
pub fn Show.takings(self) -> Int {
  claim result >= 0
  claim result == @crowd * @turns.filter(turn => turn.cast is not none).sum(turn => turn.share)

  @sales() - @refunds()
}

// Every 30 people who come add a point of fame, and every canceled act takes one away.
pub fn Show.fame_after(self, before: Fame) -> Fame {
  (before + @crowd / 30 - @canceled()).clamp(0, top_fame)
}

pub fn Show.roles_played(self, who: Performer) -> Int { @turns.count(turn => turn.has(who)) }

// How tired the night leaves everybody.
pub fn Show.strains_after(self, evening: Evening) -> Strains {
  spec before = evening.strains
  claim every who: Performer {
    if evening.absent.has(who) {
      result[Int(who)] == 4
    } else if evening.light_duty.has(who) {
      result[Int(who)] == max(before[Int(who)] / 2, 4) + 2 * @roles_played(who)
    } else {
      result[Int(who)] == min(before[Int(who)] + 2 * @roles_played(who), 100)
    }
  }

  var strains = rested
  for who in Performer.all {
    strains[Int(who)] =
      strain_after(evening.strains[Int(who)], evening.duty_of(who), @roles_played(who))
  }

  strains
}

// How many acts go on with another cast than they have in the usual show.
pub fn Show.recast(self, usual: Show) -> Int {
  var count = 0
  for slot, turn in @turns {
    if not turn.is_canceled() and turn != usual.turns[slot] { count += 1 }
  }

  count
}

pub fn Show.first_change(self, usual: Show) -> Int? {
  for slot, turn in @turns {
    if turn != usual.turns[slot] { return slot }
  }

  none
}

// The show with its people picked, but before they're given their parts. That changes none of its
// figures, so this is a quicker way to work those out.
pub fn Show.as_picked(troupe: Troupe, bill: Bill, evening: Evening) -> Show {
  claim terminates
  claim never panics
  claim result.price == bill.price
  claim every slot in 0..bill_size {
    result.turns[slot].act == bill.acts[slot] and result.turns[slot].share == bill.shares()[slot]
  }

  claim every turn in result.turns {
    turn.cast
      == best_cast(roles_of(turn.act), troupe, evening.absent, evening.strains, evening.light_duty)
  }

  claim every turn in result.turns { turn.has_best_cast(troupe, evening) }
  claim result.worth
    == poster_appeal(bill, evening.taste) + result.turns.sum(turn => turn.star_power(troupe))
  claim result.crowd == crowd_for(bill.price, result.worth, evening.turnout, evening.fame)

  var turns = List<Turn>()
  for slot, share in bill.shares() {
    act = bill.acts[slot]
    turns.push(Turn { act, share, cast: evening.pick_for(act, troupe) })
  }

  show_of(turns, troupe, bill, evening)
}

// This show as another troupe would have given it. In each act, they too have to do without
// anybody on light duty who sat it out.
pub fn Show.restaged(self, troupe: Troupe, bill: Bill, evening: Evening) -> Show {
  proved require @price == bill.price
  claim result.price == bill.price
  claim every slot, turn in @turns {
    result.turns[slot].act == turn.act
      and result.turns[slot].share == turn.share
      and result.turns[slot].cast == evening.sparing(turn).cast_for(turn.act, troupe)
  }

  claim every slot, turn in @turns {
    result.turns[slot].has_best_cast(troupe, evening.sparing(turn))
  }

  claim result.worth
    == poster_appeal(bill, evening.taste) + result.turns.sum(turn => turn.star_power(troupe))
  claim result.crowd == crowd_for(bill.price, result.worth, evening.turnout, evening.fame)

  turns =
    @turns.map(turn => Turn { ..turn, cast: evening.sparing(turn).cast_for(turn.act, troupe) })
  show_of(turns, troupe, bill, evening)
}

// The same evening for one act, without anybody on light duty whom this turn did without.
pub fn Evening.sparing(self, turn: Turn) -> Evening {
  claim every who: Performer {
    result.absent.has(who)
      == (@absent.has(who)
        or (@light_duty.has(who) and not (turn.cast is some(cast) and cast.has(who))))
  }

  claim result == Evening { ..self, absent: result.absent }

  Evening { ..self, absent: @absent + @light_duty.filter(who => not turn.has(who)) }
}
