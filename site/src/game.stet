// The game in progress, which is saved in the browser. Only the moves here can change it.
import storage
import extra/undo
import widgets/toasts
import ./rules/acts { Act, Apparatus }
import ./rules/bill { Price, Slot }
import ./rules/circus { Circus, Refusal }
import ./rules/show { Show }
import ./rules/troupe { Performer, Skill }
import ./words { excuse }

var first_seed = new_seed()

// This winter's choices can be taken back until the circus sets out.
var history = undo.History<Circus>.new()

live store = storage.slot("circus", Circus(@first_seed), on.outside_change: @history.clear())

pub live circus = @store.value
pub live season = @circus.season()
pub live is_winter = @circus.is_winter()
pub live is_save_unreadable = @store.is_unreadable
pub live can_undo = @history.can_undo()
pub live nights = @circus.nights()
pub live takings = @nights.sum(night => night.show.takings())

fn new_seed() -> u32 { u32(Random.below(1 << 32)) }

// The page disables what the rules would refuse, so a refusal means that another tab got there
// first.
fn play(move: pure fn(edit Circus) fails Refusal) {
  @store.change(circus => move(edit circus)) catch refusal {
    toasts.show(excuse(refusal), kind: :warning)
  }
}

// A tab that was asleep may have missed another's saves. Reading the store again clears the history
// if so, and Undo can't then put back a game from before them.
fn plan(move: pure fn(edit Circus) fails Refusal) {
  @store.read_again()
  before = copy @circus
  play(move)
  if @circus != before { @history.record(before) }
}

pub fn undo_last() {
  @store.read_again()
  var earlier = copy @circus
  if @history.undo(edit earlier) { @store.set(earlier) }
}

pub fn teach(who: Performer, skill: Skill) { plan(circus => circus.teach(who, skill)) }
pub fn buy(apparatus: Apparatus) { plan(circus => circus.buy(apparatus)) }
pub fn put_on_bill(slot: Slot, act: Act) { plan(circus => circus.put_on_bill(slot, act)) }
pub fn move_act(from: Slot, to: Slot) { plan(circus => circus.move_act(from, to)) }
pub fn set_price(price: Price) { plan(circus => circus.set_price(price)) }

// Setting out can't be undone, so it's only done with the circus that the player agreed to.
pub fn set_out(agreed: Circus) {
  @store.read_again()
  if @circus != agreed {
    toasts.show("Another tab has changed the circus, so have another look.", kind: :warning)
    return
  }

  @history.clear()
  play(circus => circus.set_out())
}

pub fn start_over() {
  @history.clear()
  @store.set(Circus(new_seed()))
}

pub fn set_resting(who: Performer, is_resting: Bool) {
  play(circus => circus.set_resting(who, is_resting))
}

// Gives the show that `expected` was about to give. Returns none if another tab has moved on since.
pub fn perform(expected: Circus) -> Show? {
  @store.change(circus => {
    if circus != expected { return none }
    circus.perform() catch _ { return none }
  })
}
