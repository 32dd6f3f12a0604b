// The game in progress, which is saved in the browser. Only the moves here can change it.
import storage
import extra/undo
import widgets/toasts
import ./rules/acts { Act, Apparatus }
import ./rules/bill { Price, Slot }
import ./rules/circus { Circus, nights_of }
import ./rules/duty { Duty }
import ./rules/outlook { outlook_for }
import ./rules/refusal { Refusal }
import ./rules/show { Show }
import ./rules/troupe { Performer, Skill }
import ./words { excuse }

var first_seed = new_seed()

// This winter's choices can be taken back until the circus sets out.
var history = undo.History<Circus>.new()

live store = storage.slot("circus", Circus(@first_seed), on.outside_change: @history.clear())

// The ledger follows just this, so that a change of duty doesn't stage every past night again.
live tours = @circus.tours

pub live circus = @store.value
pub live season = @circus.season()
pub live is_winter = @circus.is_winter()
pub live is_save_unreadable = @store.is_unreadable
pub live can_undo = @history.can_undo()
pub live nights = nights_of(@tours)
pub live outlook = outlook_for(@circus)
pub live takings = @nights.sum(night => night.show.takings())

fn new_seed() -> u32 { u32(Random.below(1 << 32)) }

// Makes a move and saves it, but only if the saved circus is still the one that the player has
// `seen`. Another tab may have changed it while this one was asleep, or was asking a question.
// Returns none if the move wasn't made, and tells the player why.
fn play<R: Owned>(seen: Circus, move: pure fn(edit Circus) -> R fails Refusal) -> R? {
  @store.read_again()
  if @circus != seen {
    toasts.show("Another tab has changed the circus, so have another look.", kind: :warning)
    return none
  }

  @store.change(circus => move(edit circus)) catch refusal {
    toasts.show(excuse(refusal), kind: :warning)
    return none
  }
}

// Makes a move that Undo can take back.
fn plan(move: pure fn(edit Circus) fails Refusal) {
  before = copy @circus
  if play(before, move) is not none and @circus != before { @history.record(before) }
}

pub fn undo_last() {
  var earlier = copy @circus
  if @history.undo(edit earlier) { _ = play(copy @circus, circus => circus = copy earlier) }
}

pub fn teach(who: Performer, skill: Skill) { plan(circus => circus.teach(who, skill)) }
pub fn buy(apparatus: Apparatus) { plan(circus => circus.buy(apparatus)) }
pub fn put_on_bill(slot: Slot, act: Act) { plan(circus => circus.put_on_bill(slot, act)) }
pub fn move_act(from: Slot, to: Slot) { plan(circus => circus.move_act(from, to)) }
pub fn set_price(price: Price) { plan(circus => circus.set_price(price)) }

pub fn set_out(agreed: Circus) {
  @history.clear()
  _ = play(agreed, circus => circus.set_out())
}

pub fn start_over(agreed: Circus) {
  @history.clear()
  seed = new_seed()
  _ = play(agreed, circus => circus = Circus(seed))
}

pub fn set_duty(who: Performer, duty: Duty) {
  _ = play(copy @circus, circus => circus.set_duty(who, duty))
}

pub fn perform() -> Show? { play(copy @circus, circus => circus.perform()) }
