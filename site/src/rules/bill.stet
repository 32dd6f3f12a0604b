// The bill: twelve acts in their running order, and the price of a ticket. Amounts are in cents.
import json { Json }
import ./acts { Act }
import ./cents { apportion, is_within_a_cent }

pub const bill_size = 12
pub const lowest_price = 1_00
pub const highest_price = 50_00

pub type Slot = Int where 0 <= it < bill_size
pub type Price = Int where lowest_price <= it <= highest_price

pub type Bill { pub readonly acts: [Act; bill_size], pub price: Price }
  // No act is on the bill twice.
  claim every later in 0..bill_size {
    every earlier in 0..later { @acts[earlier] != @acts[later] }
  }

pub Bill is Json

pub fn Bill.new() -> Bill {
  Bill {
    acts: [
      :cartwheels, :cascade, :barbell, :pies, :barrel, :rabbit, :rope, :hats, :tug, :plates, :hoop,
      :lift,
    ],
    price: 4_00,
  }
}

// Puts an act in a slot. Returns false if it's on the bill already.
pub fn Bill.replace(edit self, slot: Slot, act: Act) -> Bool {
  if @acts.has(act) { return false }
  @acts[slot] = act
  true
}

// Moves an act to another slot, and closes up the gap that it leaves.
pub fn Bill.move(edit self, from: Slot, to: Slot) {
  for slot in from..to { @swap(slot, slot + 1) }
  for slot in reverse to..from { @swap(slot, slot + 1) }
}

fn Bill.swap(edit self, a: Slot, b: Slot) { @acts.swap(a, b) }

// Where an act comes in the evening changes how much it counts.
pub table Placing | quarters: Int {
  opener          | 6
  ordinary        | 4
  finale          | 8
}

pub fn placing(slot: Slot) -> Placing {
  if slot == 0 { :opener } else if slot == bill_size - 1 { :finale } else { :ordinary }
}

// Whether an act is about the same skill as the one before it, which halves its billing.
pub fn Bill.is_repetitive(self, slot: Slot) -> Bool {
  slot > 0 and @acts[slot].lead_skill() == @acts[slot - 1].lead_skill()
}

// How large an act is on the poster: its draw, adjusted for its place in the running order.
pub fn Bill.billing(self, slot: Slot) -> Int {
  claim 1 <= result <= 1000

  billing = @acts[slot].draw * placing(slot).quarters / 4
  if @is_repetitive(slot) { billing / 2 } else { billing }
}

// Each act's advertised share of the ticket, in proportion to its billing.
pub fn Bill.shares(self) -> List<Size> {
  claim result.size == bill_size
  claim result.sum() == @price
  spec whole = range_list(0, bill_size).sum(slot => @billing(slot))
  claim every slot in 0..bill_size {
    is_within_a_cent(result[slot], @price, @billing(slot), whole)
  }

  apportion(@price, List.filled_by(bill_size, slot => @billing(slot)))
}
