import ./acts { roles_of }
import ./casting { best_cast }
import ./troupe { Troupe }

test "the first bill needs no lessons and no apparatus" {
  for act in Bill().acts {
    expect act.apparatus == :trunk
    expect best_cast(roles_of(act), Troupe(), [], [0; 6]) is not none
  }
}

test "the opener counts half as much again, and the finale twice" {
  bill = Bill()
  expect [bill.billing(0), bill.billing(1), bill.billing(11)] == [42, 20, 80]
}

test "an act counts half after another about the same skill" {
  var bill = Bill()
  bill.move(7, 2)
  expect bill.acts[..4] == [:cartwheels, :cascade, :hats, :barbell]
  expect [bill.billing(1), bill.billing(2)] == [20, 16]
}

test "the first bill's shares" {
  // The billings add up to 390, so each share of $3.90 is its billing.
  var bill = Bill()
  bill.price = 3_90
  expect bill.shares() == [42, 20, 20, 28, 20, 24, 20, 32, 36, 32, 36, 80]
}

test "each share is within a cent of its exact proportion" (price: Price, slot: Slot, act: Act) {
  var bill = Bill()
  bill.price = price
  _ = bill.replace(slot, act)
  whole = List.filled_by(12, at => bill.billing(at)).sum()
  for at, share in bill.shares() {
    expect (share * whole - price * bill.billing(at)).abs() < whole
  }
}

test "a move takes one act out and puts it back in elsewhere" (from: Slot, to: Slot) {
  var bill = Bill(), expected = bill.acts.map(act => act)
  expected.insert(to, expected.remove(from))
  bill.move(from, to)
  expect bill.acts == expected
}

test "an act can't be billed twice" {
  var bill = Bill()
  expect not bill.replace(3, :lift) and bill == Bill()
  expect bill.replace(3, :pyramid) and bill.acts[3] == :pyramid
}
