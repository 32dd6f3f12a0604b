// The casting proofs hold for whatever the repertoire says, so it's written out again here. A
// change to it is a change to the game, and to the ledger of every game that's already saved.
import ./cover { can_stage }
import ./troupe { Performer, Troupe }

fn terms(act: Act) -> Text {
  needs = roles_of(act).map(role => "{role.skill.name} {role.level}").join(", ")
  "{act.apparatus.name}, draw {act.draw}: {needs}"
}

test terms {
  :cartwheels  => "trunk, draw 28: tumbling 1, tumbling 1"
  :cascade     => "trunk, draw 20: juggling 1"
  :barbell     => "trunk, draw 20: strength 1"
  :pies        => "trunk, draw 28: clowning 1, clowning 1"
  :barrel      => "trunk, draw 20: balance 1"
  :rabbit      => "trunk, draw 24: magic 1"
  :rope        => "trunk, draw 20: aerial 1"
  :hats        => "trunk, draw 32: juggling 1, clowning 1"
  :tug         => "trunk, draw 36: strength 1, clowning 1, tumbling 1"
  :plates      => "trunk, draw 32: balance 1, juggling 1"
  :hoop        => "trunk, draw 36: tumbling 2, clowning 1"
  :lift        => "trunk, draw 40: strength 1, balance 1"
  :pyramid     => "trunk, draw 60: strength 1, strength 1, balance 1"
  :sleeper     => "trunk, draw 60: magic 2, aerial 1"
  :passing     => "clubs, draw 56: juggling 2, juggling 1"
  :storm       => "clubs, draw 108: juggling 3, juggling 2, juggling 1"
  :waltz       => "unicycles, draw 64: balance 2, balance 1"
  :chase       => "unicycles, draw 100: clowning 3, balance 1, tumbling 1"
  :silks       => "silks, draw 92: aerial 2, aerial 2"
  :sawing      => "cabinet, draw 112: magic 2, clowning 1, tumbling 1"
  :teeterboard => "teeterboard, draw 136: tumbling 2, tumbling 2, strength 2"
  :wire        => "wire, draw 160: balance 3, balance 2"
  :trapeze     => "trapeze, draw 204: aerial 3, strength 2, aerial 2"
  :cannon      => "cannon, draw 232: tumbling 3, clowning 2, strength 2"
  :ring        => "ring, draw 340: strength 3, balance 3, tumbling 2, aerial 2"
}

// A new act needs a row above.
expect Act.all.size == 25

test "what the apparatus costs" {
  expect Apparatus.all.map(it => "{it.name} {it.price}") == [
    "trunk 0", "clubs 20000", "unicycles 45000", "silks 80000", "cabinet 120000",
    "teeterboard 180000", "wire 240000", "trapeze 340000", "cannon 450000", "ring 650000",
  ]
}

test "no apparatus is sold that no act needs" {
  for apparatus in Apparatus.all { expect Act.all.any(act => act.apparatus == apparatus) }
}

test "the Ring of Steel takes a third star from both Bruno and Odile" {
  strong = Troupe().supposing(:bruno, :strength, 3)
  expect not can_stage(:ring, strong, [])
  expect not can_stage(:ring, Troupe().supposing(:odile, :balance, 3), [])
  expect can_stage(:ring, strong.supposing(:odile, :balance, 3), [])
}

test "with enough lessons, any act can go on while any two people are off" {
  var masters = Troupe()
  for who in Performer.all {
    for skill in Skill.all { masters.set_level(who, skill, 3) }
  }

  for act in Act.all { expect can_stage(act, masters, [:mabel, :suki]) }
}
