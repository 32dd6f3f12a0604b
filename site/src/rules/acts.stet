// The repertoire: every act that could go on the bill, and what it takes to stage it.
import ./casting { Role }
import ./troupe { Level, Skill }

// The trunk holds the small props that the circus starts with. Prices are in cents.
pub table Apparatus | label: Str         | price: Int {
  trunk             | "prop trunk"       | 0
  clubs             | "juggling clubs"   | 200_00
  unicycles         | "unicycles"        | 450_00
  silks             | "aerial silks"     | 800_00
  cabinet           | "sawing cabinet"   | 1_200_00
  teeterboard       | "teeterboard"      | 1_800_00
  wire              | "high wire"        | 2_400_00
  trapeze           | "trapeze rig"      | 3_400_00
  cannon            | "cannon"           | 4_500_00
  ring              | "giant steel ring" | 6_500_00
}

// An act's draw is how many cents it adds to the worth of a ticket.
pub table Act | title: Str             | apparatus: Apparatus | draw: Int {
  cartwheels  | "Cartwheel Parade"     | :trunk               | 28
  cascade     | "Three-Ball Cascade"   | :trunk               | 20
  barbell     | "The Iron Barbell"     | :trunk               | 20
  pies        | "Custard Pies"         | :trunk               | 28
  barrel      | "Barrel Walk"          | :trunk               | 20
  rabbit      | "Rabbit from a Hat"    | :trunk               | 24
  rope        | "The Rope Climb"       | :trunk               | 20
  hats        | "The Hat Thief"        | :trunk               | 32
  tug         | "Tug of War"           | :trunk               | 36
  plates      | "Spinning Plates"      | :trunk               | 32
  hoop        | "Hoop Diving"          | :trunk               | 36
  lift        | "Hand to Hand"         | :trunk               | 40
  pyramid     | "Human Pyramid"        | :trunk               | 60
  sleeper     | "The Floating Sleeper" | :trunk               | 60
  passing     | "Club Passing"         | :clubs               | 56
  storm       | "A Storm of Clubs"     | :clubs               | 108
  waltz       | "Unicycle Waltz"       | :unicycles           | 64
  chase       | "The Great Chase"      | :unicycles           | 100
  silks       | "Duet on Silks"        | :silks               | 92
  sawing      | "Sawn in Half"         | :cabinet             | 112
  teeterboard | "The Catapult"         | :teeterboard         | 136
  wire        | "Crossing the Sky"     | :wire                | 160
  trapeze     | "Flying Trapeze"       | :trapeze             | 204
  cannon      | "Human Cannonball"     | :cannon              | 232
  ring        | "The Ring of Steel"    | :ring                | 340
}

fn role(title: Str, skill: Skill, level: Level) -> Role { Role { title, skill, level } }

// The first role is the lead.
pub table roles_of(act: Act) -> List<Role> {
  :cartwheels  => [role("Leader", :tumbling, 1), role("Follower", :tumbling, 1)]
  :cascade     => [role("Juggler", :juggling, 1)]
  :barbell     => [role("Lifter", :strength, 1)]
  :pies        => [role("Thrower", :clowning, 1), role("Target", :clowning, 1)]
  :barrel      => [role("Walker", :balance, 1)]
  :rabbit      => [role("Conjurer", :magic, 1)]
  :rope        => [role("Climber", :aerial, 1)]
  :hats        => [role("Hat juggler", :juggling, 1), role("Thief", :clowning, 1)]
  :tug         => [role("Anchor", :strength, 1), role("Challenger", :clowning, 1), role("Helper", :tumbling, 1)]
  :plates      => [role("Spinner", :balance, 1), role("Feeder", :juggling, 1)]
  :hoop        => [role("Diver", :tumbling, 2), role("Hoop holder", :clowning, 1)]
  :lift        => [role("Base", :strength, 1), role("Flyer", :balance, 1)]
  :pyramid     => [role("Left base", :strength, 1), role("Right base", :strength, 1), role("Top", :balance, 1)]
  :sleeper     => [role("Hypnotist", :magic, 2), role("Sleeper", :aerial, 1)]
  :passing     => [role("Juggler", :juggling, 2), role("Partner", :juggling, 1)]
  :storm       => [role("Center", :juggling, 3), role("Left wing", :juggling, 2), role("Right wing", :juggling, 1)]
  :waltz       => [role("Lead rider", :balance, 2), role("Partner", :balance, 1)]
  :chase       => [role("Runaway", :clowning, 3), role("Constable", :balance, 1), role("Bystander", :tumbling, 1)]
  :silks       => [role("High silk", :aerial, 2), role("Low silk", :aerial, 2)]
  :sawing      => [role("Magician", :magic, 2), role("Top half", :clowning, 1), role("Legs", :tumbling, 1)]
  :teeterboard => [role("Flyer", :tumbling, 2), role("Pusher", :tumbling, 2), role("Catcher", :strength, 2)]
  :wire        => [role("Wire walker", :balance, 3), role("Second", :balance, 2)]
  :trapeze     => [role("Flyer", :aerial, 3), role("Catcher", :strength, 2), role("Second flyer", :aerial, 2)]
  :cannon      => [role("Cannonball", :tumbling, 3), role("Gunner", :clowning, 2), role("Catcher", :strength, 2)]
  :ring        => [
    role("Driver", :strength, 3),
    role("Rim walker", :balance, 3),
    role("Spinner", :tumbling, 2),
    role("Flyer", :aerial, 2),
  ]
}

// The skill that an audience takes the act to be about.
pub fn Act.lead_skill(self) -> Skill { roles_of(self)[0].skill }
