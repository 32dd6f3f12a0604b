// Where the circus goes: five tours, each of six nights.
import ./troupe { Skill }

pub const nights_per_tour = 6

// A region's `taste` is the skill that its people like best.
pub table Region | label: Str          | taste: Skill {
  fens           | "The Fens"          | :juggling
  coast          | "The Herring Coast" | :clowning
  hills          | "The Iron Hills"    | :tumbling
  lakes          | "The Lakes"         | :aerial
  capital        | "The Capital Road"  | :strength
}

// How many people come to see an unknown circus at a fair price.
pub type Turnout = Int where 0 <= it <= 500

pub data Town { name: Text, turnout: Turnout }

fn town(name: Str, turnout: Turnout) -> Town { Town { name, turnout } }

// Every tour has some small towns, where a night off costs little, and ends in a big one.
pub table towns_of(region: Region) -> List<Town> {
  :fens    => [town("Little Wading", 70), town("Eelby", 90), town("Sedge", 50), town("Marsh Cross", 110), town("Nether Mud", 50), town("Fenchester", 180)]
  :coast   => [town("Kipper Bay", 90), town("Gullwick", 110), town("Limpet", 50), town("Saltmouth", 130), town("Drizzle", 50), town("Port Merry", 200)]
  :hills   => [town("Anvil", 100), town("Slagdale", 60), town("Great Clang", 150), town("Cinder", 50), town("Rivet", 100), town("Forgeham", 210)]
  :lakes   => [town("Ferry End", 110), town("Stillwater", 140), town("Puddle", 50), town("Swanmere", 150), town("Mist", 60), town("Grand Spa", 220)]
  :capital => [town("Tollgate", 120), town("Milestone", 60), town("Kingsmarket", 170), town("Barracks", 130), town("Last Inn", 50), town("The Capital", 270)]
}
