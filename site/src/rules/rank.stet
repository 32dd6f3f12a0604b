// What the circus is remembered as, which goes by its takings over all five tours.

// A circus that changes nothing takes about $20,000. `takings` is the least that earns a rank.
pub table Rank | title: Str                 | takings: Int {
  sideshow     | "A Roadside Curiosity"     | 0
  favorite     | "A County Favorite"        | 25_000_00
  sensation    | "A Touring Sensation"      | 45_000_00
  toast        | "The Toast of the Capital" | 65_000_00
  legend       | "A Legend of the Sawdust"  | 85_000_00
}

pub fn rank_for(takings: Int) -> Rank {
  Rank.all.last_where(rank => rank.takings <= takings) else :sideshow
}

pub fn next_rank(takings: Int) -> Rank? { Rank.all.first_where(rank => rank.takings > takings) }

expect rank_for(24_999_99) == :sideshow and next_rank(24_999_99) == some(:favorite)
expect rank_for(25_000_00) == :favorite and next_rank(25_000_00) == some(:sensation)
expect rank_for(85_000_00) == :legend and next_rank(85_000_00) is none
expect Rank.all.map(rank => rank.takings) == [0, 25_000_00, 45_000_00, 65_000_00, 85_000_00]
