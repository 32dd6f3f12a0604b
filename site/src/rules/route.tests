fn terms(region: Region) -> Text {
  turnouts = towns_of(region).map(town => "{town.turnout}").join(" ")
  "{region.taste.name}: {turnouts}"
}

test terms {
  :fens    => "juggling: 70 90 50 110 50 180"
  :coast   => "clowning: 90 110 50 130 50 200"
  :hills   => "tumbling: 100 60 150 50 100 210"
  :lakes   => "aerial: 110 140 50 150 60 220"
  :capital => "strength: 120 60 170 130 50 270"
}

expect Region.all == [:fens, :coast, :hills, :lakes, :capital]
