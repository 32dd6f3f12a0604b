// What a ticket price would bring in on a tour, if everybody stayed fit and fame stayed as it is.
import ./bill { Price }
import ./route { Region, towns_of }
import ./show { Fame, Worth, crowd_for }

pub data Forecast { tickets: Int, sales: Int }

pub fn forecast(price: Price, worth: Worth, region: Region, fame: Fame) -> Forecast {
  tickets = towns_of(region).sum(town => crowd_for(price, worth, town.turnout, fame))
  Forecast { tickets, sales: tickets * price }
}

// The Fens' turnouts add up to 550.
expect forecast(5_00, 5_00, :fens, 0) == Forecast { tickets: 550, sales: 2_750_00 }
expect forecast(2_50, 5_00, :fens, 100) == Forecast { tickets: 1650, sales: 4_125_00 }
