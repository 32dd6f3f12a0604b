import ./bill { Bill }
import ./show { Evening, Show }
import ./troupe { Troupe }

test "roles add strain, and a night off clears it" {
  before: Strains = [10, 30, 10, 99, 10, 10]
  evening = Evening { turnout: 100, taste: :magic, fame: 0, absent: [:bruno], strains: before }
  show = Show(Troupe(), Bill(), evening)
  expect show.strains_after(evening) == [12, 4, 14, 100, 18, 14]
}

test "light duty halves a strain, rounding down but never below four, before the roles add to it" {
  // Bruno keeps his four roles.
  (before, after) = each((0, 12), (4, 12), (9, 12), (10, 13), (31, 23), (100, 58))
  strains: Strains = [10, before, 10, 10, 10, 10]
  evening = Evening {
    turnout: 100,
    taste: :magic,
    fame: 0,
    absent: [],
    strains,
    light_duty: [:bruno],
  }

  expect Show(Troupe(), Bill(), evening).strains_after(evening) == [12, after, 18, 18, 18, 16]
}
