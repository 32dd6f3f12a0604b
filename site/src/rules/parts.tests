import ./acts { roles_of }

test "a regular keeps their part, and the stand-in takes the one that's left" {
  troupe = Troupe().supposing(:odile, :clowning, 1)
  expect give_parts([:pip, :odile], roles_of(:pies), troupe, [:bruno, :pip]) == [:odile, :pip]
  expect give_parts([:bruno, :pip], roles_of(:pies), troupe, [:pip, :odile]) == [:pip, :bruno]
}

test "a regular changes parts for more star power, and takes nobody else along" {
  troupe = Troupe()
    .supposing(:mabel, :strength, 1)
    .supposing(:pip, :strength, 1)
    .supposing(:pip, :balance, 1)
  (pyramid, usual) = (roles_of(:pyramid), [Performer.mabel, :bruno, :odile])
  expect give_parts([:bruno, :pip, :mabel], pyramid, troupe, usual) == [:mabel, :bruno, :pip]
  expect give_parts([:bruno, :pip, :mabel], pyramid, troupe.supposing(:mabel, :balance, 2), usual)
    == [:pip, :bruno, :mabel]
}

test "a regular changes parts if the stand-in can't play the one that's left" {
  expect give_parts([:pip, :bruno], roles_of(:hats), Troupe(), [:kofi, :pip]) == [:pip, :bruno]
}

test "stand-ins who could play either part go in the company's order" {
  troupe = Troupe().supposing(:odile, :clowning, 1).supposing(:suki, :clowning, 1)
  expect give_parts([:suki, :odile], roles_of(:pies), troupe, [:bruno, :pip]) == [:odile, :suki]
}
