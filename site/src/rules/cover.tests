import ./show { Evening, Show }

test "at first, the bill can't do without five of the six" {
  lost = Performer.all.map(who => acts_lost_without(who, Bill(), Troupe()))
  expect lost == [0, 4, 2, 1, 1, 2]
  expect indispensable(:pies, Troupe()) == [:bruno, :pip]
  expect indispensable(:cascade, Troupe()) == []
}

test "a shortage names just the roles that compete for somebody" {
  found = shortage(roles_of(:tug), Troupe(), [:pip]) else panic("the tug of war has a cast")
  expect found.roles.map(role => role.title) == ["Anchor", "Challenger"]
  expect found.people == [:bruno]
}

test "there's a shortage exactly when there's no cast" (
  act: Act,
  troupe: Troupe,
  absent: List<Performer>,
) {
  expect (shortage(roles_of(act), troupe, absent) is none) == can_stage(act, troupe, absent)
}

test "a shortage has no role that it could do without" {
  found = shortage(roles_of(:tug), Troupe(), [:bruno]) else panic("the tug of war has a cast")
  expect found.roles.map(role => role.title) == ["Anchor"] and found.people == []
}

test "somebody is vital to just the acts that their night off cancels" (
  troupe: Troupe,
  who: Performer,
  other: Performer,
) {
  if who == other { return }
  lost = canceled(troupe, [other, who]) - canceled(troupe, [other])
  expect acts_lost_without(who, Bill(), troupe, absent: [other]) == lost
  expect acts_lost_without(who, Bill(), troupe, absent: [other, who]) == lost
}

fn canceled(troupe: Troupe, absent: List<Performer>) -> Int {
  evening = Evening { turnout: 100, taste: :magic, fame: 0, absent, strains: rested }
  Show(troupe, Bill(), evening).canceled()
}
