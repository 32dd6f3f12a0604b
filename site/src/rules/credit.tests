import ./acts { Act }
import ./circus { Circus }
import ./lessons { all_lessons }
import ./troupe { Performer, Skill }

// The opening night's crowd, and each lesson's refunds saved, bigger crowds and acts saved. In a
// swap, the second act replaces the first.
fn opening_night(
  taught: [(Performer, Skill)],
  off: [Performer],
  swap: (Act, Act)? = none,
) -> (Int, List<(Int, Int, Int)>) {
  var circus = Circus(1)
  for (who, skill) in taught { circus.teach(who, skill) }
  if swap is some((dropped, added)) {
    circus.put_on_bill(circus.bill.acts.find(dropped) else panic("it's on the first bill"), added)
  }

  evening = circus.rehearsal(off)
  lessons = all_lessons().filter(lesson => lesson.is_known_by(circus.troupe))
  credits = night_credits(lessons, circus.troupe, circus.bill, evening)
  crowd = Show(circus.troupe, circus.bill, evening).crowd
  (crowd, credits.map(it => (it.refunds_saved, it.drawn, it.acts_saved)))
}

test "an understudy is credited with the refunds that she saved" {
  // Mabel saves three acts, whose shares are $0.21, $0.37 and $0.83. But the tug of war and the
  // lift also bring on three two-star performers, who raise the crowd from 83 to 86.
  expect opening_night([(:mabel, :strength)], [:bruno]) == (86, [(121_26, 6_93, 3)])
}

test "of two understudies, only the one who went on is credited" {
  expect opening_night([(:mabel, :strength), (:odile, :strength)], [:bruno])
    == (86, [(121_26, 6_93, 3), (0, 0, 0)])
}

test "a star that no role needed shares only in the bigger crowds" {
  expect opening_night([(:mabel, :strength), (:mabel, :strength)], [:bruno])
    == (88, [(124_08, 2_88, 3), (0, 8_67, 0)])
}

test "two stars that a role needed share its act by their fees" {
  expect opening_night([(:pip, :magic), (:pip, :magic)], [], swap: (:rabbit, :sleeper))
    == (93, [(13_02, 86, 1), (39_06, 2_58, 1)])
}

test "two people who were both needed split the act" {
  (crowd, [mabel, kofi]) = opening_night(
    [(:mabel, :strength), (:kofi, :strength)],
    [:bruno],
    swap: (:barbell, :pyramid),
  ) else panic("there are two lessons")
  expect crowd == 90 and (mabel.0, mabel.2) == (123_30, 3) and (kofi.0, kofi.2) == (25_20, 1)
  expect mabel.0 + mabel.1 + kofi.0 + kofi.1 == 154_77
}

test "stars that were never called on earn nothing" {
  expect opening_night([(:mabel, :strength), (:pip, :aerial)], []).1 == [(0, 0, 0), (0, 0, 0)]
}
