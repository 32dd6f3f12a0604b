fn first_stars(who: Performer) -> Text {
  known = Skill.all.filter(skill => Troupe().level(who, skill) > 0)
  known.map(skill => "{skill.name} {Troupe().level(who, skill)}").join(", ")
}

test first_stars {
  :mabel => "balance 1, aerial 2"
  :bruno => "strength 2, clowning 1"
  :pip   => "juggling 1, clowning 2"
  :odile => "balance 2, magic 1"
  :kofi  => "juggling 2, tumbling 1"
  :suki  => "tumbling 2, aerial 1"
}

// A save keeps stars and strains by position, so another order would hand them to somebody else.
expect Performer.all == [:mabel, :bruno, :pip, :odile, :kofi, :suki]
expect Skill.all == [:juggling, :tumbling, :balance, :aerial, :strength, :clowning, :magic]
