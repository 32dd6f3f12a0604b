// How figures and findings are put into words.
import ./rules/casting { Role }
import ./rules/cover { Shortage }
import ./rules/refusal { Refusal }
import ./rules/troupe { Level, Performer }

// To the cent, as in "$1,250.00".
pub fn money(cents: Int) -> Text {
  sign = if cents < 0 { "−" } else { "" }
  "{sign}${(cents.abs() / 100).with_commas()}.{(cents.abs() % 100).zero_pad(2)}"
}

// Leaves off the cents if there are none, as in "$1,250".
pub fn price_tag(cents: Int) -> Text {
  text = money(cents)
  text.strip_suffix(".00") else text
}

pub fn stars(level: Int) -> Text { "★".repeat(level) }

pub table ordinal(star: Level) -> Str {
  1    => "1st"
  2    => "2nd"
  else => "3rd"
}

// As in "Mabel, Pip and Suki".
pub fn listed(items: [Text]) -> Text {
  last = items.last() else return ""
  if items.size == 1 { last } else { "{items[..items.size - 1].join(", ")} and {last}" }
}

pub fn names(people: [Performer]) -> Text { listed(people.map(who => Text(who.label))) }

pub fn requirement(role: Role) -> Text { "{role.skill.label} {stars(role.level)}" }

pub fn explain(shortage: Shortage) -> Text {
  each_need = shortage.roles.map(requirement)
  needs = if each_need.all(need => need == each_need[0]) { each_need[0] } else { listed(each_need) }
  if shortage.people.is_empty() { return "Nobody available has {needs}." }
  "It takes {shortage.roles.size} people for {needs}, and only {names(shortage.people)} could go on."
}

pub table excuse(refusal: Refusal) -> Str {
  :not_in_winter   => "That has to wait for winter quarters."
  :not_on_tour     => "The circus isn't on tour."
  :too_dear        => "There isn't enough cash."
  :no_time         => "There's no time for another lesson this winter."
  :mastered        => "There's nothing left to teach."
  :already_have    => "You have that already."
  :no_apparatus    => "You don't have the apparatus."
  :no_cast         => "The company couldn't cast it."
  :unwell          => "They aren't well enough to go on."
  :light_duty_full => "Two at most can be on light duty."
}
