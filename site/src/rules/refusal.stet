// Why a move can't be made.

pub type Refusal =
  | not_in_winter
  | not_on_tour
  | too_dear
  | no_time
  | mastered
  | already_have
  | no_apparatus
  | no_cast
  | unwell
  | light_duty_full

pub fn refuse_if(refusal: Refusal?) {
  if refusal is some(reason) { fail reason }
}
