// How tired the performers are, and what a night does to that.
import ./duty { Duty }

// How tired somebody is, as the chance in a hundred that an ailment strikes them overnight.
pub type Strain = Int where 0 <= it <= 100

// A strain for each performer.
pub type Strains = [Strain; 6]

const rested_strain = 4
const strain_per_role = 2

// Everybody's strain after a winter.
pub const rested: Strains = [rested_strain; 6]

claim every strain in rested { strain == 4 }

// Every role adds strain. Light duty halves what there was, and a night off takes it all away.
pub fn strain_after(before: Strain, duty: Duty, roles: Size) -> Strain {
  carried = match duty {
    :full => before
    :light => max(before / 2, rested_strain)
    :rest => return rested_strain
  }

  min(carried + strain_per_role * roles, 100)
}
