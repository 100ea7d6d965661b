// Homes and animals for tests to start from.
import ./animals { BodySize, Foster, Group, Profile, Restrictions, Species }
import ./homes { Home, Household }
import ./inspections { Grant, Inspection, Places }

// 2027-01-15 at 08:00 UTC.
pub const now = Moment.from_seconds(1_800_000_000)

pub fn animal(
  species: Species,
  size: BodySize = :small,
  take restrictions: Restrictions = Restrictions {},
) -> Profile {
  Profile { name: species.name, species, size, restrictions }
}

// Its name is its id.
pub fn foster(profile: Profile, bond_id: Str? = none) -> Foster {
  Foster {
    id: profile.name,
    profile,
    party: if bond_id is some(id) { :bond(id) } else { :alone(profile.name) },
  }
}

pub fn avoiding(species: Species) -> Restrictions { Restrictions { not_with: [Group { species }] } }

// Approved for these species, and for medication, until a day after `now`.
pub fn home(
  places: Places = 2,
  accepts: [Species] = [:dog, :cat],
  take household: Household = Household { name: "Okafor" },
) -> Home {
  groups = accepts.map(species => Group { species })
  grant = Grant { lapses_at: now + 24h, places, accepts: groups, needs: [:medication] }
  Home {
    household,
    inspection: Inspection { inspected_at: now, recorded_by: "ann", outcome: :passed(grant) },
  }
}
