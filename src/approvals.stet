// Derives what a home may take now. An approval is never stored, so it can't go out of date.
import json { Json }
import time
import ./animals { BodySize, BodySizes, Group, Kind, Need, Profile, includes }
import ./homes { Home, Status }
import ./safety

// `accepts` is what the inspection allows, less what anyone in the home can't live with. A newcomer
// in turn has to tolerate each of `lives_with`, and a child of `youngest_child_age`.
pub data Approval {
  status: Status,
  lapses_at: Moment? = none,
  places_left: Size = 0,
  separate_rooms_left: Size = 0,
  accepts: List<Group> = [],
  needs: List<Need> = [],
  lives_with: List<Kind> = [],
  youngest_child_age: Int? = none,
}

pub Approval is Json { writes_null = true }

pub fn Approval.admits(self, animal: Profile) -> Bool {
  @places_left > 0
    and (@separate_rooms_left > 0 or not animal.restrictions.separate_room)
    and includes(@accepts, animal.kind())
    and animal.needs.all(need => @needs.has(need))
    and @lives_with.all(kind => animal.tolerates(kind))
    and not (@youngest_child_age is some(age) and age < animal.restrictions.min_child_age)
}

pub fn derive(home: Home, fosters: [Profile], now: Moment) -> Approval {
  // The approval admits just the animals that may be placed here.
  claim every animal: Profile {
    result.admits(animal) == safety.fits(home, fosters, animal, now)
  }

  status = home.status(now)
  some(:passed(grant)) = home.inspection?.outcome else return Approval { status }
  if status != :approved { return Approval { status, lapses_at: grant.lapses_at } }

  residents = home.household.pets + fosters
  Approval {
    status,
    lapses_at: grant.lapses_at,
    places_left: max(grant.places - fosters.size, 0),
    separate_rooms_left: max(home.household.spare_rooms(fosters), 0),
    accepts: narrowed(grant.accepts, residents),
    needs: grant.needs,
    lives_with: kinds_of(residents),
    youngest_child_age: home.household.youngest_age(time.date(now)),
  }
}

// Returns what's left of `groups` once each resident has ruled out what it can't live with.
fn narrowed(groups: [Group], residents: [Profile]) -> List<Group> {
  claim every animal: Profile {
    safety.is_listed(result, animal)
      == (safety.is_listed(groups, animal)
        and every resident in residents { not safety.objects_to(resident, animal) })
  }

  groups.filter_map(group => {
    sizes = group.sizes.filter(size => {
      residents.all(resident => resident.tolerates(Kind { species: group.species, size }))
    })

    if sizes.is_empty() { none } else { Group { species: group.species, sizes } }
  })
}

fn kinds_of(residents: [Profile]) -> List<Kind> {
  claim every resident in residents { result.has(resident.kind()) }
  claim every kind in result {
    any resident in residents { resident.kind() == kind }
  }

  var kinds = List<Kind>()
  for resident in residents { _ = kinds.push_unique(resident.kind()) }
  kinds
}
