// Derives what a home may take now. An approval is never stored, so it can't go out of date.
import json { Json }
import time
import ./animals { BodySize, BodySizes, Foster, Group, Kind, Need, Profile, includes }
import ./homes { Home, Household, Status }
import ./inspections { Grant }
import ./safety

// `accepts` is what the inspection allows, less what anyone in the home can't live with. A newcomer
// in turn has to tolerate each of `lives_with`, and a child of `youngest_child_age`.
pub data Approval {
  status: Status,
  lapses_at: Moment? = none,
  places_left: Size = 0,
  separate_rooms_left: Size = 0,
  accepts: List<Group> = [],
  needs: List<Need> = [],
  lives_with: List<Kind> = [],
  youngest_child_age: Int? = none,
}

pub Approval is Json { writes_null = true }

pub fn Approval.admits(self, animal: Profile) -> Bool {
  @places_left > 0
    and (@separate_rooms_left > 0 or not animal.restrictions.separate_room)
    and includes(@accepts, animal.kind())
    and animal.needs.all(need => @needs.has(need))
    and @lives_with.all(kind => animal.tolerates(kind))
    and not (@youngest_child_age is some(age) and age < animal.restrictions.min_child_age)
}

spec fn Approval.counts_what_is_left(
  self,
  grant: Grant,
  household: Household,
  fosters: [Foster],
) -> Bool {
  rooms_in_use = safety.rooms_used_by(household.pets) + safety.parties_with_room(fosters).size()
  @places_left + min(fosters.size, grant.places) == grant.places
    and @separate_rooms_left + min(rooms_in_use, household.separate_rooms)
      == household.separate_rooms
}

spec fn is_narrowed(accepts: [Group], granted: [Group], residents: [Profile]) -> Bool {
  every animal: Profile {
    safety.is_listed(accepts, animal)
      == (safety.is_listed(granted, animal) and safety.all_accept(residents, animal))
  }
}

spec fn are_kinds_of(kinds: [Kind], residents: [Profile]) -> Bool {
  every resident in residents {
    kinds.has(Kind { species: resident.species, size: resident.size })
  }
    and every kind in kinds {
      any resident in residents {
        resident.species == kind.species and resident.size == kind.size
      }
    }
}

spec fn is_youngest_age(age: Int?, household: Household, today: time.Date) -> Bool {
  years = age else return household.children.is_empty()
  safety.children_are_at_least(years, household, today)
    and not safety.children_are_at_least(years + 1, household, today)
}

pub fn derive(home: Home, fosters: [Foster], now: Moment) -> Approval {
  // The approval admits just the animals that may be placed here on their own.
  claim every animal: Profile {
    result.admits(animal) == safety.fits(home, fosters, animal, now, party_size: 1)
  }

  // Each field is right too, even where it makes no difference to who's admitted.
  claim safety.has_status(home, result.status, now)
  claim if home.inspection?.outcome is some(:passed(grant)) {
    result.lapses_at == some(grant.lapses_at)
  } else {
    result.lapses_at is none
  }

  claim if home.inspection?.outcome is some(:passed(grant)) and now < grant.lapses_at {
    result.counts_what_is_left(grant, home.household, fosters)
      and result.needs == grant.needs
      and is_narrowed(
        result.accepts,
        grant.accepts,
        home.household.pets + fosters.map(foster => foster.profile),
      )
      and are_kinds_of(
        result.lives_with,
        home.household.pets + fosters.map(foster => foster.profile),
      )
      and is_youngest_age(result.youngest_child_age, home.household, time.date(now))
  } else {
    result == Approval { status: result.status, lapses_at: result.lapses_at }
  }

  status = home.status(now)
  some(:passed(grant)) = home.inspection?.outcome else return Approval { status }
  if status != :approved { return Approval { status, lapses_at: grant.lapses_at } }

  residents = home.household.pets + fosters.map(foster => foster.profile)
  Approval {
    status,
    lapses_at: grant.lapses_at,
    places_left: max(grant.places - fosters.size, 0),
    separate_rooms_left: max(home.household.spare_rooms(fosters), 0),
    accepts: narrowed(grant.accepts, residents),
    needs: grant.needs,
    lives_with: kinds_of(residents),
    youngest_child_age: home.household.youngest_age(time.date(now)),
  }
}

// Returns what's left of `groups` once each resident has ruled out what it can't live with.
fn narrowed(groups: [Group], residents: [Profile]) -> List<Group> {
  claim is_narrowed(result, groups, residents)

  groups.filter_map(group => narrowed_group(group, residents))
}

fn narrowed_group(group: Group, residents: [Profile]) -> Group? {
  claim every animal: Profile {
    (result is some(left) and safety.is_in(left, animal))
      == (safety.is_in(group, animal) and safety.all_accept(residents, animal))
  }

  sizes = group.sizes.filter(size => {
    residents.all(resident => resident.tolerates(Kind { species: group.species, size }))
  })

  if sizes.is_empty() { none } else { Group { species: group.species, sizes } }
}

fn kinds_of(residents: [Profile]) -> List<Kind> {
  claim are_kinds_of(result, residents)
  claim every animal: Profile {
    result.all(kind => animal.tolerates(kind))
      == every resident in residents { not safety.objects_to(animal, resident) }
  }

  var kinds = List<Kind>()
  for resident in residents { _ = kinds.push_unique(resident.kind()) }
  kinds
}
