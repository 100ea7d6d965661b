// When an animal may live in a home, for claims alone. It calls none of the code that it judges, so
// that one slip can't change both.
import time
import ./animals { Foster, Group, Party, Profile }
import ./fit { Obstacle, PartyObstacle, Resident }
import ./homes { Home, Household, Status }

pub spec fn is_in(group: Group, animal: Profile) -> Bool {
  group.species == animal.species and group.sizes.has(animal.size)
}

pub spec fn is_listed(groups: [Group], animal: Profile) -> Bool {
  any group in groups { is_in(group, animal) }
}

pub spec fn objects_to(animal: Profile, other: Profile) -> Bool {
  animal.restrictions.only_animal or is_listed(animal.restrictions.not_with, other)
}

pub spec fn all_accept(residents: [Profile], animal: Profile) -> Bool {
  every resident in residents { not objects_to(resident, animal) }
}

pub spec fn get_along(a: Profile, b: Profile) -> Bool {
  not objects_to(a, b) and not objects_to(b, a)
}

// Every child is at least 0, even one who isn't born yet.
pub spec fn is_at_least(years: Int, born: time.Date, today: time.Date) -> Bool {
  years <= 0
    or (born.year + years) * 10_000 + born.month * 100 + born.day
      <= today.year * 10_000 + today.month * 100 + today.day
}

pub spec fn is_covered(home: Home, animal: Profile, now: Moment) -> Bool {
  home.inspection?.outcome is some(:passed(grant))
    and now < grant.lapses_at
    and is_listed(grant.accepts, animal)
    and every need in animal.needs { grant.needs.has(need) }
}

pub spec fn has_status(home: Home, status: Status, now: Moment) -> Bool {
  outcome = home.inspection?.outcome
  match status {
    :approved => outcome is some(:passed(grant)) and now < grant.lapses_at
    :not_inspected => home.inspection is none
    :failed_inspection => outcome is some(:failed)
    :lapsed => outcome is some(:passed(grant)) and grant.lapses_at <= now
  }
}

pub spec fn children_are_at_least(years: Int, household: Household, today: time.Date) -> Bool {
  every child in household.children { is_at_least(years, child.born, today) }
}

pub spec fn suits_children(household: Household, animal: Profile, today: time.Date) -> Bool {
  children_are_at_least(animal.restrictions.min_child_age, household, today)
}

// Everything but room. From here on, `fosters` are the shelter's animals in the home that aren't of
// the animal's own party, and `party_size` counts that party, including the animal.
pub spec fn is_match(home: Home, fosters: [Foster], animal: Profile, now: Moment) -> Bool {
  is_covered(home, animal, now)
    and suits_children(home.household, animal, time.date(now))
    and every pet in home.household.pets { get_along(animal, pet) }
    and every foster in fosters { get_along(animal, foster.profile) }
}

pub spec fn rooms_used_by(pets: [Profile]) -> Int {
  pets.count(pet => pet.restrictions.separate_room)
}

pub spec fn has_room_for(fosters: [Foster], party: Party) -> Bool {
  any foster in fosters {
    foster.party == party and foster.profile.restrictions.separate_room
  }
}

// Each of these takes one room, however many of its members need it.
pub spec fn parties_with_room(fosters: [Foster]) -> SpecSet<Party> {
  claim every party: Party { result.has(party) == has_room_for(fosters, party) }
  claim if fosters.is_empty() { result.size() == 0 }

  SpecSet.of(
    fosters.filter(foster => foster.profile.restrictions.separate_room).map(foster => foster.party)
  )
}

pub spec fn has_spare_room(household: Household, fosters: [Foster]) -> Bool {
  rooms_used_by(household.pets) + parties_with_room(fosters).size() < household.separate_rooms
}

pub spec fn has_room(home: Home, fosters: [Foster], animal: Profile, party_size: Int) -> Bool {
  home.inspection?.outcome is some(:passed(grant))
    and fosters.size + party_size <= grant.places
    and (not animal.restrictions.separate_room or has_spare_room(home.household, fosters))
}

// An animal is only unsafe for lack of places or a separate room if its party would lack them even
// with every other fostered animal gone.
pub spec fn is_safe(
  home: Home,
  fosters: [Foster],
  animal: Profile,
  now: Moment,
  party_size: Int,
) -> Bool {
  is_match(home, fosters, animal, now) and has_room(home, [], animal, party_size)
}

pub spec fn fits(
  home: Home,
  fosters: [Foster],
  animal: Profile,
  now: Moment,
  party_size: Int,
) -> Bool {
  is_match(home, fosters, animal, now) and has_room(home, fosters, animal, party_size)
}

pub spec fn all_fit(home: Home, fosters: [Foster], members: [Foster], now: Moment) -> Bool {
  every member in members { fits(home, fosters, member.profile, now, members.size) }
}

// Whether this is a true reason why the animal can't live in the home.
pub spec fn stands_in_way(
  obstacle: Obstacle,
  home: Home,
  fosters: [Foster],
  animal: Profile,
  now: Moment,
  party_size: Int,
) -> Bool {
  outcome = home.inspection?.outcome
  match obstacle {
    :not_inspected => has_status(home, :not_inspected, now)
    :failed_inspection => has_status(home, :failed_inspection, now)
    :lapsed => has_status(home, :lapsed, now)
    :kind_not_approved => outcome is some(:passed(grant)) and not is_listed(grant.accepts, animal)
    :need_not_approved(unmet) => outcome is some(:passed(grant))
      and animal.needs.has(unmet.need)
      and not grant.needs.has(unmet.need)
    :child_too_young => not suits_children(home.household, animal, time.date(now))
    :cannot_live_with(resident) => any other in candidates(resident, home, fosters) {
      other.name == resident.name and objects_to(animal, other)
    }
    :not_tolerated_by(resident) => any other in candidates(resident, home, fosters) {
      other.name == resident.name and objects_to(other, animal)
    }
    :full => outcome is some(:passed(grant)) and fosters.size + party_size > grant.places
    :no_separate_room =>
      animal.restrictions.separate_room and not has_spare_room(home.household, fosters)
  }
}

spec fn candidates(resident: Resident, home: Home, fosters: [Foster]) -> [Profile] {
  if resident.is_pet { home.household.pets } else { fosters.map(foster => foster.profile) }
}

// Every reason that's given is true, and no true one is left out.
pub spec fn are_the_obstacles(
  given: [Obstacle],
  home: Home,
  fosters: [Foster],
  animal: Profile,
  now: Moment,
  party_size: Int,
) -> Bool {
  every obstacle: Obstacle {
    given.has(obstacle) == stands_in_way(obstacle, home, fosters, animal, now, party_size)
  }
}

// Whether a bond meets this obstacle as a whole.
pub spec fn is_shared(obstacle: Obstacle) -> Bool {
  match obstacle {
    :not_inspected | :failed_inspection | :lapsed | :full | :no_separate_room => true
    :kind_not_approved
      | :need_not_approved(_)
      | :child_too_young
      | :cannot_live_with(_)
      | :not_tolerated_by(_) => false
  }
}

pub spec fn is_named_for(one: PartyObstacle, member: Foster) -> Bool {
  if member.party is :alone(_) or is_shared(one.obstacle) {
    one.animal_id is none
  } else {
    one.animal_id is some(id) and id == member.id
  }
}

// Every member's obstacles are given, under the right id, and nothing else is.
pub spec fn are_the_party_obstacles(
  given: [PartyObstacle],
  home: Home,
  fosters: [Foster],
  members: [Foster],
  now: Moment,
) -> Bool {
  every one: PartyObstacle {
    given.has(one) == any member in members {
      is_named_for(one, member)
        and stands_in_way(one.obstacle, home, fosters, member.profile, now, members.size)
    }
  }
}
