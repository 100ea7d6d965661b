// Decides whether an animal fits in a home, and says why not.
import json { Json }
import time
import ./animals { Foster, Need, Profile, includes }
import ./homes { Home }
import ./safety

pub data Unmet { need: Need }
pub data Resident { name: Text, is_pet: Bool }

pub type Obstacle =
  | not_inspected
  | failed_inspection
  | lapsed
  | kind_not_approved
  | need_not_approved(Unmet)
  | child_too_young
  | cannot_live_with(Resident)
  | not_tolerated_by(Resident)
  | full
  | no_separate_room

pub Obstacle is Json { tag = :member("reason") }

// Returns everything that keeps the animal out of a home. `party_size` counts it and any that it's
// bonded to, and `fosters` are the home's other fostered animals.
pub fn obstacles(
  home: Home,
  fosters: [Foster],
  animal: Profile,
  now: Moment,
  party_size: Size = 1,
) -> List<Obstacle> {
  claim result.is_empty() == safety.fits(home, fosters, animal, now, party_size)
  claim safety.are_the_obstacles(result, home, fosters, animal, now, party_size)

  mismatches(home, fosters, animal, now) + shortages(home, fosters, animal, party_size)
}

// An obstacle to a party. `animal_id` is the member of a bond that it keeps out, unless it's one
// that the bond meets as a whole.
pub data PartyObstacle { obstacle: Obstacle, animal_id: Text? = none }

// Returns everything that keeps a party out of a home that fosters none of its members.
pub fn party_obstacles(
  home: Home,
  fosters: [Foster],
  members: [Foster],
  now: Moment,
) -> List<PartyObstacle> {
  claim result.is_empty() == safety.all_fit(home, fosters, members, now)
  claim safety.are_the_party_obstacles(result, home, fosters, members, now)
  claim every one: PartyObstacle {
    if safety.is_shared(one.obstacle) { result.count_of(one) <= 1 }
  }

  once_if_shared(members.flat_map(member => {
    obstacles(home, fosters, member.profile, now, members.size)
      .map(obstacle => PartyObstacle.of(obstacle, member))
  }))
}

fn Obstacle.is_shared(self) -> Bool {
  self is :not_inspected | :failed_inspection | :lapsed | :full | :no_separate_room
}

fn PartyObstacle.of(obstacle: Obstacle, member: Foster) -> PartyObstacle {
  is_named = member.party is :bond(_) and not obstacle.is_shared()
  PartyObstacle { obstacle, animal_id: if is_named { member.id } else { none } }
}

fn once_if_shared(all: [PartyObstacle]) -> List<PartyObstacle> {
  claim result.is_empty() == all.is_empty()
  claim every one: PartyObstacle { result.has(one) == all.has(one) }
  claim every one: PartyObstacle {
    if safety.is_shared(one.obstacle) { result.count_of(one) <= 1 }
  }

  var kept = List<PartyObstacle>()
  for one in all {
    if not (one.obstacle.is_shared() and kept.has(one)) { kept.push(one) }
  }

  kept
}

// A home is still safe if it's only short of places or rooms that other fostered animals use.
pub fn is_safe(
  home: Home,
  fosters: [Foster],
  animal: Profile,
  now: Moment,
  party_size: Size,
) -> Bool {
  claim result == safety.is_safe(home, fosters, animal, now, party_size)

  mismatches(home, fosters, animal, now).is_empty()
    and shortages(home, [], animal, party_size).is_empty()
}

// Returns the obstacles that aren't a lack of room.
fn mismatches(home: Home, fosters: [Foster], animal: Profile, now: Moment) -> List<Obstacle> {
  claim result.is_empty() == safety.is_match(home, fosters, animal, now)
  claim every obstacle: Obstacle {
    result.has(obstacle)
      == (obstacle is not (:full | :no_separate_room)
        and safety.stands_in_way(obstacle, home, fosters, animal, now, party_size: 1))
  }

  var found = gaps_in_inspection(home, animal, now)
  if home.household.youngest_age(time.date(now)) is some(age)
      and age < animal.restrictions.min_child_age {
    found.push(:child_too_young)
  }

  found
    + clashes(animal, home.household.pets, are_pets: true)
    + clashes(animal, fosters.map(foster => foster.profile), are_pets: false)
}

fn gaps_in_inspection(home: Home, animal: Profile, now: Moment) -> List<Obstacle> {
  claim result.is_empty() == safety.is_covered(home, animal, now)
  claim every obstacle: Obstacle {
    result.has(obstacle)
      == (obstacle is :not_inspected
          | :failed_inspection
          | :lapsed
          | :kind_not_approved
          | :need_not_approved(_)
        and safety.stands_in_way(obstacle, home, [], animal, now, party_size: 1))
  }

  inspection = home.inspection else return [:not_inspected]
  :passed(grant) = inspection.outcome else return [:failed_inspection]
  var found = List<Obstacle>()
  if grant.has_lapsed(now) { found.push(:lapsed) }
  if not includes(grant.accepts, animal.kind()) { found.push(:kind_not_approved) }
  for need in animal.needs {
    if not grant.needs.has(need) { found.push(:need_not_approved(Unmet { need })) }
  }

  found
}

fn clashes(animal: Profile, others: [Profile], are_pets: Bool) -> List<Obstacle> {
  claim result.is_empty() == every other in others { safety.get_along(animal, other) }
  claim every obstacle: Obstacle {
    result.has(obstacle) == any other in others {
      (obstacle == :cannot_live_with(Resident { name: other.name, is_pet: are_pets })
          and safety.objects_to(animal, other))
        or (obstacle == :not_tolerated_by(Resident { name: other.name, is_pet: are_pets })
          and safety.objects_to(other, animal))
    }
  }

  var found = List<Obstacle>()
  for other in others {
    resident = Resident { name: other.name, is_pet: are_pets }
    if not animal.tolerates(other.kind()) { found.push(:cannot_live_with(resident)) }
    if not other.tolerates(animal.kind()) { found.push(:not_tolerated_by(resident)) }
  }

  found
}

fn shortages(home: Home, fosters: [Foster], animal: Profile, party_size: Size) -> List<Obstacle> {
  var found = List<Obstacle>()
  if home.inspection?.outcome is some(:passed(grant)) and fosters.size + party_size > grant.places {
    found.push(:full)
  }

  if animal.restrictions.separate_room and home.household.spare_rooms(fosters) <= 0 {
    found.push(:no_separate_room)
  }

  found
}
