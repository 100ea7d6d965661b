// Adds one animal to a bond. The work comes first, and then the terms that its claims use.
part of bonds

// Moves an animal in with a companion, and adds it to the companion's bond, which is made under
// `new_id` if there's none. Without `from`, the animal is taken from wherever it is. Returns the
// bond's id. Fails with the first Refusal that applies, or else with the move's.
pub fn join(
  edit state: State,
  animal_id: Str,
  from: Origin?,
  companion_id: Str,
  new_id: Str,
  now: Moment,
) -> Text {
  proved require state.animals.has(animal_id), animal_id != companion_id

  // What staff are promised.
  spec start = (old state).shelter()
  claim if first_join_refusal(start, animal_id, from, companion_id) is some(reason) {
    fails Refusal(refusal) and refusal == reason
  } else if start.may_move_in_with(animal_id, companion_id, now) {
    succeeds
  } else {
    fails placements.Refusal(refusal)
      and placements.is_reason_to_stay(refusal, start, animal_id, companion_id, now)
  }

  claim if fails { identical(state, old state) }
  claim if succeeds {
    has_moved_in(old state, state, animal_id, companion_id, result)
  }

  claim if succeeds {
    has_grown_bond(old state, state, animal_id, companion_id, result)
  }

  claim touches_nobody_else(old state, state, animal_id, companion_id)
  claim identical(state, State { ..old state, animals: state.animals, bonds: state.bonds })

  // The harms that must never happen.
  claim spares_settling_animal(old state, state, animal_id, now)
  claim takes_only_from(old state, state, from)
  claim arrives_safely(old state, state, animal_id, now)

  // These are only here for the proofs of the store's rules.
  claim if succeeds {
    is_bond_with_companion(old state, state, companion_id, result)
  }

  claim if succeeds {
    lists_new_members(old state, state, animal_id, companion_id, result)
  }

  animal = state.animals.get(animal_id) else panic("the caller has found it")
  if from is some(origin) and Origin.of(animal) != origin { fail Refusal.not_there }
  companion = state.animals.get(companion_id) else fail Refusal.no_such_animal
  if animal.bond_id is not none { fail Refusal.already_bonded }
  if state.party_members(companion_id).size >= max_members { fail Refusal.bond_full }
  if state.bonds.has(new_id) or not state.bonded_by(new_id).is_empty() {
    panic("a new id isn't in use")
  }

  members = state.party_ids(companion_id, companion)
  placements.move_in_with(edit state, animal_id, companion_id, now)

  id: Text = companion.bond_id else new_id

  // allow(slow-guard): a bond has at most 12 members
  state.bonds.put(id, Bond { animal_ids: members + [animal_id] })
  set_bond(edit state, [companion_id, animal_id], id)
  prove if companion.home_id is some(to)
      and (old state).animals.row(animal_id)?.home_id != some(to) {
    state.shelter().suits(animal_id, now)
  } by {
    shelter.joiner_is_suited(
      start,
      state.shelter(),
      animal_id,
      companion_id,
      id,
      companion.home_id else "",
      now,
    )
  }

  proof shelter.suited_is_safe(state.shelter(), animal_id, now)
  id
}

// ## What staff are promised

spec fn first_join_refusal(
  start: Shelter,
  animal_id: Str,
  from: Origin?,
  companion_id: Str,
) -> Refusal? {
  if origins.is_elsewhere(start, animal_id, from) { return :not_there }
  companion = start.animal(companion_id) else return :no_such_animal
  if start.animal(animal_id)?.bond_id is not none { return :already_bonded }
  if start.members(party_of(companion_id, companion)).size >= 12 { return :bond_full }
  none
}

// The animal is where the companion is, and both have the bond. Nothing else about them changes.
spec fn has_moved_in(
  before: State,
  after: State,
  animal_id: Str,
  companion_id: Str,
  bond_id: Str,
) -> Bool {
  before.animals.row(animal_id) is some(was)
    and before.animals.row(companion_id) is some(its)
    and after.animals.row(animal_id) == some(Animal { ..was, home_id: its.home_id, bond_id })
    and after.animals.row(companion_id) == some(Animal { ..its, bond_id })
}

// The animal is at the end of the companion's bond, which is new if the companion had none. No
// other bond changes.
spec fn has_grown_bond(
  before: State,
  after: State,
  animal_id: Str,
  companion_id: Str,
  bond_id: Str,
) -> Bool {
  after.bonds.differs_only_at(before.bonds, bond_id)
    and after.bonds.row(bond_id) is some(grown)
    and if before.animals.row(companion_id)?.bond_id is some(id) {
      bond_id == id
        and before.bonds.row(id) is some(was)
        and grown.animal_ids == was.animal_ids + [animal_id]
    } else {
      before.bonds.row(bond_id) is none and grown.animal_ids == [companion_id, animal_id]
    }
}

spec fn touches_nobody_else(
  before: State,
  after: State,
  animal_id: Str,
  companion_id: Str,
) -> Bool {
  every id: Text {
    id == animal_id or id == companion_id or after.animals.row(id) == before.animals.row(id)
  }
}

// ## The harms

// A settling animal isn't taken from a safe home.
spec fn spares_settling_animal(before: State, after: State, animal_id: Str, now: Moment) -> Bool {
  not before.shelter().must_stay(animal_id, now)
    or after.animals.row(animal_id)?.home_id == before.animals.row(animal_id)?.home_id
}

// With `from`, nobody is taken from anywhere else.
spec fn takes_only_from(before: State, after: State, from: Origin?) -> Bool {
  origin = from else return true
  every id: Text {
    was_at = before.animals.row(id)?.home_id
    after.animals.row(id)?.home_id == was_at
      or if origin is :home(home_id) { was_at == some(home_id) } else { was_at is none }
  }
}

// An animal that arrives in a home has no concern, doesn't overfill it, and gets along with
// everyone there that it isn't bonded to.
spec fn arrives_safely(before: State, after: State, animal_id: Str, now: Moment) -> Bool {
  moved = after.animals.row(animal_id) else return true
  to = moved.home_id else return true
  if before.animals.row(animal_id)?.home_id == some(to) { return true }
  after.shelter().suits(animal_id, now)
    and after.homes.row(to)?.inspection?.outcome is some(:passed(grant))
    and after.shelter().fosters_in(to).size <= grant.places
    and every id: Text {
      if after.animals.row(id) is some(other)
          and other.home_id == moved.home_id
          and other.bond_id != moved.bond_id {
        safety.get_along(moved.profile, other.profile)
      }
    }
}
