// Makes, grows and ends bonds. Only a join moves anybody.
import ./animals { Animal, Bond, max_members }
import ./origins { Origin }
import ./placements
import ./safety
import ./shelter { Shelter, has_bond, party_of }
import ./state { State }

pub type Refusal = not_there | no_such_animal | already_bonded | not_together | bond_full

spec fn first_refusal(state: State, ids: [Text]) -> Refusal? {
  if any id in ids { state.animals.row(id) is none } { return :no_such_animal }
  if any id in ids { state.animals.row(id)?.bond_id is not none } { return :already_bonded }
  if any a in ids {
    any b in ids {
      state.animals.row(a)?.home_id != state.animals.row(b)?.home_id
    }
  } {
    return :not_together
  }

  none
}

// `id` is new. Fails with the first Refusal that applies.
pub fn form(edit state: State, id: Str, bond: Bond) {
  claim if first_refusal(old state, bond.animal_ids) is some(reason) {
    fails refusal and refusal == reason
  } else {
    succeeds
  }

  claim if fails { identical(state, old state) }
  claim if succeeds {
    every animal_id: Text {
      was = (old state).animals.row(animal_id)
      if bond.animal_ids.has(animal_id) {
        was is some(member)
          and member.bond_id is none
          and member.home_id == (old state).animals.row(bond.animal_ids[0])?.home_id
          and state.animals.row(animal_id) == some(Animal { ..member, bond_id: id })
      } else {
        state.animals.row(animal_id) == was and not (was is some(other) and has_bond(other, id))
      }
    }
  }

  claim if succeeds {
    (old state).bonds.row(id) is none and state.bonds.row(id) == some(bond)
  }

  claim state.bonds.differs_only_at(old state.bonds, id)
  claim identical(state, State { ..old state, animals: state.animals, bonds: state.bonds })

  ids = bond.animal_ids
  if ids.any(one => not state.animals.has(one)) { fail Refusal.no_such_animal }
  if ids.any(one => state.animals.get(one)?.bond_id is not none) { fail Refusal.already_bonded }
  place = state.animals.get(ids[0])?.home_id
  if ids.any(one => state.animals.get(one)?.home_id != place) { fail Refusal.not_together }

  if not state.bonded_by(id).is_empty() { panic("no animal has a new bond's id yet") }
  state.bonds.insert(id, bond)
  set_bond(edit state, bond.animal_ids, id)
}

spec fn first_join_refusal(
  start: Shelter,
  animal_id: Str,
  from: Origin?,
  companion_id: Str,
) -> Refusal? {
  if origins.is_elsewhere(start, animal_id, from) { return :not_there }
  companion = start.animal(companion_id) else return :no_such_animal
  if start.animal(animal_id)?.bond_id is not none { return :already_bonded }
  if start.members(party_of(companion_id, companion)).size >= 12 { return :bond_full }
  none
}

// Moves an animal in with a companion, and adds it to the companion's bond, which is made under
// `new_id` if there's none. Without `from`, the animal is taken from wherever it is. Returns the
// bond's id. Fails with the first Refusal that applies, or else with the move's.
pub fn join(
  edit state: State,
  animal_id: Str,
  from: Origin?,
  companion_id: Str,
  new_id: Str,
  now: Moment,
) -> Text {
  require state.animals.has(animal_id), animal_id != companion_id

  spec start = (old state).shelter()
  claim if first_join_refusal(start, animal_id, from, companion_id) is some(reason) {
    fails Refusal(refusal) and refusal == reason
  } else if start.may_move_in_with(animal_id, companion_id, now) {
    succeeds
  } else {
    fails placements.Refusal(refusal)
      and placements.is_reason_to_stay(refusal, start, animal_id, companion_id, now)
  }

  claim if fails { identical(state, old state) }

  // Nobody else is touched, and the companion only gains a bond if it had none.
  claim if succeeds {
    (old state).animals.row(animal_id) is some(was)
      and (old state).animals.row(companion_id) is some(its)
      and state.animals.row(animal_id)
        == some(Animal { ..was, home_id: its.home_id, bond_id: result })
      and state.animals.row(companion_id) == some(Animal { ..its, bond_id: result })
  }

  claim every id: Text {
    id == animal_id or id == companion_id or state.animals.row(id) == (old state).animals.row(id)
  }

  claim if succeeds {
    state.bonds.differs_only_at(old state.bonds, result)
      and state.bonds.row(result) is some(grown)
      and if (old state).animals.row(companion_id)?.bond_id is some(id) {
        result == id
          and (old state).bonds.row(id) is some(was)
          and grown.animal_ids == was.animal_ids + [animal_id]
      } else {
        (old state).bonds.row(result) is none and grown.animal_ids == [companion_id, animal_id]
      }
  }

  claim identical(state, State { ..old state, animals: state.animals, bonds: state.bonds })

  // These two are what the store's rules on bonds need.
  claim if succeeds {
    every id: Text {
      if state.animals.row(id) is some(member) and has_bond(member, result) {
        member.home_id == (old state).animals.row(companion_id)?.home_id
      }
    }
  }

  claim if succeeds {
    state.bonds.row(result) is some(grown)
      and grown.animal_ids.has(animal_id)
      and if (old state).bonds.row(result) is some(was) {
        every id in was.animal_ids { grown.animal_ids.has(id) }
          and every id in grown.animal_ids { id == animal_id or was.animal_ids.has(id) }
      } else {
        grown.animal_ids.has(companion_id)
          and every id in grown.animal_ids { id == animal_id or id == companion_id }
      }
  }

  // The harms. A settling animal isn't taken from a safe home.
  claim if start.must_stay(animal_id, now) {
    state.animals.row(animal_id)?.home_id == (old state).animals.row(animal_id)?.home_id
  }

  // With `from`, nobody is taken from anywhere else.
  claim every id: Text {
    was_at = (old state).animals.row(id)?.home_id
    if from is some(origin) and state.animals.row(id)?.home_id != was_at {
      if origin is :home(home_id) { was_at == some(home_id) } else { was_at is none }
    }
  }

  // One that arrives has no concern, doesn't overfill the home, and gets along with everyone there
  // that it isn't bonded to.
  claim if state.animals.row(animal_id) is some(moved)
      and moved.home_id is some(to)
      and (old state).animals.row(animal_id)?.home_id != some(to) {
    state.shelter().suits(animal_id, now)
      and state.homes.row(to)?.inspection?.outcome is some(:passed(grant))
      and state.shelter().fosters_in(to).size <= grant.places
      and every id: Text {
        if state.animals.row(id) is some(other)
            and other.home_id == moved.home_id
            and other.bond_id != moved.bond_id {
          safety.get_along(moved.profile, other.profile)
        }
      }
  }

  animal = state.animals.get(animal_id) else panic("the caller has found it")
  if from is some(origin) and Origin.of(animal) != origin { fail Refusal.not_there }
  companion = state.animals.get(companion_id) else fail Refusal.no_such_animal
  if animal.bond_id is not none { fail Refusal.already_bonded }
  if state.party_members(companion_id).size >= max_members { fail Refusal.bond_full }
  if state.bonds.has(new_id) or not state.bonded_by(new_id).is_empty() {
    panic("a new id isn't in use")
  }

  members = state.party_ids(companion_id, companion)
  placements.move_in_with(edit state, animal_id, companion_id, now)

  id: Text = companion.bond_id else new_id

  // allow(slow-guard): a bond has at most 12 members
  state.bonds.put(id, Bond { animal_ids: members + [animal_id] })
  set_bond(edit state, [companion_id, animal_id], id)
  prove if companion.home_id is some(to)
      and (old state).animals.row(animal_id)?.home_id != some(to) {
    state.shelter().suits(animal_id, now)
  } by {
    shelter.joiner_is_suited(
      start,
      state.shelter(),
      animal_id,
      companion_id,
      id,
      companion.home_id else "",
      now,
    )
  }

  proof shelter.suited_is_safe(state.shelter(), animal_id, now)
  id
}

pub fn end(edit state: State, id: Str) {
  claim every animal_id: Text {
    if (old state).animals.row(animal_id) is some(was) and has_bond(was, id) {
      state.animals.row(animal_id) == some(Animal { ..was, bond_id: none })
    } else {
      state.animals.row(animal_id) == (old state).animals.row(animal_id)
    }
  }

  claim state.bonds.row(id) is none and state.bonds.differs_only_at(old state.bonds, id)
  claim identical(state, State { ..old state, animals: state.animals, bonds: state.bonds })

  state.bonds.remove(id)
  set_bond(edit state, state.bonded_by(id).map(((animal_id, _)) => animal_id), none)
}

// Takes an animal out of its bond, if it has one. A bond that's left with one member ends.
pub fn leave(edit state: State, animal_id: Str) {
  id = state.animals.get(animal_id)?.bond_id else return
  bond = state.bonds.get(id) else panic("a rule keeps each member's bond")
  animal_ids = bond.animal_ids.filter(other => other != animal_id)
  if animal_ids.size < 2 { return end(edit state, id) }

  // allow(slow-guard): a bond has at most 12 members
  state.bonds.put(id, Bond { animal_ids })
  set_bond(edit state, [animal_id], none)
}

fn set_bond(edit state: State, animal_ids: [Text], bond_id: Text?) {
  claim every id: Text {
    if animal_ids.has(id) and (old state).animals.row(id) is some(was) {
      state.animals.row(id) == some(Animal { ..was, bond_id })
    } else {
      state.animals.row(id) == (old state).animals.row(id)
    }
  }

  claim identical(state, State { ..old state, animals: state.animals })

  for animal_id in animal_ids {
    _ = state.animals.update(animal_id, animal => { animal.bond_id = bond_id })
  }
}
