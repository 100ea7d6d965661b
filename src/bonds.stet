// Makes and ends bonds, which moves nobody. joins.stet grows them.
part joins, proofs/bonds

import ./animals { Animal, Bond, max_members }
import ./origins { Origin }
import ./placements
import ./safety
import ./shelter { Shelter, has_bond, party_of }
import ./state { State }

pub type Refusal = not_there | no_such_animal | already_bonded | not_together | bond_full

spec fn first_refusal(state: State, ids: [Text]) -> Refusal? {
  if any id in ids { state.animals.row(id) is none } { return :no_such_animal }
  if any id in ids { state.animals.row(id)?.bond_id is not none } { return :already_bonded }
  if any a in ids {
    any b in ids {
      state.animals.row(a)?.home_id != state.animals.row(b)?.home_id
    }
  } {
    return :not_together
  }

  none
}

// `id` is new. Fails with the first Refusal that applies.
pub fn form(edit state: State, id: Str, bond: Bond) {
  claim if first_refusal(old state, bond.animal_ids) is some(reason) {
    fails refusal and refusal == reason
  } else {
    succeeds
  }

  claim if fails { identical(state, old state) }
  claim if succeeds {
    every animal_id: Text {
      was = (old state).animals.row(animal_id)
      if bond.animal_ids.has(animal_id) {
        was is some(member)
          and member.bond_id is none
          and member.home_id == (old state).animals.row(bond.animal_ids[0])?.home_id
          and state.animals.row(animal_id) == some(Animal { ..member, bond_id: id })
      } else {
        state.animals.row(animal_id) == was and not (was is some(other) and has_bond(other, id))
      }
    }
  }

  claim if succeeds {
    (old state).bonds.row(id) is none and state.bonds.row(id) == some(bond)
  }

  claim state.bonds.differs_only_at(old state.bonds, id)
  claim identical(state, State { ..old state, animals: state.animals, bonds: state.bonds })

  ids = bond.animal_ids
  if ids.any(one => not state.animals.has(one)) { fail Refusal.no_such_animal }
  if ids.any(one => state.animals.get(one)?.bond_id is not none) { fail Refusal.already_bonded }
  place = state.animals.get(ids[0])?.home_id
  if ids.any(one => state.animals.get(one)?.home_id != place) { fail Refusal.not_together }

  if not state.bonded_by(id).is_empty() { panic("no animal has a new bond's id yet") }
  state.bonds.insert(id, bond)
  set_bond(edit state, bond.animal_ids, id)
}

pub fn end(edit state: State, id: Str) {
  claim every animal_id: Text {
    if (old state).animals.row(animal_id) is some(was) and has_bond(was, id) {
      state.animals.row(animal_id) == some(Animal { ..was, bond_id: none })
    } else {
      state.animals.row(animal_id) == (old state).animals.row(animal_id)
    }
  }

  claim state.bonds.row(id) is none and state.bonds.differs_only_at(old state.bonds, id)
  claim identical(state, State { ..old state, animals: state.animals, bonds: state.bonds })

  state.bonds.remove(id)
  set_bond(edit state, state.bonded_by(id).map(((animal_id, _)) => animal_id), none)
}

// Takes an animal out of its bond, if it has one. A bond that's left with one member ends.
pub fn leave(edit state: State, animal_id: Str) {
  id = state.animals.get(animal_id)?.bond_id else return
  bond = state.bonds.get(id) else panic("a rule keeps each member's bond")
  animal_ids = bond.animal_ids.filter(other => other != animal_id)
  if animal_ids.size < 2 { return end(edit state, id) }

  // allow(slow-guard): a bond has at most 12 members
  state.bonds.put(id, Bond { animal_ids })
  set_bond(edit state, [animal_id], none)
}

fn set_bond(edit state: State, animal_ids: [Text], bond_id: Text?) {
  claim every id: Text {
    if animal_ids.has(id) and (old state).animals.row(id) is some(was) {
      state.animals.row(id) == some(Animal { ..was, bond_id })
    } else {
      state.animals.row(id) == (old state).animals.row(id)
    }
  }

  claim identical(state, State { ..old state, animals: state.animals })

  for animal_id in animal_ids {
    _ = state.animals.update(animal_id, animal => { animal.bond_id = bond_id })
  }
}
