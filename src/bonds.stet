// Makes and ends bonds. Neither moves anybody.
import ./animals { Bond }
import ./state { State }

pub type Refusal = no_such_animal | already_bonded | not_together

// `id` is new. Fails with the first Refusal that applies.
pub fn form(edit state: State, id: Str, bond: Bond) {
  members = bond.animal_ids.filter_map(animal_id => state.animals.get(animal_id))
  if members.size < bond.animal_ids.size { fail Refusal.no_such_animal }
  if members.any(member => member.bond_id is not none) { fail Refusal.already_bonded }
  if members.any(member => member.home_id != members[0].home_id) { fail Refusal.not_together }

  state.bonds.insert(id, bond)
  for animal_id in bond.animal_ids {
    _ = state.animals.update(animal_id, animal => { animal.bond_id = id })
  }
}

pub fn end(edit state: State, id: Str) {
  state.bonds.remove(id)
  for animal_id in state.animals.all_with_key(it => it.bond, id).keys() {
    _ = state.animals.update(animal_id, animal => { animal.bond_id = none })
  }
}

// Takes an animal out of its bond, if it has one. A bond that's left with one member ends.
pub fn leave(edit state: State, animal_id: Str) {
  id = state.animals.get(animal_id)?.bond_id else return
  bond = state.bonds.get(id) else panic("a rule keeps each member's bond")
  animal_ids = bond.animal_ids.filter(other => other != animal_id)
  if animal_ids.size < 2 { return end(edit state, id) }

  // allow(slow-guard): a bond has at most 12 members
  state.bonds.put(id, Bond { animal_ids })
  _ = state.animals.update(animal_id, animal => { animal.bond_id = none })
}
