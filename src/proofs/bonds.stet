// What a join does, restated in the form that the proofs of the store's rules need.
part of bonds

// For the rule that bonded animals are in the same place.
spec fn is_bond_with_companion(
  before: State,
  after: State,
  companion_id: Str,
  bond_id: Str,
) -> Bool {
  every id: Text {
    if after.animals.row(id) is some(member) and has_bond(member, bond_id) {
      member.home_id == before.animals.row(companion_id)?.home_id
    }
  }
}

// For the rule that a bond lists just its members.
spec fn lists_new_members(
  before: State,
  after: State,
  animal_id: Str,
  companion_id: Str,
  bond_id: Str,
) -> Bool {
  after.bonds.row(bond_id) is some(grown)
    and grown.animal_ids.has(animal_id)
    and if before.bonds.row(bond_id) is some(was) {
      every id in was.animal_ids { grown.animal_ids.has(id) }
        and every id in grown.animal_ids { id == animal_id or was.animal_ids.has(id) }
    } else {
      grown.animal_ids.has(companion_id)
        and every id in grown.animal_ids { id == animal_id or id == companion_id }
    }
}
