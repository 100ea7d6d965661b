// The rules that every change to the stored data follows. They're proved of every route, including
// any that is added later. They also run after every change, and if one is broken, nothing is
// saved.
part of state

pub State is saved_state.Stored {
  fn rules(before: State, after: State, edit tx: Tx) {
    // A new table won't compile until it's listed here. Give it a rule, or say why it needs none.
    State { homes: _, animals: _, bonds: _, inspections: _ } = after

    fits =
      tx.keeps_rule("an animal arrives only where it fits", arrivals_fit(before, after, tx.now))
    proved require fits

    stays = tx.keeps_rule(
      "an animal that's settling in stays, unless that's unsafe",
      settling_animals_stay(before, after, tx.now),
    )
    proved require stays

    together = tx.keeps_rule("bonded animals are in the same place", bonds_together(before, after))
    proved require together

    listed = tx.keeps_rule("a bond lists just its members", members_listed(before, after))
    proved require listed

    housed =
      tx.keeps_rule("a home isn't removed while it fosters an animal", none_stranded(before, after))
    proved require housed

    latest = tx.keeps_rule("a home goes by its latest inspection", latest_counts(before, after))
    proved require latest

    filed = tx.keeps_rule("an inspection is filed under its own time", filed_by_time(before, after))
    proved require filed

    revised =
      tx.keeps_rule("an edit, and nothing else, makes a new revision", edits_show(before, after))
    proved require revised
  }
}

// An animal arrives only where it fits. A home may stop suiting one that's already there.
fn arrivals_fit(before: State, after: State, now: Moment) -> Bool {
  after.animals.all_changes(before.animals, (id, was, row) => {
    animal = row else return true
    home_id = animal.home_id else return true
    if was?.home_id == animal.home_id { return true }
    after.homes.has(home_id) and after.concerns(id, now).is_empty()
  })
}

// An animal that's settling in stays, unless that's unsafe. It may still leave the shelter's care.
fn settling_animals_stay(before: State, after: State, now: Moment) -> Bool {
  after.animals.all_changes(before.animals, (id, was, row) => {
    row is none or was?.home_id == row?.home_id or not before.must_stay(id, now)
  })
}

// An animal that moves or is bonded ends up in the same place as the rest of its bond.
fn bonds_together(before: State, after: State) -> Bool {
  after.animals.all_changes(before.animals, (_, was, row) => {
    animal = row else return true
    bond_id = animal.bond_id else return true
    (was?.bond_id == animal.bond_id and was?.home_id == animal.home_id)
      or after.is_all_at(bond_id, animal.home_id)
  })
}

// A bond lists just the animals that have its id. This can be broken from either table. Unless
// it's inline, the prover doesn't find its proof for the route that removes an animal.
inline fn members_listed(before: State, after: State) -> Bool {
  after.animals.all_changes(before.animals, (id, was, row) => {
    was?.bond_id == row?.bond_id
      or ((was?.bond_id is not some(left) or after.agrees_on(left, id))
        and (row?.bond_id is not some(joined) or after.agrees_on(joined, id)))
  })
    and after.bonds.all_changes(before.bonds, (id, was, row) => {
      listed: List<Text> = was?.animal_ids else []
      lists: List<Text> = row?.animal_ids else []
      listed.all(member => lists.has(member) or after.agrees_on(id, member))
        and lists.all(member => listed.has(member) or after.agrees_on(id, member))
    })
}

// Whether the bond lists the animal if, and only if, the animal has the bond's id.
fn State.agrees_on(self, bond_id: Str, animal_id: Str) -> Bool {
  (@bonds.get(bond_id) is some(bond) and bond.animal_ids.has(animal_id))
    == (@animals.get(animal_id)?.bond_id is some(id) and id == bond_id)
}

// A home isn't removed while it fosters an animal.
fn none_stranded(before: State, after: State) -> Bool {
  after.homes.all_changes(before.homes, (id, _, home) => {
    home is not none or after.animals.count_by(it => it.home, id) == 0
  })
}

// A home goes by its latest inspection, and so none is left without a home. This can be broken from
// either table.
fn latest_counts(before: State, after: State) -> Bool {
  after.homes.all_changes(before.homes, (id, was, home) => {
    was?.inspection == home?.inspection or home?.inspection == after.latest_inspection(id)
  })
    and after.inspections.all_changes(before.inspections, ((home_id, _, _), _, _) => {
      after.homes.get(home_id)?.inspection == after.latest_inspection(home_id)
    })
}

// An inspection is filed under its own time, which is how the latest is found.
fn filed_by_time(before: State, after: State) -> Bool {
  after.inspections.all_changes(before.inspections, ((_, time, _), _, row) => {
    inspection = row else return true
    inspection.inspected_at == time
  })
}

// An edit to a household or a profile makes a new revision, and nothing else does.
fn edits_show(before: State, after: State) -> Bool {
  after.homes.all_changes(before.homes, (_, was, row) => {
    (some(earlier), some(home)) = (was, row) else return true
    revisions.keeps_up(earlier.household != home.household, earlier.revision, home.revision)
  })
    and after.animals.all_changes(before.animals, (_, was, row) => {
      (some(earlier), some(animal)) = (was, row) else return true
      revisions.keeps_up(earlier.profile != animal.profile, earlier.revision, animal.revision)
    })
}
