// These tests break each rule in `State.rules` on purpose. The routes never do, so nothing else
// would notice if a rule were weakened or removed.
import ./bonds
import ./inspections { Outcome }
import ./samples { animal, avoiding, home, now }

// Starts with a cat that avoids dogs in the home "a", and an empty home "b". A dog is at the
// shelter, and so are the cats "x" and "y", whose bond is "pair".
fn is_allowed(is_cat_settling: Bool = false, make_edit: fn(edit State)) -> Bool {
  var before = State {}
  for id in ["a", "b"] {
    before.homes.put(id, home(places: 2))
    before.record_inspection(id, "1", home(places: 2).inspection else panic("it has one"))
  }

  before.animals.put("cat", Animal {
    profile: animal(:cat, restrictions: avoiding(:dog)),
    home_id: "a",
    is_settling_in: is_cat_settling,
  })

  before.animals.put("dog", Animal { profile: animal(:dog) })
  for id in ["x", "y"] {
    before.animals.put(id, Animal { profile: animal(:cat), bond_id: "pair" })
  }

  before.bonds.put("pair", Bond { animal_ids: ["x", "y"] })
  var after = copy before, tx = saved_state.fake_tx("ann", now)
  make_edit(edit after)
  saved_state.run_rules(before, after, edit tx)
  tx.broken_rule is none
}

fn send(edit state: State, id: Str, to: Str) {
  expect state.animals.update(id, row => { row.home_id = to })
}

fn add_cats(edit state: State, count: Int, to: Str) {
  for i in 0..count {
    state.animals.put("cat {i}", Animal { profile: animal(:cat), home_id: to })
  }
}

test "an animal arrives only where it fits" {
  expect is_allowed(state => send(edit state, "dog", "b"))
  expect not is_allowed(state => send(edit state, "dog", "a"))
  expect not is_allowed(state => send(edit state, "dog", "nowhere"))
  expect is_allowed(state => add_cats(edit state, 2, "b"))
  expect not is_allowed(state => add_cats(edit state, 3, "b"))
}

fn remove_home(edit state: State, id: Str) {
  state.homes.remove(id)
  state.inspections.remove((id, now, "1"))
}

test "a home isn't removed while it fosters an animal" {
  expect is_allowed(state => remove_home(edit state, "b"))
  expect not is_allowed(state => remove_home(edit state, "a"))
}

test "an animal that's settling in stays, even if the same change clears its mark" {
  expect is_allowed(state => send(edit state, "cat", "b"))
  expect not is_allowed(is_cat_settling: true, state => send(edit state, "cat", "b"))
  expect not is_allowed(is_cat_settling: true, state => {
    _ = state.animals.update("cat", cat => { cat = Animal { profile: cat.profile } })
  })
}

fn set_bond(edit state: State, id: Str, take bond_id: Text?) {
  expect state.animals.update(id, row => { row.bond_id = bond_id })
}

test "a bond lists just its members, whichever table is changed" {
  trio = Bond { animal_ids: ["x", "y", "dog"] }
  expect is_allowed(state => bonds.end(edit state, "pair"))
  expect is_allowed(state => {
    state.bonds.put("pair", trio)
    set_bond(edit state, "dog", "pair")
  })

  expect not is_allowed(state => state.bonds.put("pair", trio))
  expect not is_allowed(state => set_bond(edit state, "dog", "pair"))
  expect not is_allowed(state => set_bond(edit state, "x", none))
  expect not is_allowed(state => state.animals.remove("x"))
  expect not is_allowed(state => state.bonds.remove("pair"))
}

test "bonded animals are in the same place, whether they move or are bonded" {
  expect is_allowed(state => {
    for id in ["x", "y"] { send(edit state, id, "b") }
  })

  expect not is_allowed(state => send(edit state, "x", "b"))
  expect not is_allowed(state => {
    send(edit state, "x", "a")
    send(edit state, "y", "b")
  })

  expect not is_allowed(state => {
    state.bonds.put("pair", Bond { animal_ids: ["x", "y", "cat"] })
    set_bond(edit state, "cat", "pair")
  })
}

test "a bond arrives only where there's a place for each member" {
  expect not is_allowed(state => {
    for id in ["x", "y"] { send(edit state, id, "a") }
  })
}

fn report(outcome: Outcome, inspected_at: Moment) -> Inspection {
  Inspection { inspected_at, recorded_by: "ann", outcome }
}

fn keep(edit state: State, home_id: Str, take inspection: Inspection?) {
  expect state.homes.update(home_id, row => { row.inspection = inspection })
}

test "a home goes by its latest inspection, whichever table is changed" {
  (older, newer) = (report(:failed, now - 1h), report(:failed, now + 1h))
  expect is_allowed(state => state.record_inspection("b", "2", older))
  expect is_allowed(state => state.record_inspection("b", "2", newer))
  expect not is_allowed(state => keep(edit state, "b", newer))
  expect not is_allowed(state => keep(edit state, "b", none))
  expect not is_allowed(state => state.inspections.put(("b", now + 1h, "2"), newer))
  expect not is_allowed(state => state.inspections.put(("b", now, "2"), report(:failed, now)))
  expect not is_allowed(state => state.inspections.remove(("b", now, "1")))
  expect not is_allowed(state => state.homes.put("c", home()))
  expect not is_allowed(state => {
    state.inspections.put(("b", now - 1h, "2"), older)
    keep(edit state, "b", older)
  })
}

test "no inspection is left without a home, or filed under another time" {
  expect not is_allowed(state => state.homes.remove("b"))
  expect not is_allowed(state => state.inspections.put(("c", now, "2"), report(:failed, now)))
  expect not is_allowed(state => {
    state.inspections.put(("b", now - 1h, "2"), report(:failed, now + 1h))
  })
}

test "an edit, and nothing else, makes a new revision" {
  (name, revision) = (each("Okafor", "Moreau"), each("", "1"))
  expect is_allowed(state => {
    _ = state.homes.update("b", row => {
      row.household.name = name
      row.revision = revision
    })
  }) == ((name == "Moreau") == (revision == "1"))

  is_loner = each(false, true)
  expect is_allowed(state => {
    _ = state.animals.update("dog", row => {
      row.profile.restrictions.only_animal = is_loner
      row.revision = revision
    })
  }) == (is_loner == (revision == "1"))
}
