// These tests break each rule in `State.rules` on purpose. The routes never do, so nothing else
// would notice if a rule were weakened or removed.
import ./samples { animal, avoiding, home, now }

// Starts with a cat that avoids dogs in the home "a", an empty home "b", and a dog at the shelter.
fn is_allowed(is_cat_settling: Bool = false, make_edit: fn(edit State)) -> Bool {
  var before = State {}
  for id in ["a", "b"] { before.homes.put(id, home(places: 2)) }
  before.animals.put("cat", Animal {
    profile: animal(:cat, restrictions: avoiding(:dog)),
    home_id: "a",
    is_settling_in: is_cat_settling,
  })

  before.animals.put("dog", Animal { profile: animal(:dog) })
  var after = copy before, tx = saved_state.fake_tx("ann", now)
  make_edit(edit after)
  saved_state.run_rules(before, after, edit tx)
  tx.broken_rule is none
}

fn send(edit state: State, id: Str, to: Str) {
  expect state.animals.update(id, row => { row.home_id = to })
}

fn add_cats(edit state: State, count: Int, to: Str) {
  for i in 0..count {
    state.animals.put("cat {i}", Animal { profile: animal(:cat), home_id: to })
  }
}

test "an animal arrives only where it fits" {
  expect is_allowed(state => send(edit state, "dog", "b"))
  expect not is_allowed(state => send(edit state, "dog", "a"))
  expect not is_allowed(state => send(edit state, "dog", "nowhere"))
  expect is_allowed(state => add_cats(edit state, 2, "b"))
  expect not is_allowed(state => add_cats(edit state, 3, "b"))
}

test "a home isn't removed while it fosters an animal" {
  expect is_allowed(state => state.homes.remove("b"))
  expect not is_allowed(state => state.homes.remove("a"))
}

test "an animal that's settling in stays, even if the same change clears its mark" {
  expect is_allowed(state => send(edit state, "cat", "b"))
  expect not is_allowed(is_cat_settling: true, state => send(edit state, "cat", "b"))
  expect not is_allowed(is_cat_settling: true, state => {
    _ = state.animals.update("cat", cat => { cat = Animal { profile: cat.profile } })
  })
}
