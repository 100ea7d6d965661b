import ./animals { Animal }
import ./fit { PartyObstacle }
import ./samples { animal, home, now }

// The homes "a" to "c" have one place each. Cats live in "a" and "b", and a third is waiting.
fn shelter() -> State {
  var state = State {}
  for id in ["a", "b", "c"] { state.homes.put(id, home(places: 1)) }
  for id in ["a", "b"] {
    state.animals.put("cat {id}", Animal { profile: animal(:cat), home_id: id })
  }

  state.animals.put("new", Animal { profile: animal(:cat) })
  state
}

fn refusal_of(take state: State, take moves: Moves) -> Refused? {
  carry_out(edit state, "new", Plan { moves, home_id: "a" }, now) catch refused { return refused }
  none
}

const no_place = Refusal.does_not_fit([PartyObstacle { obstacle: :full }])

const a_to_b = Move { animal_id: "cat a", from: "a", to: "b" }
const b_to_c = Move { animal_id: "cat b", from: "b", to: "c" }

test "a step is judged when it happens, and not by how the chain ends" {
  expect refusal_of(shelter(), [b_to_c, a_to_b]) is none
  expect refusal_of(shelter(), [a_to_b, b_to_c]) == Refused { step: 1, refusal: no_place }
  expect refusal_of(shelter(), [b_to_c]) == Refused { step: 2, refusal: no_place }
}

test "an animal has to be where the chain expects it" {
  expect refusal_of(shelter(), [b_to_c, b_to_c]) == Refused { step: 2, refusal: :not_there }
}

test "a newcomer has to be at `from` when its own step comes, and not before" {
  state = shelter()
  plan = Plan { moves: [b_to_c], from: :home("b"), home_id: "b" }
  expect not is_allowed(state, "cat b", plan, now)
  expect is_allowed(state, "cat b", Plan { ..plan, from: :home("c") }, now)
}

test "a chain doesn't move a settling animal, even from a home that has become unsafe" {
  var state = shelter()
  _ = state.animals.update("cat a", cat => { cat.is_settling_in = true })
  if each(false, true) {
    _ = state.animals.update("cat a", cat => { cat.profile.needs = [:recovery] })
  }

  expect refusal_of(state, [b_to_c, a_to_b]) == Refused { step: 2, refusal: :settling_in }
}
