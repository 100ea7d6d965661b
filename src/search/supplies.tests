// In each of these shelters, the newcomer's bond needs every place that a limit allows the home
// "a". So if that limit were one lower, the search would miss the chain.
import ../animals { Restrictions }
import ../samples { animal }
import ../search_samples { add_animal, add_home, add_newcomer, add_party, plan_in }
import ../state { State }

const apart = Restrictions { separate_room: true }

// By moves: 1 place of its own, and 2 from the cats, whose way takes both the other moves to open.
test "the only party to leave a home adds its places to those that were free" {
  var state = State {}
  add_home(edit state, "a", places: 3, fosters: [:cat, :cat], party_size: 2)
  add_home(edit state, "b", places: 2, accepts: [:cat], fosters: [:rabbit, :rabbit])
  add_home(edit state, "c", places: 2, accepts: [:rabbit])
  add_newcomer(edit state, animal(:dog), party_size: 3)
  expect plan_in(state) == "b/1>c b/0>c a/0>b new>a"
}

// By moves: 2 places from the nearer home "b", and 2 - 1 from trading the dogs for the rabbit.
test "a trade of homes can free more places than either party that leaves had" {
  var state = State {}
  add_home(edit state, "a", places: 4, accepts: [:cat, :dog, :rabbit, :bird])
  add_home(edit state, "b", places: 2, accepts: [:cat])
  add_home(edit state, "c", places: 2, accepts: [:dog, :rabbit])
  add_animal(edit state, "rabbit", animal(:rabbit), "c")
  add_party(edit state, ["cat", "other cat"], animal(:cat), "a")
  add_party(edit state, ["dog", "other dog"], animal(:dog), "a")
  add_newcomer(edit state, animal(:bird), party_size: 3)
  expect plan_in(state) == "cat>b rabbit>a dog>c new>a"
}

// By rooms: 1 place of its own, and 2 - 1 from trading the cats for the rabbit.
test "a party that needs a room can leave by a trade, though no other home has one free" {
  var state = State {}
  add_home(edit state, "a", places: 3, accepts: [:dog, :cat, :rabbit], rooms: 2)
  add_home(edit state, "b", places: 2, accepts: [:cat, :rabbit], rooms: 1)
  add_party(edit state, ["cat", "other cat"], animal(:cat, restrictions: apart), "a")
  add_animal(edit state, "rabbit", animal(:rabbit, restrictions: apart), "b")
  add_newcomer(edit state, animal(:dog), party_size: 2)
  expect plan_in(state) == "rabbit>a cat>b new>a"
}

// By rooms: 1 place from the cat that needs none, and 1 for each of the 2 rooms in "b".
test "each free room elsewhere lets one party that needs a room leave" {
  var state = State {}
  add_home(edit state, "a", places: 3, rooms: 2)
  add_home(edit state, "b", places: 3, accepts: [:cat], rooms: 2)
  add_animal(edit state, "x", animal(:cat), "a")
  for id in ["y", "z"] {
    add_animal(edit state, id, animal(:cat, restrictions: apart), "a")
  }

  add_newcomer(edit state, animal(:dog), party_size: 3)
  expect plan_in(state) == "z>b y>b x>b new>a"
}
