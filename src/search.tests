import tasks
import time
import ./animals { Animal, Bond, Group, Groups, Restrictions, Species }
import ./homes { Child, Household }
import ./samples { animal, avoiding, home, now }

fn put(edit state: State, id: Str, take profile: Profile, take home_id: Text? = none) {
  state.animals.put(id, Animal { profile, home_id })
}

fn settle(edit state: State, id: Str) {
  expect state.animals.update(id, row => { row.is_settling_in = true })
}

// Describes the plan for the animal "new", as in "cat>b new>a".
fn plan_in(state: State) -> Text {
  plan = shortest_plan(state, "new", now) else return "none"
  (plan.moves.map(move => "{move.animal_id}>{move.to}") + ["new>{plan.home_id}"]).join(" ")
}

// Each home has one place, and takes its own animal and the one from the home before it. So the
// newcomer only gets in if they all move along.
fn row_of_homes(moves: Int) -> State {
  var state = State {}
  put(edit state, "new", animal(Species.all[0]))
  for i in 0..moves {
    state.homes.put("{i}", home(places: 1, accepts: Species.all[i..i + 2]))
    put(edit state, Species.all[i + 1].name, animal(Species.all[i + 1]), "{i}")
  }

  state.homes.put("{moves}", home(places: 1, accepts: [Species.all[moves]]))
  state
}

test "a chain has up to three moves, and the one into a free place comes first" {
  expect plan_in(row_of_homes(0)) == "new>0"
  expect plan_in(row_of_homes(1)) == "cat>1 new>0"
  expect plan_in(row_of_homes(3)) == "rodent>3 rabbit>2 cat>1 new>0"
  expect plan_in(row_of_homes(4)) == "none"
}

test "a settling animal anywhere along the way stops a chain" {
  var state = row_of_homes(3)
  settle(edit state, each("cat", "rabbit", "rodent"))
  expect plan_in(state) == "none"
}

type Difference = mark | need | approval

test "a home isn't passed over for many before it that are almost the same" {
  var state = row_of_homes(3), decoy = home(places: 1), cat = Animal { profile: animal(:cat) }
  match each(Difference.all) {
    :mark => cat.is_settling_in = true
    :need => cat.profile.needs = [:recovery]
    :approval => decoy = home(places: 1, accepts: [:cat])
  }

  for i in 1..=5 {
    state.homes.put("-{i}", decoy)
    state.animals.put("cat {i}", Animal { ..cat, home_id: "-{i}" })
  }

  expect plan_in(state) == "rodent>3 rabbit>2 cat>1 new>0"
}

test "several animals may leave one home, but not for the same last place" {
  var state = State {}
  state.homes.put("a", home(places: 2))
  state.homes.put("b", home(places: 1, accepts: [:cat]))
  for id in ["x", "y"] { put(edit state, id, animal(:cat), "a") }
  put(edit state, "new", animal(:dog, restrictions: Restrictions { only_animal: true }))
  expect plan_in(state) == "none"
  state.homes.put("b", home(places: 2, accepts: [:cat]))
  expect plan_in(state) == "y>b x>b new>a"
}

test "two animals can trade homes only if one of them can arrive first" {
  var state = State {}
  state.homes.put("a", home(places: 2, accepts: [:dog, :cat, :rabbit]))
  state.homes.put("b", home(places: 1, accepts: [:cat, :rabbit]))
  put(edit state, "cat", animal(:cat, restrictions: avoiding(:dog)), "a")
  put(edit state, "rabbit", animal(:rabbit), "b")
  put(edit state, "new", animal(:dog))
  expect plan_in(state) == "rabbit>a cat>b new>a"
  put(edit state, "rabbit", animal(:rabbit, restrictions: avoiding(:cat)), "b")
  expect plan_in(state) == "none"
}

test "a chain doesn't take away a settling newcomer's only reason to leave" {
  var state = State {}
  state.homes.put("a", home(places: 2, accepts: [:dog, :cat, :rabbit]))
  state.homes.put("b", home(places: 1, accepts: [:dog, :rabbit]))
  state.homes.put("c", home(places: 1, accepts: [:cat]))
  put(edit state, "new", animal(:dog, restrictions: avoiding(:cat)), "a")
  put(edit state, "cat", animal(:cat), "a")
  put(edit state, "rabbit", animal(:rabbit), "b")
  expect plan_in(state) == "cat>c rabbit>a new>b"
  settle(edit state, "new")
  expect plan_in(state) == "none"
}

fn bond(edit state: State, take animal_ids: List<Text>) {
  for id in animal_ids {
    expect state.animals.update(id, row => { row.bond_id = animal_ids[0] })
  }

  state.bonds.put(copy animal_ids[0], Bond { animal_ids })
}

test "one move is enough only if it frees both the places and the room that a bond needs" {
  var state = State {}
  apart = Restrictions { separate_room: true }
  one_room = Household { name: "Okafor", separate_rooms: 1 }
  state.homes.put("a", home(places: 3, household: one_room))
  state.homes.put("b", home(places: 3, accepts: [:cat], household: one_room))
  for id in ["new", "mate"] { put(edit state, id, animal(:dog, restrictions: apart)) }
  bond(edit state, ["new", "mate"])
  put(edit state, "x", animal(:cat, restrictions: apart), "a")
  for id in ["y", "z"] { put(edit state, id, animal(:cat), "a") }

  if each(true, false) {
    bond(edit state, ["z", "x"])
    expect plan_in(state) == "z>b new>a"
  } else {
    bond(edit state, ["y", "z"])
    expect plan_in(state) == "y>b x>b new>a"
  }
}

test "a trade of homes can free more places than either party that leaves had" {
  var state = State {}
  state.homes.put("a", home(places: 4, accepts: [:cat, :dog, :rabbit, :bird]))
  state.homes.put("b", home(places: 2, accepts: [:cat]))
  state.homes.put("c", home(places: 2, accepts: [:dog, :rabbit]))
  put(edit state, "rabbit", animal(:rabbit), "c")
  for species in [Species.cat, :dog] {
    ids: List<Text> = [species.name, "other {species.name}"]
    for id in ids { put(edit state, id, animal(species), "a") }
    bond(edit state, ids)
  }

  birds: List<Text> = ["new", "mate", "other mate"]
  for id in birds { put(edit state, id, animal(:bird)) }
  bond(edit state, birds)
  expect plan_in(state) == "cat>b rabbit>a dog>c new>a"
}

test "two parties clash exactly when one of them can't live with a kind in the other" {
  (avoided, other) = (
    Kind { species: each(Species.all), size: each(BodySize.all) },
    Kind { species: each(Species.all), size: each(BodySize.all) },
  )
  var wary = Party {}, stranger = Party {}
  not_with: Groups = [Group { species: avoided.species, sizes: [avoided.size] }]
  wary.add("x", Animal { profile: animal(:cat, restrictions: Restrictions { not_with }) })
  wary.add("y", Animal { profile: animal(:cat) })
  stranger.add("z", Animal { profile: animal(other.species, other.size) })
  expect get_along(wary, stranger) == (other != avoided)
    and get_along(stranger, wary) == (other != avoided)
}

type OtherReason = second_cat | pet | child | kind | no_room

test "a chain may take away one of a settling newcomer's reasons to leave, if another is left" {
  var state = State {}, profile = animal(:dog, restrictions: avoiding(:cat))
  var own_home = home(places: 3, accepts: [:dog, :cat, :rabbit])
  match each(OtherReason.all) {
    :second_cat => {
      put(edit state, "other cat", animal(:cat), "a")
      settle(edit state, "other cat")
    }
    :pet => own_home.household.pets = [animal(:cat)]
    :child => {
      own_home.household.children = [Child { born: time.date(now) }]
      profile.restrictions.min_child_age = 1
    }
    :kind => own_home = home(places: 3, accepts: [:cat, :rabbit])
    :no_room => profile.restrictions.separate_room = true
  }

  state.homes.put("a", own_home)
  with_room = Household { name: "Lindqvist", separate_rooms: 1 }
  state.homes.put("b", home(places: 1, accepts: [:dog, :rabbit], household: with_room))
  state.homes.put("c", home(places: 1, accepts: [:cat]))
  put(edit state, "new", profile, "a")
  settle(edit state, "new")
  put(edit state, "cat", animal(:cat, restrictions: avoiding(:rabbit)), "a")
  put(edit state, "rabbit", animal(:rabbit), "b")
  expect plan_in(state) == "cat>c rabbit>a new>b"
}

// The dog has the only free place to go to, and then any cat could take its old one. But the
// newcomer would have no reason to leave, so none of those chains is allowed.
test "a settling newcomer with one reason to leave gets a quick answer in a large, full shelter" {
  var state = State {}
  state.homes.put("own", home(places: 2))
  state.homes.put("spare", home(places: 1, accepts: [:dog]))
  put(edit state, "new", animal(:cat, restrictions: avoiding(:dog)), "own")
  settle(edit state, "new")
  put(edit state, "dog", animal(:dog), "own")
  for i in 0..300 {
    state.homes.put("{i}", home(places: 2, accepts: [:cat]))
    for name in ["x", "y"] { put(edit state, "{name}{i}", animal(:cat), "{i}") }
  }

  expect tasks.isolated(limits: tasks.Limits { cpu: :total(1s) }, () => plan_in(state)) == "none"
}
