import time
import ./animals { Restrictions, Species }
import ./homes { Child }
import ./samples { animal, avoiding, now }
import ./search_samples { add_animal, add_home, add_newcomer, bond, plan_in, plan_within, settle }

// Each home has one place, and takes its own animal and the one from the home before it. So the
// newcomer only gets in if they all move along.
fn row_of_homes(moves: Int) -> State {
  var state = State {}
  add_newcomer(edit state, animal(Species.all[0]))
  for i in 0..moves {
    add_home(edit state, "{i}", places: 1, accepts: Species.all[i..i + 2])
    add_animal(edit state, Species.all[i + 1].name, animal(Species.all[i + 1]), "{i}")
  }

  add_home(edit state, "{moves}", places: 1, accepts: [Species.all[moves]])
  state
}

test "a chain has up to three moves, and the one into a free place comes first" {
  expect plan_in(row_of_homes(0)) == "new>0"
  expect plan_in(row_of_homes(1)) == "cat>1 new>0"
  expect plan_in(row_of_homes(3)) == "rodent>3 rabbit>2 cat>1 new>0"
  expect plan_in(row_of_homes(4)) == "none"
}

test "a settling animal anywhere along the way stops a chain" {
  var state = row_of_homes(3)
  settle(edit state, each("cat", "rabbit", "rodent"))
  expect plan_in(state) == "none"
}

type Difference = mark | need | approval

test "a home isn't passed over for many before it that are almost the same" {
  var state = row_of_homes(3), cat = animal(:cat)
  difference = each(Difference.all)
  accepts: List<Species> = if difference == :approval { [:cat] } else { [:dog, :cat] }
  if difference == :need { cat.needs = [:recovery] }
  for i in 1..=5 {
    add_home(edit state, "-{i}", places: 1, accepts: accepts)
    add_animal(edit state, "cat {i}", cat, "-{i}")
    if difference == :mark { settle(edit state, "cat {i}") }
  }

  expect plan_in(state) == "rodent>3 rabbit>2 cat>1 new>0"
}

test "several animals may leave one home, but not for the same last place" {
  var state = State {}
  add_home(edit state, "a", places: 2)
  add_home(edit state, "b", places: 1, accepts: [:cat])
  for id in ["x", "y"] { add_animal(edit state, id, animal(:cat), "a") }
  add_newcomer(edit state, animal(:dog, restrictions: Restrictions { only_animal: true }))
  expect plan_in(state) == "none"
  add_home(edit state, "b", places: 2, accepts: [:cat])
  expect plan_in(state) == "y>b x>b new>a"
}

test "two animals can trade homes only if one of them can arrive first" {
  var state = State {}
  add_home(edit state, "a", places: 2, accepts: [:dog, :cat, :rabbit])
  add_home(edit state, "b", places: 1, accepts: [:cat, :rabbit])
  add_animal(edit state, "cat", animal(:cat, restrictions: avoiding(:dog)), "a")
  add_animal(edit state, "rabbit", animal(:rabbit), "b")
  add_newcomer(edit state, animal(:dog))
  expect plan_in(state) == "rabbit>a cat>b new>a"
  add_animal(edit state, "rabbit", animal(:rabbit, restrictions: avoiding(:cat)), "b")
  expect plan_in(state) == "none"
}

test "a chain doesn't take away a settling newcomer's only reason to leave" {
  var state = State {}
  add_home(edit state, "a", places: 2, accepts: [:dog, :cat, :rabbit])
  add_home(edit state, "b", places: 1, accepts: [:dog, :rabbit])
  add_home(edit state, "c", places: 1, accepts: [:cat])
  add_newcomer(edit state, animal(:dog, restrictions: avoiding(:cat)), home_id: "a")
  add_animal(edit state, "cat", animal(:cat), "a")
  add_animal(edit state, "rabbit", animal(:rabbit), "b")
  expect plan_in(state) == "cat>c rabbit>a new>b"
  settle(edit state, "new")
  expect plan_in(state) == "none"
}

test "one move is enough only if it frees both the places and the room that a bond needs" {
  var state = State {}
  apart = Restrictions { separate_room: true }
  add_home(edit state, "a", places: 3, rooms: 1)
  add_home(edit state, "b", places: 3, accepts: [:cat], rooms: 1)
  add_newcomer(edit state, animal(:dog, restrictions: apart), party_size: 2)
  add_animal(edit state, "x", animal(:cat, restrictions: apart), "a")
  for id in ["y", "z"] { add_animal(edit state, id, animal(:cat), "a") }

  if each(true, false) {
    bond(edit state, ["z", "x"])
    expect plan_in(state) == "z>b new>a"
  } else {
    bond(edit state, ["y", "z"])
    expect plan_in(state) == "y>b x>b new>a"
  }
}

type OtherReason = second_cat | pet | child | kind | no_room

test "a chain may take away one of a settling newcomer's reasons to leave, if another is left" {
  var state = State {}, profile = animal(:dog, restrictions: avoiding(:cat))
  add_home(edit state, "a", places: 3, accepts: [:dog, :cat, :rabbit])
  match each(OtherReason.all) {
    :second_cat => {
      add_animal(edit state, "other cat", animal(:cat), "a")
      settle(edit state, "other cat")
    }
    :pet => expect state.homes.update("a", row => { row.household.pets = [animal(:cat)] })
    :child => {
      baby = Child { born: time.date(now) }
      expect state.homes.update("a", row => { row.household.children = [baby] })
      profile.restrictions.min_child_age = 1
    }
    :kind => add_home(edit state, "a", places: 3, accepts: [:cat, :rabbit])
    :no_room => profile.restrictions.separate_room = true
  }

  add_home(edit state, "b", places: 1, accepts: [:dog, :rabbit], rooms: 1)
  add_home(edit state, "c", places: 1, accepts: [:cat])
  add_newcomer(edit state, profile, home_id: "a")
  settle(edit state, "new")
  add_animal(edit state, "cat", animal(:cat, restrictions: avoiding(:rabbit)), "a")
  add_animal(edit state, "rabbit", animal(:rabbit), "b")
  expect plan_in(state) == "cat>c rabbit>a new>b"
}

// The dog has the only free place to go to, and then any cat could take its old one. But the
// newcomer would have no reason to leave, so none of those chains is allowed.
test "a settling newcomer with one reason to leave gets a quick answer in a large, full shelter" {
  var state = State {}
  add_home(edit state, "own", places: 2)
  add_home(edit state, "spare", places: 1, accepts: [:dog])
  add_newcomer(edit state, animal(:cat, restrictions: avoiding(:dog)), home_id: "own")
  settle(edit state, "new")
  add_animal(edit state, "dog", animal(:dog), "own")
  for i in 0..300 {
    add_home(edit state, "{i}", places: 2, accepts: [:cat], fosters: [:cat, :cat])
  }

  expect plan_within(1s, state) == "none"
}
