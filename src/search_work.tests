// Checks that the search's work keeps to the square of the shelter's size.
import random
import time
import ./animals { BodySize, Restrictions, Species }
import ./homes { Child }
import ./model_draws { add_full_home, copy_home, tight_model }
import ./model_state { state_of }
import ./samples { animal, avoiding, now }
import ./search_samples { add_animal, add_home, add_newcomer, add_party, bond, plan_within, settle }
import ./state { State }

const full_homes = 200
const limit_per_pair_of_homes = 60us  // The hardest case below takes 30 to 40.
const square_limit = limit_per_pair_of_homes * full_homes * full_homes

const pairs: List<List<Species>> = [[:cat, :cat], [:cat, :dog], [:dog, :dog]]

// The search works hardest when many homes are alike and full, and hardly any place is free.
test "the search's work keeps to the square, whoever the newcomer is and wherever a place is free" {
  set_time_limit(120s)
  var state = State {}
  fosters = each(pairs)
  accepts = fosters + [:cat]
  for i in 0..full_homes {
    add_home(edit state, "{i}", places: fosters.size, accepts: accepts, fosters: fosters)
  }

  add_home(edit state, "spare", places: each(1, 2), accepts: [each(Species.cat, :dog)])

  housemates = each(pairs)[each(0, 1)..]
  add_home(edit state, "own", places: housemates.size + 1, fosters: housemates)
  restrictions = each(avoiding(:cat), avoiding(:dog), Restrictions { only_animal: true })
  newcomer = animal(:cat, restrictions: restrictions)
  add_newcomer(edit state, newcomer, home_id: each(some("own"), none))
  if each(false, true) { settle(edit state, "new") }
  expect plan_within(square_limit, state) succeeds
}

// Where parties differ in size, one that can leave may not free the places or the room that another
// needs.
test "the search's work keeps to the square with bonds" {
  set_time_limit(120s)
  var state = State {}
  (bonded, with_room) = (each(2, 3), each(-1, 0, 2))
  fosters: List<Species> = [:cat, :cat, each(Species.cat, :dog)]
  for i in 0..full_homes {
    id = "{i}"
    add_home(edit state, id, places: 3, accepts: fosters, rooms: 1, fosters: fosters)
    _ = state.animals.update("{id}/{with_room}", row => {
      row.profile.restrictions.separate_room = true
    })

    bond(edit state, List.filled_by(bonded, at => "{id}/{at}"))
  }

  accepts: List<Species> = [:cat, each(Species.cat, :dog)]
  add_home(edit state, "spare", places: each(1, 2, 3), accepts: accepts, rooms: each(0, 1))
  restrictions = each(Restrictions { separate_room: true }, Restrictions { only_animal: true })
  add_newcomer(edit state, animal(:cat, restrictions: restrictions), party_size: each(2, 3))
  expect plan_within(square_limit, state) succeeds
}

// The home is full. One whose cats are in pairs would take a dog too, and the others wouldn't.
fn add_home_of_cats(edit state: State, id: Str, size: Size, has_pairs: Bool = false) {
  party_size: Size = if has_pairs { 2 } else { 1 }
  accepts: List<Species> = if has_pairs { [:cat, :dog] } else { [:cat] }
  cats = List.filled(size - size % party_size, Species.cat)
  add_home(edit state, id, cats.size, accepts, fosters: cats, party_size: party_size)
}

test "a pair gets its finding in time when a large shelter has one free place" {
  set_time_limit(120s)
  var state = State {}
  (homes, size) = each((400, 10), (1_000, 6), (40, 50))
  for i in 0..homes { add_home_of_cats(edit state, "{i}", size) }
  add_home(edit state, "spare", places: 1, accepts: [:cat])
  add_newcomer(edit state, animal(:cat), party_size: 2)
  expect plan_within(10s, state) == "none"

  add_home(edit state, "w", places: 2, accepts: [:cat, :dog], fosters: [:dog])
  expect state.animals.update("w/0", dog => { dog.profile.restrictions.only_animal = true })
  add_home(edit state, "x", places: 1, accepts: [:dog, :rabbit], fosters: [:rabbit])
  add_home(edit state, "y", places: 1, accepts: [:rabbit, :bird], fosters: [:bird])
  add_home(edit state, "z", places: 1, accepts: [:bird])
  expect plan_within(10s, state) == "y/0>z x/0>y w/0>x new>w"
}

test "a dog that could only take the place of a pair gets its finding in time" {
  set_time_limit(120s)
  var state = State {}
  for i in 0..1_000 {
    add_home_of_cats(edit state, i.zero_pad(3), 20, has_pairs: i % 2 == 0)
  }

  add_home(edit state, "spare", places: 1, accepts: [:cat])
  add_newcomer(edit state, animal(:dog))
  expect plan_within(10s, state) == "none"
}

// Gives the animals and homes differences that matter to the search, but that open no chain.
fn vary(edit state: State, edit rng: random.Rng) {
  for id in state.animals.all().keys() {
    (size, age) = (BodySize.all[rng.below(3)], rng.below(19))
    _ = state.animals.update(id, row => {
      row.profile.size = size
      row.profile.restrictions.min_child_age = age
    })
  }

  for id in state.homes.all().keys() {
    if rng.below(2) == 0 { continue }
    born = time.date(now).plus_months(-rng.below(18 * 12)) else panic("that's a date")
    _ = state.homes.update(id, row => { row.household.children = [Child { born }] })
  }
}

// Each of these leaves the newcomer one place short, however the animals are moved.
type Shortage = of_places | for_a_pair_to_leave | of_rooms | of_moves

type HomeSize = Int where 4 <= it <= 50

const animal_count = 1_000
const limit_per_animal_and_home = 10us

fn limit_for(state: State) -> Duration {
  1s + limit_per_animal_and_home * state.animals.size() * state.homes.size()
}

test "a search of a nearly full shelter does little more than try each animal in each home" (
  seed: u64,
  size: HomeSize,
  shortage: Shortage,
) {
  var state = State {}, rng = random.new(seed)
  for i in 0..animal_count / size {
    has_pairs = shortage == :for_a_pair_to_leave and i % 2 == 0
    add_home_of_cats(edit state, "{i}", size, has_pairs)
  }

  vary(edit state, edit rng)
  var party_size: Size = 2 + rng.below(2), newcomer = animal(:cat)
  match shortage {
    :of_places => add_home(edit state, "spare", places: party_size - 1, accepts: [:cat])
    :for_a_pair_to_leave => {
      add_home(edit state, "spare", places: 1, accepts: [:cat])
      (party_size, newcomer) = (1, animal(:dog))
    }
    :of_rooms => {
      for id in state.animals.all().keys() {
        _ = state.animals.update(id, row => { row.profile.restrictions.separate_room = true })
      }

      for id in state.homes.all().keys() {
        _ = state.homes.update(id, row => { row.household.separate_rooms = size })
      }

      add_home(edit state, "spare", places: 3, accepts: [:cat], rooms: party_size - 1)

      // Every other home takes the newcomer, but this one has a pet that it can't live with.
      _ = state.homes.update("spare", row => { row.household.pets = [animal(:dog)] })
      newcomer = animal(:cat, restrictions: avoiding(:dog))
    }
    :of_moves => {
      add_home(edit state, "spare", places: party_size - 1, accepts: [:cat])
      add_home(edit state, "x", places: 1, accepts: [:cat, :rabbit], fosters: [:rabbit])
      add_home(edit state, "y", places: 1, accepts: [:rabbit, :bird], fosters: [:bird])
      add_home(edit state, "z", places: 1, accepts: [:bird])
    }
  }

  add_newcomer(edit state, newcomer, party_size)
  expect plan_within(limit_for(state), state) == "none"
}

// The rest of the shelter is small, and can put anything in a chain's way.
test "a search among many homes that are alike does little more than try each animal in each" (
  seed: u64,
  size: HomeSize,
) {
  var rng = random.new(seed)
  for _ in 0..10 {
    var model = tight_model(edit rng)
    add_full_home(edit model, size, edit rng)
    copy_home(edit model, model.homes.size - 1, copies: animal_count / size)
    state = state_of(model, now)
    expect plan_within(limit_for(state), state, newcomer_id: "0") succeeds
  }
}

// The pair needs two places and a room, and "b" and "d" each have a place and a room free. So
// counting rules out none of the 251 full homes that are alike. But any cat or dog that's sent to
// "d" clashes with someone there, and that can't be put right in the moves that are left.
test "a search ends in time where enough places are free, but can't be used together" {
  var state = State {}
  apart = Restrictions { separate_room: true }
  (cat_apart, dog_apart) = (animal(:cat, restrictions: apart), animal(:dog, restrictions: apart))
  add_newcomer(edit state, cat_apart, party_size: 2)

  add_home(edit state, "a", places: 3, fosters: [:cat, :cat, :cat])
  bond(edit state, ["a/0", "a/1"])

  add_home(edit state, "b", places: 6, rooms: 4)
  add_party(edit state, ["b/0", "b/1", "b/2"], cat_apart, "b")
  for id in ["b/3", "b/4"] { add_animal(edit state, id, cat_apart, "b") }

  add_home(edit state, "c", places: 4, accepts: [:cat], rooms: 1)
  add_party(edit state, ["c/0", "c/1", "c/2"], animal(:dog), "c")
  add_animal(edit state, "c/3", dog_apart, "c")

  add_home(edit state, "d", places: 5, rooms: 2)
  add_party(edit state, ["d/0", "d/1"], animal(:cat, restrictions: avoiding(:cat)), "d")
  add_animal(edit state, "d/2", dog_apart, "d")
  add_animal(edit state, "d/3", animal(:dog, restrictions: avoiding(:dog)), "d")

  for i in 0..251 {
    id = "full {i}"
    add_home(edit state, id, places: 4, rooms: 4)
    for at, profile in [dog_apart, cat_apart, cat_apart, cat_apart] {
      add_animal(edit state, "{id}/{at}", profile, id)
    }
  }

  expect plan_within(limit_for(state), state) == "none"
}
