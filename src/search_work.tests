// Checks that the search's work keeps to the square of the shelter's size. A test measures CPU time
// by counting steps, so the limit here is the same on every machine.
import random
import tasks
import time
import ./animals { Animal, BodySize, Bond, Profile, Restrictions, Species }
import ./bonds
import ./homes { Child }
import ./model_draws { add_full_home, copy_home, tight_model }
import ./model_state { state_of }
import ./samples { animal, avoiding, home, now }
import ./search
import ./state { State }

const full_homes = 200
const limit_per_pair_of_homes = 60us  // The hardest case below takes 30 to 40.

fn add_home(edit state: State, id: Str, accepts: [Species], fosters: [Species], free_places: Int) {
  state.homes.put(id, home(places: fosters.size + free_places, accepts))
  for index, species in fosters {
    state.animals.put("{id}/{index}", Animal { profile: animal(species), home_id: id })
  }
}

const pairs: List<List<Species>> = [[:cat, :cat], [:cat, :dog], [:dog, :dog]]

// The search works hardest when many homes are alike and full, and hardly any place is free.
test "the search's work keeps to the square, whoever the newcomer is and wherever a place is free" {
  set_time_limit(120s)
  var state = State {}
  fosters = each(pairs)
  accepts = fosters + [:cat]
  for i in 0..full_homes {
    add_home(edit state, "{i}", accepts, fosters, free_places: 0)
  }

  add_home(edit state, "spare", [each(Species.cat, :dog)], [], free_places: each(1, 2))

  housemates = each(pairs)[each(0, 1)..]
  add_home(edit state, "own", [:cat, :dog], housemates, free_places: 1)
  restrictions = each(avoiding(:cat), avoiding(:dog), Restrictions { only_animal: true })
  state.animals.put("new", Animal {
    profile: animal(:cat, restrictions: restrictions),
    home_id: each(some("own"), none),
    is_settling_in: each(false, true),
  })

  expect_quick_search(state)
}

fn expect_quick_search(state: State) {
  limits = tasks.Limits { cpu: :total(limit_per_pair_of_homes * full_homes * full_homes) }
  expect tasks.isolated(limits, () => search.shortest_plan(state, "new", now)) succeeds
}

// Where parties differ in size, one that can leave may not free the places or the room that another
// needs.
test "it does so with bonds" {
  set_time_limit(120s)
  var state = State {}
  (bonded, with_room) = (each(2, 3), each(-1, 0, 2))
  fosters: List<Species> = [:cat, :cat, each(Species.cat, :dog)]
  for i in 0..full_homes {
    id = "{i}"
    add_home(edit state, id, fosters, fosters, free_places: 0)
    _ = state.homes.update(id, row => { row.household.separate_rooms = 1 })
    _ = state.animals.update("{id}/{with_room}", row => {
      row.profile.restrictions.separate_room = true
    })

    bonds.form(edit state, id, Bond { animal_ids: List.filled_by(bonded, at => "{id}/{at}") })
  }

  add_home(edit state, "spare", [:cat, each(Species.cat, :dog)], [], free_places: each(1, 2, 3))
  _ = state.homes.update("spare", row => { row.household.separate_rooms = each(0, 1) })
  restrictions = each(Restrictions { separate_room: true }, Restrictions { only_animal: true })
  ids: List<Text> = ["new", "mate", "other mate"]
  for id in ids {
    state.animals.put(id, Animal { profile: animal(:cat, restrictions: restrictions) })
  }

  bonds.form(edit state, "new", Bond { animal_ids: ids[..each(2, 3)] })
  expect_quick_search(state)
}

// Returns the chain for the animal "new", as in "cat>b new>a", if the search ends in time.
fn plan_within(limit: Duration, state: State) -> Text {
  tasks.isolated(limits: tasks.Limits { cpu: :total(limit) }, () => {
    plan = search.shortest_plan(state, "new", now) else return "none"
    (plan.moves.map(move => "{move.animal_id}>{move.to}") + ["new>{plan.home_id}"]).join(" ")
  })
}

fn add_newcomer(edit state: State, profile: Profile, party_size: Size) {
  ids = List.filled_by(party_size, at => if at == 0 { "new" } else { "mate {at}" })
  for id in ids { state.animals.put(id, Animal { profile }) }
  if party_size > 1 { bonds.form(edit state, "new", Bond { animal_ids: ids }) }
}

fn bond_in_pairs(edit state: State, home_id: Str, count: Int) {
  for pair in 0..count {
    animal_ids = List.filled_by(2, at => "{home_id}/{2 * pair + at}")
    bonds.form(edit state, "{home_id}/{pair}", Bond { animal_ids })
  }
}

test "a pair gets its finding in time when a large shelter has one free place" {
  set_time_limit(120s)
  var state = State {}
  (homes, size) = each((400, 10), (1_000, 6), (40, 50))
  for i in 0..homes {
    add_home(edit state, "{i}", [:cat], List.filled(size, Species.cat), free_places: 0)
  }

  add_home(edit state, "spare", [:cat], [], free_places: 1)
  add_newcomer(edit state, animal(:cat), party_size: 2)
  expect plan_within(10s, state) == "none"

  add_home(edit state, "w", [:cat, :dog], [:dog], free_places: 1)
  expect state.animals.update("w/0", dog => { dog.profile.restrictions.only_animal = true })
  add_home(edit state, "x", [:dog, :rabbit], [:rabbit], free_places: 0)
  add_home(edit state, "y", [:rabbit, :bird], [:bird], free_places: 0)
  add_home(edit state, "z", [:bird], [], free_places: 1)
  expect plan_within(10s, state) == "y/0>z x/0>y w/0>x new>w"
}

test "so does a dog that could only take the place of a pair" {
  set_time_limit(120s)
  var state = State {}
  for i in 0..1_000 {
    accepts: List<Species> = if i % 2 == 0 { [:cat, :dog] } else { [:cat] }
    id = i.zero_pad(3)
    add_home(edit state, id, accepts, List.filled(20, Species.cat), free_places: 0)
    if i % 2 == 0 { bond_in_pairs(edit state, id, 10) }
  }

  add_home(edit state, "spare", [:cat], [], free_places: 1)
  add_newcomer(edit state, animal(:dog), party_size: 1)
  expect plan_within(10s, state) == "none"
}

// Gives the animals and homes differences that matter to the search, but that open no chain.
fn vary(edit state: State, edit rng: random.Rng) {
  for id in state.animals.all().keys() {
    (size, age) = (BodySize.all[rng.below(3)], rng.below(19))
    _ = state.animals.update(id, row => {
      row.profile.size = size
      row.profile.restrictions.min_child_age = age
    })
  }

  for id in state.homes.all().keys() {
    if rng.below(2) == 0 { continue }
    born = time.date(now).plus_months(-rng.below(18 * 12)) else panic("that's a date")
    _ = state.homes.update(id, row => { row.household.children = [Child { born }] })
  }
}

// Each of these leaves the newcomer one place short, however the animals are moved.
type Shortage = of_places | for_a_pair_to_leave | of_rooms | of_moves

type HomeSize = Int where 4 <= it <= 50

const animal_count = 1_000
const limit_per_animal_and_home = 10us

fn limit_for(state: State) -> Duration {
  1s + limit_per_animal_and_home * state.animals.size() * state.homes.size()
}

test "a search of a nearly full shelter does little more than try each animal in each home" (
  seed: u64,
  size: HomeSize,
  shortage: Shortage,
) {
  var state = State {}, rng = random.new(seed)
  for i in 0..animal_count / size {
    id = "{i}"
    has_pairs = shortage == :for_a_pair_to_leave and i % 2 == 0
    accepts: List<Species> = if has_pairs { [:cat, :dog] } else { [:cat] }
    count = if has_pairs { size - size % 2 } else { size }
    add_home(edit state, id, accepts, List.filled(count, Species.cat), free_places: 0)
    if has_pairs { bond_in_pairs(edit state, id, count / 2) }
  }

  vary(edit state, edit rng)
  var party_size: Size = 2 + rng.below(2), newcomer = animal(:cat)
  match shortage {
    :of_places => add_home(edit state, "spare", [:cat], [], free_places: party_size - 1)
    :for_a_pair_to_leave => {
      add_home(edit state, "spare", [:cat], [], free_places: 1)
      (party_size, newcomer) = (1, animal(:dog))
    }
    :of_rooms => {
      for id in state.animals.all().keys() {
        _ = state.animals.update(id, row => { row.profile.restrictions.separate_room = true })
      }

      for id in state.homes.all().keys() {
        _ = state.homes.update(id, row => { row.household.separate_rooms = size })
      }

      add_home(edit state, "spare", [:cat], [], free_places: 3)
      _ = state.homes.update("spare", row => { row.household.separate_rooms = party_size - 1 })

      // Every other home takes the newcomer, but this one has a pet that it can't live with.
      _ = state.homes.update("spare", row => { row.household.pets = [animal(:dog)] })
      newcomer = animal(:cat, restrictions: avoiding(:dog))
    }
    :of_moves => {
      add_home(edit state, "spare", [:cat], [], free_places: party_size - 1)
      add_home(edit state, "x", [:cat, :rabbit], [:rabbit], free_places: 0)
      add_home(edit state, "y", [:rabbit, :bird], [:bird], free_places: 0)
      add_home(edit state, "z", [:bird], [], free_places: 1)
    }
  }

  add_newcomer(edit state, newcomer, party_size)
  expect plan_within(limit_for(state), state) == "none"
}

// The rest of the shelter is small, and can put anything in a chain's way.
test "so does a search among many homes that are alike" (seed: u64, size: HomeSize) {
  search_among_look_alikes(seed, size)
}

test "it does so where enough places are free, but can't be used together" {
  search_among_look_alikes(1_208_662_053_180, size: 4)
}

fn search_among_look_alikes(seed: u64, size: HomeSize) {
  var rng = random.new(seed)
  for _ in 0..10 {
    var model = tight_model(edit rng)
    add_full_home(edit model, size, edit rng)
    copy_home(edit model, model.homes.size - 1, copies: animal_count / size)
    state = state_of(model, now)
    limits = tasks.Limits { cpu: :total(limit_for(state)) }
    expect tasks.isolated(limits, () => search.shortest_plan(state, "0", now)) succeeds
  }
}
