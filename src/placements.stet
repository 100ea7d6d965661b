// Moves animals. Nothing else changes where an animal lives.
import ./animals { Animal }
import ./fit { Obstacle }
import ./safety
import ./shelter { Shelter, is_in }
import ./state { State }

pub type Refusal =
  | no_such_animal
  | no_such_home
  | already_there
  | not_there
  | settling_in
  | does_not_fit(List<Obstacle>)

// Whether this is a true reason to refuse the move.
pub spec fn is_reason(
  refusal: Refusal,
  shelter: Shelter,
  animal_id: Str,
  to: Str,
  now: Moment,
) -> Bool {
  match refusal {
    :no_such_animal => shelter.animal(animal_id) is none
    :no_such_home => shelter.homes.row(to) is none
    :already_there => shelter.animal(animal_id) is some(animal) and is_in(animal, to)
    :not_there => false
    :settling_in => shelter.must_stay(animal_id, now)
    :does_not_fit(obstacles) => shelter.animal(animal_id) is some(animal)
      and shelter.homes.row(to) is some(home)
      and not obstacles.is_empty()
      and safety.are_the_obstacles(
        obstacles,
        home,
        shelter.fosters_in(to),
        animal.profile,
        now,
        party_size: 1,
      )
  }
}

// Moves an animal into a home, from the shelter or from another home. Fails with a Refusal.
pub fn move(edit state: State, animal_id: Str, to: Str, now: Moment) {
  claim succeeds == (old state).shelter().may_move(animal_id, to, now)
  claim if fails refusal {
    is_reason(refusal, (old state).shelter(), animal_id, to, now)
  }

  claim if fails { identical(state, old state) }

  // The animal keeps its profile and its settling-in mark, and nothing else is touched.
  claim if succeeds {
    old state.animals.row(animal_id) is some(was)
      and state.animals.row(animal_id) == some(Animal { ..was, home_id: to })
  }

  claim state.animals.differs_only_at(old state.animals, animal_id)
  claim identical(state, State { ..old state, animals: state.animals })
  claim if succeeds {
    identical(state.shelter(), (old state).shelter().with_moved(animal_id, to))
  }

  claim state.shelter().has_harmed_nobody((old state).shelter(), now)

  // The harms, stated of the stored rows, so that they don't depend on how a home's animals are
  // found.
  claim if succeeds {
    every other_id: Text {
      if other_id != animal_id
          and state.animals.row(animal_id) is some(moved)
          and state.animals.row(other_id) is some(other)
          and other.home_id == moved.home_id {
        safety.get_along(moved.profile, other.profile)
      }
    }
  }

  claim if succeeds {
    state.homes.row(to)?.inspection?.outcome is some(:passed(grant))
      and state.animals.count_by(it => it.home, to) <= grant.places
  }

  var animal = state.animals.get(animal_id) else fail Refusal.no_such_animal
  home = state.homes.get(to) else fail Refusal.no_such_home
  if animal.lives_in(to) { fail Refusal.already_there }
  if state.must_stay(animal_id, now) { fail Refusal.settling_in }
  obstacles = fit.obstacles(home, state.fosters_in(to), animal.profile, now)
  if not obstacles.is_empty() { fail Refusal.does_not_fit(obstacles) }
  proof shelter.move_harms_nobody(state.shelter(), animal_id, to, now)
  animal.home_id = to
  state.animals.put(animal_id, animal)
}

// Brings an animal back to the shelter, if it isn't there already. Fails with a Refusal.
pub fn bring_back(edit state: State, animal_id: Str, now: Moment) {
  claim succeeds
    == (old state.animals.row(animal_id) is not none
      and not (old state).shelter().must_stay(animal_id, now))
  claim if fails refusal {
    if old state.animals.row(animal_id) is none {
      refusal is :no_such_animal
    } else {
      refusal is :settling_in
    }
  }

  claim if fails { identical(state, old state) }

  // The animal keeps its profile and its settling-in mark, and nothing else is touched.
  claim if succeeds {
    old state.animals.row(animal_id) is some(was)
      and state.animals.row(animal_id) == some(Animal { ..was, home_id: none })
  }

  claim state.animals.differs_only_at(old state.animals, animal_id)
  claim identical(state, State { ..old state, animals: state.animals })

  var animal = state.animals.get(animal_id) else fail Refusal.no_such_animal
  if state.must_stay(animal_id, now) { fail Refusal.settling_in }
  animal.home_id = none
  state.animals.put(animal_id, animal)
}
