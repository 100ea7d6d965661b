// Moves animals. Nothing else changes where an animal lives.
import ./animals { Animal, Foster }
import ./fit { PartyObstacle }
import ./safety
import ./shelter { Shelter, is_in, party_of }
import ./state { Housemates, State }

pub type Refusal =
  | no_such_animal
  | no_such_home
  | already_there
  | not_there
  | bond_changed
  | settling_in
  | does_not_fit(List<PartyObstacle>)

// Whether this is a true reason to refuse the move.
pub spec fn is_reason(
  refusal: Refusal,
  shelter: Shelter,
  animal_id: Str,
  to: Str,
  now: Moment,
) -> Bool {
  match refusal {
    :no_such_animal => shelter.animal(animal_id) is none
    :no_such_home => shelter.homes.row(to) is none
    :already_there => shelter.animal(animal_id) is some(animal) and is_in(animal, to)
    :not_there | :bond_changed => false
    :settling_in => shelter.must_stay(animal_id, now)
    :does_not_fit(obstacles) => shelter.animal(animal_id) is some(animal)
      and shelter.homes.row(to) is some(home)
      and not obstacles.is_empty()
      and safety.are_the_party_obstacles(
        obstacles,
        home,
        shelter.fosters_in(to),
        shelter.members(party_of(animal_id, animal)),
        now,
      )
  }
}

// The animal's party has gone to `to` with their profiles, marks and bond, and nobody else is
// touched.
spec fn has_sent(before: State, after: State, animal_id: Str, to: Text?) -> Bool {
  every id: Text {
    if before.shelter().goes_with(animal_id, id) and before.animals.row(id) is some(was) {
      after.animals.row(id) == some(Animal { ..was, home_id: to })
    } else {
      after.animals.row(id) == before.animals.row(id)
    }
  }
}

// Moves an animal and any that it's bonded to into a home, from the shelter or from another home.
// Fails with a Refusal.
pub fn move(edit state: State, animal_id: Str, to: Str, now: Moment) {
  claim succeeds == (old state).shelter().may_move(animal_id, to, now)
  claim if fails refusal {
    is_reason(refusal, (old state).shelter(), animal_id, to, now)
  }

  claim if fails { identical(state, old state) }
  claim if succeeds { has_sent(old state, state, animal_id, to) }
  claim identical(state, State { ..old state, animals: state.animals })
  claim if succeeds {
    identical(state.shelter(), (old state).shelter().with_moved(animal_id, to))
  }

  claim state.shelter().has_harmed_nobody((old state).shelter(), now)
  claim state.shelter().has_parted_nobody((old state).shelter())

  // The harms, stated of the stored rows, so that they don't depend on how a home's animals are
  // found.
  claim if succeeds {
    every id: Text, other_id: Text {
      if (old state).shelter().goes_with(animal_id, id)
          and other_id != id
          and state.animals.row(id) is some(moved)
          and state.animals.row(other_id) is some(other)
          and other.home_id == moved.home_id
          and (moved.bond_id is none or other.bond_id != moved.bond_id) {
        safety.get_along(moved.profile, other.profile)
      }
    }
  }

  // A bond gets no member into a home that wouldn't have taken it on its own.
  claim if succeeds {
    every id: Text {
      if (old state).shelter().goes_with(animal_id, id) {
        state.animals.row(id) is some(moved)
          and state.homes.row(to) is some(its_home)
          and safety.fits(
            its_home,
            (old state).shelter().fosters_in(to),
            moved.profile,
            now,
            party_size: 1,
          )
      }
    }
  }

  claim if succeeds {
    state.homes.row(to)?.inspection?.outcome is some(:passed(grant))
      and state.animals.count_by(it => it.home, to) <= grant.places
  }

  animal = state.animals.get(animal_id) else fail Refusal.no_such_animal
  home = state.homes.get(to) else fail Refusal.no_such_home
  if animal.lives_in(to) { fail Refusal.already_there }
  if state.must_stay(animal_id, now) { fail Refusal.settling_in }
  members = state.party_members(animal_id)
  obstacles = fit.party_obstacles(home, state.fosters_in(to), members, now)
  if not obstacles.is_empty() { fail Refusal.does_not_fit(obstacles) }
  proof shelter.move_harms_nobody(state.shelter(), animal_id, to, now)
  spec start = state.shelter()
  proof shelter.bond_excuses_nothing_else(start, animal_id, to, now)
  prove members.size > 0
    and safety.has_room(home, start.fosters_in(to), members[0].profile, members.size)
  send(edit state, members, to)
  prove has_sent(old state, state, animal_id, to)
  prove every id: Text {
    identical(state.shelter().animal(id), start.with_moved(animal_id, to).animal(id))
  }

  proof shelter.same_rows(state.shelter(), start.with_moved(animal_id, to))
}

// Brings an animal and any that it's bonded to back to the shelter, if they aren't there already.
// Fails with a Refusal.
pub fn bring_back(edit state: State, animal_id: Str, now: Moment) {
  claim succeeds
    == (old state.animals.row(animal_id) is not none
      and not (old state).shelter().must_stay(animal_id, now))
  claim if fails refusal {
    if old state.animals.row(animal_id) is none {
      refusal is :no_such_animal
    } else {
      refusal is :settling_in
    }
  }

  claim if fails { identical(state, old state) }
  claim if succeeds { has_sent(old state, state, animal_id, none) }
  claim identical(state, State { ..old state, animals: state.animals })

  if not state.animals.has(animal_id) { fail Refusal.no_such_animal }
  if state.must_stay(animal_id, now) { fail Refusal.settling_in }
  send(edit state, state.party_members(animal_id), none)
}

// Whether this is a true reason why the animal can't move in with the companion.
pub spec fn is_reason_to_stay(
  refusal: Refusal,
  shelter: Shelter,
  animal_id: Str,
  companion_id: Str,
  now: Moment,
) -> Bool {
  if shelter.must_stay(animal_id, now) { return refusal is :settling_in }
  refusal is :does_not_fit(obstacles)
    and shelter.animal(animal_id) is some(animal)
    and shelter.animal(companion_id) is some(companion)
    and companion.home_id is some(to)
    and shelter.homes.row(to) is some(home)
    and every one in obstacles { one.animal_id is none }
    and safety.are_the_obstacles(
      obstacles.map(one => one.obstacle),
      home,
      shelter.fosters_beside(party_of(companion_id, companion), to),
      animal.profile,
      now,
      shelter.members_in(party_of(companion_id, companion), to).size + 1,
    )
}

// Moves an animal that has no bond to where a companion lives, if it isn't there already. It's
// judged as one of the companion's party, so the caller has to bond them in the same change. Fails
// with a Refusal.
pub fn move_in_with(edit state: State, animal_id: Str, companion_id: Str, now: Moment) {
  claim succeeds == (old state).shelter().may_move_in_with(animal_id, companion_id, now)
  claim if fails refusal {
    is_reason_to_stay(refusal, (old state).shelter(), animal_id, companion_id, now)
  }

  claim if fails { identical(state, old state) }
  claim if succeeds {
    (old state).animals.row(animal_id) is some(was)
      and (old state).animals.row(companion_id) is some(its_companion)
      and state.animals.row(animal_id) == some(Animal { ..was, home_id: its_companion.home_id })
  }

  claim every id: Text {
    id == animal_id or state.animals.row(id) == (old state).animals.row(id)
  }

  claim identical(state, State { ..old state, animals: state.animals })

  animal = state.animals.get(animal_id) else panic("the caller has found it")
  companion = state.animals.get(companion_id) else panic("the caller has found it")
  if animal.home_id == companion.home_id { return }
  if state.must_stay(animal_id, now) { fail Refusal.settling_in }
  if companion.home_id is some(to) {
    home = state.homes.get(to) else panic("a home isn't removed while it fosters an animal")
    Housemates { members, others } = state.housemates(companion.party(companion_id), to)
    obstacles = fit.obstacles(home, others, animal.profile, now, members.size + 1)
    if not obstacles.is_empty() {
      fail Refusal.does_not_fit(obstacles.map(obstacle => PartyObstacle { obstacle }))
    }
  }

  send(edit state, [Foster.of(animal_id, animal)], companion.home_id)
}

fn send(edit state: State, members: [Foster], to: Text?) {
  claim every id: Text {
    if members.any(member => member.id == id) and (old state).animals.row(id) is some(was) {
      state.animals.row(id) == some(Animal { ..was, home_id: to })
    } else {
      state.animals.row(id) == (old state).animals.row(id)
    }
  }

  claim identical(state, State { ..old state, animals: state.animals })
  claim if to is some(home_id) {
    state.animals.rows_with(it => it.home, home_id).size()
      <= (old state).animals.rows_with(it => it.home, home_id).size() + members.size
  }

  for at, member in members {
    invariant if to is some(home_id) {
      state.animals.rows_with(it => it.home, home_id).size()
        <= (old state).animals.rows_with(it => it.home, home_id).size() + at
    }

    var animal = state.animals.get(member.id) else panic("each member was just read")
    animal.home_id = to
    state.animals.put(member.id, animal)
  }
}
