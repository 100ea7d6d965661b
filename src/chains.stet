// Carries out a chain of moves that opens a place, and the placement that it's for.
part proofs/chains

import json { Json }
import server/store
import ./origins { Origin, is_elsewhere }
import ./placements { Refusal }
import ./shelter { Shelter, is_in }
import ./state { State }

pub const max_moves = 3

// `mates` are the others in the animal's bond, which go too.
pub data Move { animal_id: Text, mates: List<Text> = [], from: Text, to: Text }
pub Move is Json { mates as "with" }

pub type Moves = List<Move> where it.size <= max_moves, "must list at most 3 moves"

// The moves happen in order, and then the newcomer goes to `home_id`. Without `from`, it's taken
// from wherever it is. Without `mates` too, it goes with whatever bond it has.
pub data Plan { moves: Moves = [], from: Origin? = none, mates: List<Text>? = none, home_id: Text }

// A null might be meant as the shelter, so it's refused and not taken as "from anywhere".
pub Plan is Json {
  null_is_none = false
  mates as "with"
}

// Steps count from 1, and the last is the newcomer's.
pub data Refused { step: Int, refusal: Refusal }

// The shelter once these moves have been made, in order.
spec fn after(start: Shelter, moves: [Move]) -> Shelter {
  last = moves.last() else return start
  after(start, moves[..moves.size - 1]).with_moved(last.animal_id, last.to)
}

// Whether these are the others in the animal's bond, each listed once.
spec fn are_mates(shelter: Shelter, animal_id: Str, listed: [Text]) -> Bool {
  every id in listed { listed.count(other => other == id) == 1 } and every id: Text {
    listed.has(id) == (id != animal_id and shelter.goes_with(animal_id, id))
  }
}

spec fn Move.lists(self, id: Text) -> Bool { @animal_id == id or @mates.has(id) }

spec fn may_make_room(shelter: Shelter, move: Move, now: Moment) -> Bool {
  shelter.animal(move.animal_id) is some(animal)
    and is_in(animal, move.from)
    and are_mates(shelter, move.animal_id, move.mates)
    and not shelter.has_settling_member(move.animal_id)
    and shelter.may_move(move.animal_id, move.to, now)
}

// Whether each move is allowed in the shelter as those before it left it.
spec fn are_allowed(start: Shelter, moves: [Move], now: Moment) -> Bool {
  every at in 0..moves.size { may_make_room(after(start, moves[..at]), moves[at], now) }
}

// Whether the newcomer's bond is other than the plan says.
spec fn has_other_mates(shelter: Shelter, newcomer_id: Str, plan: Plan) -> Bool {
  shelter.animal(newcomer_id) is not none
    and (plan.from is not none or plan.mates is not none)
    and not are_mates(shelter, newcomer_id, plan.mates else [])
}

spec fn Plan.lists(self, newcomer_id: Str, id: Text) -> Bool {
  id == newcomer_id
    or (@mates is some(mates) and mates.has(id))
    or any move in @moves { move.lists(id) }
}

pub spec fn may_carry_out(start: Shelter, newcomer_id: Str, plan: Plan, now: Moment) -> Bool {
  are_allowed(start, plan.moves, now)
    and not is_elsewhere(after(start, plan.moves), newcomer_id, plan.from)
    and not has_other_mates(after(start, plan.moves), newcomer_id, plan)
    and after(start, plan.moves).may_move(newcomer_id, plan.home_id, now)
}

// Whether the plan can only ever move animals that it lists, and only while each is where it is in
// `start`.
pub spec fn is_tied_to(start: Shelter, newcomer_id: Str, plan: Plan) -> Bool {
  every later: Shelter, now: Moment, id: Text {
    if may_carry_out(later, newcomer_id, plan, now) {
      if plan.lists(newcomer_id, id) {
        later.animal(id)?.home_id == start.animal(id)?.home_id
      } else {
        after(later, plan.moves).with_moved(newcomer_id, plan.home_id).animal(id)
          == later.animal(id)
      }
    }
  }
}

spec fn is_reason(refusal: Refusal, shelter: Shelter, move: Move, now: Moment) -> Bool {
  match refusal {
    :not_there => shelter.animal(move.animal_id) is some(animal) and not is_in(animal, move.from)
    :bond_changed => shelter.animal(move.animal_id) is some(animal)
      and is_in(animal, move.from)
      and not are_mates(shelter, move.animal_id, move.mates)
    :settling_in => shelter.has_settling_member(move.animal_id)
    else => placements.is_reason(refusal, shelter, move.animal_id, move.to, now)
  }
}

// Whether this names the first step that isn't allowed, and a true reason.
spec fn is_first_fault(
  refused: Refused,
  start: Shelter,
  newcomer_id: Str,
  plan: Plan,
  now: Moment,
) -> Bool {
  done = refused.step - 1
  if not (0 <= done <= plan.moves.size) { return false }
  shelter = after(start, plan.moves[..done])
  are_allowed(start, plan.moves[..done], now)
    and if done < plan.moves.size {
      is_reason(refused.refusal, shelter, plan.moves[done], now)
    } else if is_elsewhere(shelter, newcomer_id, plan.from) {
      refused.refusal is :not_there
    } else if has_other_mates(shelter, newcomer_id, plan) {
      refused.refusal is :bond_changed
    } else {
      placements.is_reason(refused.refusal, shelter, newcomer_id, plan.home_id, now)
    }
}

// A failure leaves the earlier steps done, so call this in a change, or on a copy of the State.
pub fn carry_out(edit state: State, newcomer_id: Str, plan: Plan, now: Moment) {
  claim succeeds == may_carry_out((old state).shelter(), newcomer_id, plan, now)
  claim if fails refused {
    is_first_fault(refused, (old state).shelter(), newcomer_id, plan, now)
  }

  claim if succeeds {
    identical(
      state.shelter(),
      after((old state).shelter(), plan.moves).with_moved(newcomer_id, plan.home_id),
    )
  }

  claim identical(state, State { ..old state, animals: state.animals })
  claim every id: Text {
    state.animals.row(id)?.profile == (old state).animals.row(id)?.profile
      and state.animals.row(id)?.revision == (old state).animals.row(id)?.revision
  }

  // This holds of the steps that were done, even if a later one fails.
  claim state.shelter().has_harmed_nobody((old state).shelter(), now)
  claim state.shelter().has_parted_nobody((old state).shelter())

  // Each step goes through `move`, which judges it by the State as the steps before it left it.
  claim never uses store.Table.put except [placements.move]
  claim never uses store.Table.update

  claim if succeeds {
    state.animals.row(newcomer_id) is some(newcomer) and newcomer.home_id == some(plan.home_id)
  }

  // Nobody outside the newcomer's party is touched, unless they're listed and aren't settling in.
  claim every id: Text {
    if not (old state).shelter().goes_with(newcomer_id, id)
        and state.animals.row(id) != (old state).animals.row(id) {
      (old state).animals.row(id)?.is_settling_in == false
        and any move in plan.moves { move.lists(id) }
    }
  }

  for index, move in plan.moves {
    invariant identical(state.shelter(), after((old state).shelter(), plan.moves[..index]))

    invariant state.shelter().has_harmed_nobody((old state).shelter(), now)

    make_room(edit state, move, now) catch refusal { fail Refused { step: index + 1, refusal } }
  }

  step = plan.moves.size + 1
  if plan.from is some(from)
      and state.animals.get(newcomer_id) is some(newcomer)
      and Origin.of(newcomer) != from {
    fail Refused { step, refusal: :not_there }
  }

  if (plan.from is not none or plan.mates is not none)
      and state.animals.has(newcomer_id)
      and not lists_mates(state, newcomer_id, plan.mates else []) {
    fail Refused { step, refusal: :bond_changed }
  }

  placements.move(edit state, newcomer_id, plan.home_id, now) catch refusal {
    fail Refused { step, refusal }
  }
}

// Tries the plan on a copy of the State.
pub fn is_allowed(state: State, newcomer_id: Str, plan: Plan, now: Moment) -> Bool {
  claim result == may_carry_out(state.shelter(), newcomer_id, plan, now)

  var trial = copy state

  // allow(lost-edit): this is a dry run
  carry_out(edit trial, newcomer_id, plan, now) catch _ { return false }
  true
}

// This move is only to make room, so a settling animal or its bond is refused even if its home is
// unsafe.
fn make_room(edit state: State, move: Move, now: Moment) {
  claim succeeds == may_make_room((old state).shelter(), move, now)
  claim if fails refusal { is_reason(refusal, (old state).shelter(), move, now) }
  claim if succeeds {
    identical(state.shelter(), (old state).shelter().with_moved(move.animal_id, move.to))
  }

  animal = state.animals.get(move.animal_id) else fail Refusal.no_such_animal
  if not animal.lives_in(move.from) { fail Refusal.not_there }
  if not lists_mates(state, move.animal_id, move.mates) { fail Refusal.bond_changed }
  if is_marked(state, move.animal_id) { fail Refusal.settling_in }
  proof shelter.held_party_has_a_mark(state.shelter(), move.animal_id, now)
  placements.move(edit state, move.animal_id, move.to, now)
}

// Whether `listed` has just the others in the animal's bond, in any order.
fn lists_mates(state: State, animal_id: Str, listed: [Text]) -> Bool {
  require state.animals.has(animal_id)

  claim result == are_mates(state.shelter(), animal_id, listed)

  mates = state.party_members(animal_id).map(member => member.id).filter(id => id != animal_id)
  prove every id: Text {
    mates.has(id) == (id != animal_id and state.shelter().goes_with(animal_id, id))
  }

  mates.all(id => listed.has(id))
    and listed.all(id => mates.has(id) and listed.count(other => other == id) == 1)
}

// Whether the animal is settling in, or is bonded to one that is.
fn is_marked(state: State, animal_id: Str) -> Bool {
  require state.animals.has(animal_id)

  claim result == state.shelter().has_settling_member(animal_id)

  state.party_members(animal_id).any(member => member.is_settling_in)
}
