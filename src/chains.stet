// Carries out a chain of moves that opens a place, and the placement that it's for.
import json { Json }
import server/store
import ./placements { Refusal }
import ./state { State }

pub const max_moves = 3

pub data Move is Json { animal_id: Text, from: Text, to: Text }
pub type Moves = List<Move> where it.size <= max_moves, "must list at most 3 moves"

// The moves happen in order, and then the newcomer goes to `home_id`.
pub data Plan is Json { moves: Moves = [], home_id: Text }

// Steps count from 1, and the last is the newcomer's.
pub data Refused { step: Int, refusal: Refusal }

// A failure leaves the earlier steps done, so call this in a change, or on a copy of the State.
pub fn carry_out(edit state: State, newcomer_id: Str, plan: Plan, now: Moment) {
  // Each step goes through `move`, which judges it by the State as the steps before it left it.
  claim never uses store.Table.put except [placements.move]
  claim never uses store.Table.update

  claim if succeeds {
    state.animals.row(newcomer_id) is some(newcomer) and newcomer.home_id == some(plan.home_id)
  }

  // Nobody else is touched, unless they're listed and aren't settling in.
  claim every id: Text {
    if id != newcomer_id and state.animals.row(id) != (old state).animals.row(id) {
      (old state).animals.row(id)?.is_settling_in == false
        and any move in plan.moves { move.animal_id == id }
    }
  }

  for index, move in plan.moves {
    make_room(edit state, move, now) catch refusal { fail Refused { step: index + 1, refusal } }
  }

  placements.move(edit state, newcomer_id, plan.home_id, now) catch refusal {
    fail Refused { step: plan.moves.size + 1, refusal }
  }
}

// Tries the plan on a copy of the State.
pub fn is_allowed(state: State, newcomer_id: Str, plan: Plan, now: Moment) -> Bool {
  var trial = copy state

  // allow(lost-edit): this is a dry run
  carry_out(edit trial, newcomer_id, plan, now) catch _ { return false }
  true
}

// This move is only to make room, so a settling animal is refused even if its home is unsafe.
fn make_room(edit state: State, move: Move, now: Moment) {
  animal = state.animals.get(move.animal_id) else fail Refusal.no_such_animal
  if not animal.lives_in(move.from) { fail Refusal.not_there }
  if animal.is_settling_in { fail Refusal.settling_in }
  placements.move(edit state, move.animal_id, move.to, now)
}
