// Shows that a plan with a `from` pins down where each of its animals starts: the first step that
// lists an animal says where it has to be, and nothing has moved it before then.
part of chains

proof fn step_moves_its_list(shelter: Shelter, animal_id: Text, mates: [Text], to: Text, id: Text) {
  require are_mates(shelter, animal_id, mates), shelter.is_with_its_party(animal_id)
  require shelter.animal(animal_id) is not none
  claim if id == animal_id or mates.has(id) {
    shelter.animal(id)?.home_id == shelter.animal(animal_id)?.home_id
  } else {
    identical(shelter.with_moved(animal_id, to).animal(id), shelter.animal(id))
  }
}

proof fn unlisted_is_untouched(start: Shelter, moves: [Move], now: Moment, id: Text) {
  require are_allowed(start, moves, now), every move in moves { not move.lists(id) }
  claim identical(after(start, moves).animal(id), start.animal(id))

  if moves.last() is some(last) {
    earlier = moves[..moves.size - 1]
    unlisted_is_untouched(start, earlier, now, id)
  }
}

proof fn listed_starts_alike(
  a: Shelter,
  at_a: Moment,
  b: Shelter,
  at_b: Moment,
  moves: [Move],
  id: Text,
) {
  require are_allowed(a, moves, at_a), are_allowed(b, moves, at_b)
  claim a.animal(id)?.home_id == b.animal(id)?.home_id or every move in moves { not move.lists(id) }

  if moves.find_where(move => move.lists(id)) is some(at) {
    (earlier, move) = (moves[..at], moves[at])
    unlisted_is_untouched(a, earlier, at_a, id)
    unlisted_is_untouched(b, earlier, at_b, id)

    // In both shelters, this step finds the animal at the move's `from`.
    step_moves_its_list(after(a, earlier), move.animal_id, move.mates, move.to, id)
    step_moves_its_list(after(b, earlier), move.animal_id, move.mates, move.to, id)
  }
}

proof fn animal_is_tied(
  start: Shelter,
  offered_at: Moment,
  later: Shelter,
  now: Moment,
  newcomer_id: Text,
  plan: Plan,
  id: Text,
) {
  require plan.from is not none,
    may_carry_out(start, newcomer_id, plan, offered_at),
    may_carry_out(later, newcomer_id, plan, now)
  claim if plan.lists(newcomer_id, id) {
    later.animal(id)?.home_id == start.animal(id)?.home_id
  } else {
    after(later, plan.moves).with_moved(newcomer_id, plan.home_id).animal(id) == later.animal(id)
  }

  listed_starts_alike(start, offered_at, later, now, plan.moves, id)
  if every move in plan.moves { not move.lists(id) } {
    unlisted_is_untouched(start, plan.moves, offered_at, id)
    step_moves_its_list(after(later, plan.moves), newcomer_id, plan.mates else [], plan.home_id, id)
  }
}

pub proof fn from_ties_plan(start: Shelter, newcomer_id: Str, plan: Plan, offered_at: Moment) {
  require plan.from is not none, may_carry_out(start, newcomer_id, plan, offered_at)
  claim is_tied_to(start, newcomer_id, plan)

  prove every later: Shelter, now: Moment, id: Text {
    if may_carry_out(later, newcomer_id, plan, now) {
      if plan.lists(newcomer_id, id) {
        later.animal(id)?.home_id == start.animal(id)?.home_id
      } else {
        after(later, plan.moves).with_moved(newcomer_id, plan.home_id).animal(id)
          == later.animal(id)
      }
    }
  } by {
    animal_is_tied(start, offered_at, later, now, newcomer_id, plan, id)
  }
}
