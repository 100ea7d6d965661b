// Shows that a plan with a `from` pins down where each of its animals starts: the first step that
// names an animal says where it has to be, and nothing has moved it before then.
part of chains

proof fn agree_or_untouched(
  a: Shelter,
  at_a: Moment,
  b: Shelter,
  at_b: Moment,
  moves: [Move],
  id: Str,
) {
  require are_allowed(a, moves, at_a), are_allowed(b, moves, at_b)
  claim a.animal(id)?.home_id == b.animal(id)?.home_id
    or ((every move in moves { move.animal_id != id })
      and identical(after(a, moves).animal(id), a.animal(id))
      and identical(after(b, moves).animal(id), b.animal(id)))

  if moves.last() is some(last) {
    earlier = moves[..moves.size - 1]
    agree_or_untouched(a, at_a, b, at_b, earlier, id)
  }
}

pub proof fn from_ties_plan(start: Shelter, newcomer_id: Str, plan: Plan, offered_at: Moment) {
  require plan.from is not none, may_carry_out(start, newcomer_id, plan, offered_at)
  claim is_tied_to(start, newcomer_id, plan)

  prove every later: Shelter, now: Moment, id: Text {
    if may_carry_out(later, newcomer_id, plan, now)
        and (id == newcomer_id or any move in plan.moves { move.animal_id == id }) {
      later.animal(id)?.home_id == start.animal(id)?.home_id
    }
  } by {
    agree_or_untouched(start, offered_at, later, now, plan.moves, id)
  }
}
