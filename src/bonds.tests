// Tries joins in small, crowded shelters, and compares each with the model.
import random
import ./model { Model }
import ./model_draws { Twist, add_bonds, twisted_model }
import ./model_state { state_of }
import ./samples { now }

fn refusal_of(edit state: State, who: Size, companion: Size) -> Text? {
  _ = join(edit state, "{who}", none, "{companion}", "-1", now) catch e {
    return match e {
      Refusal(refusal) => refusal.name
      placements.Refusal(:settling_in) => "settling_in"
      placements.Refusal(:does_not_fit(_)) => "does_not_fit"
      placements.Refusal(_) => panic("a join has no other refusal")
    }
  }

  none
}

// Returns how the join ended.
fn check_join(before: Model, start: State, who: Size, companion: Size) -> Text {
  var state = copy start
  refusal = refusal_of(edit state, who, companion)
  expect refusal == before.join_refusal(who, companion)
  if refusal is some(code) { return code }

  after = before.with_joined(who, companion, new_bond: -1)
  expect state.animals.all().to_list() == state_of(after, now).animals.all().to_list()

  // The harms: nobody has a new concern, and no arrival gives a settling party a reason to leave.
  has_moved = after.animals[who].home != before.animals[who].home
  for other in 0..before.animals.size {
    if not before.has_concern(other) { expect state.concerns("{other}", now).is_empty() }
    if has_moved and before.must_stay(other) { expect state.must_stay("{other}", now) }
  }

  if not has_moved {
    "stayed"
  } else if after.animals[who].home is none {
    "came back"
  } else {
    "arrived"
  }
}

test "every join agrees with the model, and harms nobody" {
  set_time_limit(120s)
  var rng = random.new(1), endings = Map<Text, Int>()
  for _ in 0..1_000 {
    var model = twisted_model(edit rng, [Twist.all[rng.below(Twist.all.size)]])
    add_bonds(edit model, edit rng)
    start = state_of(model, now)
    for who in 0..model.animals.size {
      for companion in 0..model.animals.size {
        if who != companion { endings.increment(check_join(model, start, who, companion)) }
      }
    }
  }

  // The comparison only means something if each of these came up often.
  for ending in [
    "stayed", "came back", "arrived", "already_bonded", "settling_in", "does_not_fit",
  ] {
    expect endings.get(ending) is some(count) and count > 300
  }
}
