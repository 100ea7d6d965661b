// Compares the search with a model that tries every sequence of moves.
import random
import ./model { Model }
import ./model_draws { Twist, add_bonds, alter_last_home, copy_home, tight_model, twisted_model }
import ./model_state { state_of }
import ./samples { now }
import ./search

fn index_of(id: Str) -> Size { id.to_int() else panic("the model's ids are numbers") }

// Returns how many moves the search's plan has.
fn compare_with_model(take model: Model) -> Int? {
  plan = search.shortest_plan(state_of(model, now), "0", now)
  expect plan.map(found => Int(found.moves.size)) == model.fewest_moves()
  found = try plan
  for move in found.moves {
    (who, to) = (index_of(move.animal_id), index_of(move.to))
    expect model.animals[who].home == index_of(move.from) and model.may_make_room(who, to)
    expect [who] + move.mates.map(id => index_of(id)) == model.party(who).reversed()
    model.send(who, to)
  }

  expect model.may_enter(0, index_of(found.home_id))
  expect found.mates == model.party(0)[1..].reversed().map(mate => "{mate}")
  found.moves.size
}

fn compare_in_shelters(count: Int, twists: [Twist], at_least: Int, has_bonds: Bool = false) {
  var rng = random.new(1), by_length = [0; 4], impossible = 0
  for _ in 0..count {
    var model = twisted_model(edit rng, twists)
    if has_bonds { add_bonds(edit model, edit rng) }
    if compare_with_model(model) is some(moves) { by_length[moves] += 1 } else { impossible += 1 }
  }

  // The comparison only means something if every kind of answer came up often.
  expect by_length.all(found => found > at_least) and impossible > at_least
}

test "the search finds a shortest allowed chain whenever there is one" {
  set_time_limit(120s)
  compare_in_shelters(40_000, [], at_least: 300)
}

test "the search agrees with the model whichever one twist keeps animals out of homes" {
  set_time_limit(120s)
  compare_in_shelters(10_000, [each(Twist.all)], at_least: 40)
}

test "the search agrees with the model under every twist at once" {
  set_time_limit(120s)
  compare_in_shelters(40_000, Twist.all, at_least: 40)
}

test "the search agrees with the model with bonds" {
  set_time_limit(120s)
  compare_in_shelters(30_000, [], at_least: 200, has_bonds: true)
}

test "the search agrees with the model with bonds and any one twist" {
  set_time_limit(120s)
  compare_in_shelters(5_000, [each(Twist.all)], at_least: 15, has_bonds: true)
}

test "the search agrees with the model where every place and room counts" {
  set_time_limit(120s)
  var rng = random.new(1), longest = 0
  for _ in 0..30_000 {
    if compare_with_model(tight_model(edit rng)) == 3 { longest += 1 }
  }

  expect longest > 200
}

test "the search agrees with the model among homes that are alike, or differ in one thing" {
  set_time_limit(120s)
  var rng = random.new(1), longest = 0
  for _ in 0..5_000 {
    var model = tight_model(edit rng)
    at = rng.below(model.homes.size)
    if model.animals.size + 5 * model.fosters_in(at) > 20 { continue }  // The model is too slow.
    model.homes[at].places = max(model.fosters_in(at), 1)
    copy_home(edit model, at, copies: 5)
    alter_last_home(edit model, edit rng)
    if compare_with_model(model) == 3 { longest += 1 }
  }

  expect longest > 25
}

// Unlike the tests above, this one tries new shelters under `stet test --for`.
test "the search agrees with the model under any mix of twists" (seed: u64, twists: Set<Twist>) {
  var rng = random.new(seed)
  for _ in 0..10 {
    var model = twisted_model(edit rng, twists.keys())
    _ = compare_with_model(model)
    add_bonds(edit model, edit rng)
    _ = compare_with_model(model)
    _ = compare_with_model(tight_model(edit rng))
  }
}
