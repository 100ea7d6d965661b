// Compares the search with a model that tries every sequence of moves, in small, crowded shelters.
// The model is written from the rules, and calls none of the program's code.
import random
import ./animals { Animal, Group, Profile, Restrictions, Species }
import ./homes { Household }
import ./samples { animal, home, now }
import ./search
import ./state { State }

data ModelHome { accepts: List<Species>, places: Int, rooms: Int, pet: ModelAnimal? }

data ModelAnimal {
  species: Species,
  avoids: List<Species>,
  needs_room: Bool,
  is_settling_in: Bool = false,
  home: Size? = none,
}

// The first animal is the newcomer.
data Model { homes: List<ModelHome>, animals: List<ModelAnimal> }

fn Model.housemates(self, who: Size, at: Size) -> List<ModelAnimal> {
  var others = List<ModelAnimal>()
  if @homes[at].pet is some(pet) { others.push(pet) }
  for index, other in @animals {
    if index != who and other.home == at { others.push(other) }
  }

  others
}

fn Model.is_safe(self, who: Size, at: Size) -> Bool {
  me = @animals[who]
  @homes[at].accepts.has(me.species)
    and @housemates(who, at)
      .all(other => not me.avoids.has(other.species) and not other.avoids.has(me.species))
}

fn Model.may_enter(self, who: Size, to: Size) -> Bool {
  me = @animals[who]
  if me.home is some(from)
      and (from == to or (me.is_settling_in and (who != 0 or @is_safe(who, from)))) {
    return false
  }

  @animals.count(other => other.home == to) < @homes[to].places
    and @is_safe(who, to)
    and (not me.needs_room
      or @housemates(who, to).count(other => other.needs_room) < @homes[to].rooms)
}

fn Model.can_place(edit self, moves: Int) -> Bool {
  for to in 0..@homes.size {
    if @may_enter(0, to) { return true }
  }

  if moves == 0 { return false }
  for who in 1..@animals.size {
    for to in 0..@homes.size {
      if not @may_enter(who, to) { continue }
      from = replace(edit @animals[who].home, to)
      works = @can_place(moves - 1)
      @animals[who].home = from
      if works { return true }
    }
  }

  false
}

fn Model.fewest_moves(edit self) -> Int? {
  for moves in 0..=3 {
    if @can_place(moves) { return moves }
  }

  none
}

const species: List<Species> = [:dog, :cat, :rabbit, :bird]

fn some_species(edit rng: random.Rng, percent: Int) -> List<Species> {
  var chosen = List<Species>()
  for one in species {
    if rng.below(100) < percent { chosen.push(one) }
  }

  chosen
}

fn random_animal(edit rng: random.Rng, percent_avoided: Int) -> ModelAnimal {
  ModelAnimal {
    species: species[rng.below(species.size)],
    avoids: some_species(edit rng, percent_avoided),
    needs_room: rng.below(4) == 0,
    is_settling_in: rng.below(8) == 0,
  }
}

// Animals are put in homes without regard to the rules, as if the households had changed since.
fn random_model(edit rng: random.Rng) -> Model {
  var model = Model { homes: [], animals: [random_animal(edit rng, 50)] }
  for at in 0..2 + rng.below(7) {
    places = 1 + rng.below(3)
    pet = if rng.below(5) == 0 { some(random_animal(edit rng, 15)) } else { none }
    model.homes.push(ModelHome {
      accepts: some_species(edit rng, 60),
      places,
      rooms: rng.below(3),
      pet,
    })

    for _ in 0..max(places + [-2, -1, -1, 0, 0, 0, 0, 1][rng.below(8)], 0) {
      model.animals.push(ModelAnimal { ..random_animal(edit rng, 15), home: at })
    }
  }

  if rng.below(3) == 0 {
    model.animals[0].home = rng.below(model.homes.size)
    model.animals[0].is_settling_in = rng.below(2) == 0
  }

  model
}

fn ModelAnimal.profile(self) -> Profile {
  not_with = @avoids.map(avoided => Group { species: avoided })
  animal(@species, restrictions: Restrictions { not_with, separate_room: @needs_room })
}

fn Model.state(self) -> State {
  var state = State {}
  for at, site in @homes {
    var household = Household { name: "Okafor", separate_rooms: site.rooms }
    if site.pet is some(pet) { household.pets = [pet.profile()] }
    state.homes.put("{at}", home(site.places, site.accepts, household))
  }

  for who, one in @animals {
    home_id = one.home.map(at => "{at}")
    state.animals.put("{who}", Animal {
      profile: one.profile(),
      home_id,
      is_settling_in: one.is_settling_in,
    })
  }

  state
}

fn index_of(id: Str) -> Size { id.to_int() else panic("the model's ids are numbers") }

// Returns how many moves the search's plan has.
fn compare_with_model(take model: Model) -> Int? {
  plan = search.shortest_plan(model.state(), "0", now)
  expect plan.map(found => Int(found.moves.size)) == model.fewest_moves()
  found = try plan
  for move in found.moves {
    (who, to) = (index_of(move.animal_id), index_of(move.to))
    expect model.animals[who].home == index_of(move.from) and model.may_enter(who, to)
    model.animals[who].home = to
  }

  expect model.may_enter(0, index_of(found.home_id))
  found.moves.size
}

test "the search finds a shortest allowed chain whenever there is one" {
  set_time_limit(120s)
  var rng = random.new(1), by_length = [0; 4], impossible = 0
  for _ in 0..40_000 {
    if compare_with_model(random_model(edit rng)) is some(moves) {
      by_length[moves] += 1
    } else {
      impossible += 1
    }
  }

  // The comparison only means something if every kind of answer came up often.
  expect by_length.all(count => count > 300) and impossible > 300
}
