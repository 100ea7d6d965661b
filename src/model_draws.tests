// Draws small, crowded shelters to try the model on.
import random
import ./animals { BodySize, Kind, Need, Species }
import ./model { Model, ModelAnimal, ModelHome, Standing, rooms_taken_by }

const species: List<Species> = [:dog, :cat, :rabbit, :bird]

fn some_of<T: Copy + Owned>(edit rng: random.Rng, choices: [T], percent: Int) -> List<T> {
  var chosen = List<T>()
  for one in choices {
    if rng.below(100) < percent { chosen.push(one) }
  }

  chosen
}

// Returns every size of these species.
fn kinds_of(chosen: [Species]) -> List<Kind> {
  chosen.flat_map(one => BodySize.all.map(size => Kind { species: one, size }))
}

fn some_species(edit rng: random.Rng, percent: Int) -> List<Kind> {
  kinds_of(some_of(edit rng, species, percent))
}

fn random_animal(edit rng: random.Rng, percent_avoided: Int) -> ModelAnimal {
  ModelAnimal {
    kind: Kind { species: species[rng.below(species.size)], size: :small },
    avoids: some_species(edit rng, percent_avoided),
    needs_room: rng.below(4) == 0,
    is_settling_in: rng.below(8) == 0,
  }
}

// Animals are put in homes without regard to the rules, as if the households had changed since.
fn random_model(edit rng: random.Rng) -> Model {
  var model = Model { homes: [], animals: [random_animal(edit rng, 50)] }
  for at in 0..2 + rng.below(7) {
    places = 1 + rng.below(3)
    pets: List<ModelAnimal> = if rng.below(5) == 0 { [random_animal(edit rng, 15)] } else { [] }
    model.homes.push(ModelHome {
      accepts: some_species(edit rng, 60),
      places,
      rooms: rng.below(3),
      pets,
    })

    for _ in 0..max(places + [-2, -1, -1, 0, 0, 0, 0, 1][rng.below(8)], 0) {
      model.animals.push(ModelAnimal { ..random_animal(edit rng, 15), home: at })
    }
  }

  if rng.below(3) == 0 {
    model.animals[0].home = rng.below(model.homes.size)
    model.animals[0].is_settling_in = rng.below(2) == 0
  }

  model
}

// What `random_model` leaves out. With all of these at once few chains are long, so they're also
// tried one at a time.
pub type Twist = others_waiting | more_pets | sizes | needs | children | loners | standings

const needs: List<Need> = [:medication, :recovery]

fn twist_animal(edit one: ModelAnimal, twist: Twist, edit rng: random.Rng) {
  match twist {
    :sizes => {
      one.kind.size = BodySize.all[rng.below(3)]
      one.avoids = some_of(edit rng, one.avoids, 70)
    }
    :needs => one.needs = some_of(edit rng, needs, 25)
    :children => one.min_child_age = [0, 0, 0, 5, 6, 18][rng.below(6)]
    :loners => one.is_loner = rng.below(7) == 0
    :standings | :more_pets | :others_waiting => {}
  }
}

fn twist_home(edit site: ModelHome, twist: Twist, edit rng: random.Rng) {
  match twist {
    :sizes => site.accepts = some_of(edit rng, site.accepts, 80)
    :needs => site.meets = some_of(edit rng, needs, 65)
    :children => site.child_ages = some_of(edit rng, [17, 0, 6, 5], 15)
    :standings => if rng.below(3) == 0 {
      site.standing = Standing.all[rng.below(Standing.all.size)]
    }
    :more_pets => while rng.below(3) == 0 and site.pets.size < 3 {
      site.pets.push(random_animal(edit rng, 15))
    }
    :loners | :others_waiting => {}
  }

  for edit pet in site.pets { twist_animal(edit pet, twist, edit rng) }
}

fn add_twist(edit model: Model, twist: Twist, edit rng: random.Rng) {
  if twist == :others_waiting { model.animals.push(random_animal(edit rng, 50)) }
  for edit site in model.homes { twist_home(edit site, twist, edit rng) }
  for edit one in model.animals { twist_animal(edit one, twist, edit rng) }
}

pub fn twisted_model(edit rng: random.Rng, twists: [Twist]) -> Model {
  var model = random_model(edit rng)
  for twist in twists { add_twist(edit model, twist, edit rng) }
  model
}

// Bonds some animals to others in the same place, and gives some new mates. Their homes mostly grow
// to match, so that about as many stay full.
pub fn add_bonds(edit model: Model, edit rng: random.Rng) {
  for who in 0..model.animals.size {
    if model.animals[who].bond is not none or rng.below(5) < 3 { continue }
    me = copy model.animals[who]
    neighbor = model.animals[..who].find_where(other => other.home == me.home)
    if neighbor is some(other) and rng.below(2) == 0 {
      bond: Int = model.animals[other].bond else who
      for member in [who, other] { model.animals[member].bond = bond }
      continue
    }

    model.animals[who].bond = who
    for _ in 0..[1, 1, 2][rng.below(3)] {
      stranger = random_animal(edit rng, 15)
      like = if rng.below(3) == 0 { stranger } else { me }
      model.animals.push(ModelAnimal {
        ..like,
        needs_room: stranger.needs_room,
        is_settling_in: rng.below(16) == 0,
        home: me.home,
        bond: who,
      })

      if me.home is some(at) and rng.below(8) != 0 { model.homes[at].places += 1 }
    }
  }

  for edit site in model.homes { site.places += [0, 0, 0, 1][rng.below(4)] }
}

// A few homes of cats and dogs that are full or nearly so, where bonds are large and rooms are
// short. Here chains turn on just how many places and rooms each move frees.
pub fn tight_model(edit rng: random.Rng) -> Model {
  var model = Model { homes: [], animals: [] }
  percent_with_room = [0, 30, 100][rng.below(3)]
  add_party(edit model, 1 + rng.below(4), none, percent_with_room, edit rng)
  for at in 0..2 + rng.below(3) {
    for _ in 0..rng.below(4) {
      add_party(edit model, [1, 1, 2, 3][rng.below(4)], at, percent_with_room, edit rng)
    }

    model.homes.push(ModelHome {
      accepts: if rng.below(4) == 0 { kinds_of([:cat]) } else { kinds_of([:dog, :cat]) },
      places: max(model.fosters_in(at) + [0, 0, 1, 1, 2][rng.below(5)], 1),
      rooms: rooms_taken_by(model.animals.filter(one => one.home == at)) + rng.below(2),
      pets: [],
    })
  }

  model
}

fn add_party(
  edit model: Model,
  size: Int,
  home: Size?,
  percent_with_room: Int,
  edit rng: random.Rng,
) {
  member = ModelAnimal {
    kind: Kind { species: species[rng.below(2)], size: :small },
    avoids: kinds_of(some_of(edit rng, species[..2], 10)),
    needs_room: rng.below(100) < percent_with_room,
    home,
    bond: if size > 1 { model.animals.size } else { none },
  }

  model.animals.grow_by(size, member)
}

// Its animals are all of one or two sorts.
pub fn add_full_home(edit model: Model, places: Int, edit rng: random.Rng) {
  at = model.homes.size
  for _ in 0..2 {
    add_party(edit model, 1, at, percent_with_room: 30, edit rng)
  }

  model.animals.grow_by(places - 2, copy model.animals[model.animals.size - 1])
  rooms = rooms_taken_by(model.animals.filter(one => one.home == at))
  model.homes.push(ModelHome { accepts: kinds_of(species[..2]), places, rooms, pets: [] })
}

// Adds homes that are just like this one, with animals that are just like its own.
pub fn copy_home(edit model: Model, at: Size, copies: Int) {
  fosters = model.animals.filter(one => one.home == at)
  for _ in 0..copies {
    first = model.animals.size
    for one in fosters {
      bond: Int? = one.bond.map(_ => {
        first + (fosters.find_where(mate => mate.bond == one.bond) else panic("it's one itself"))
      })

      model.animals.push(ModelAnimal { ..one, home: model.homes.size, bond })
    }

    model.homes.push(copy model.homes[at])
  }
}

// Changes at most one thing about that home, or about one animal in it.
pub fn alter_last_home(edit model: Model, edit rng: random.Rng) {
  edit site = model.homes[model.homes.size - 1]
  edit one = model.animals[model.animals.size - 1]
  match rng.below(7) {
    0 => site.places += 1
    1 => site.rooms += 1
    2 => site.accepts = kinds_of(species)
    3 => one.avoids = []
    4 => one.needs_room = false
    5 => one.kind.species = :cat
    else => {}
  }
}
